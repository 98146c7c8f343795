grid 3 3
nodes ann bob
split ann          # Ann and Bob can't reach each other.
type ann 1 1 CAT   # Ann types along the top row.
wait 1s
block bob 3 1      # Bob blocks the square that's opposite her T.
show
settle             # The network heals, and the nodes catch up.
show
