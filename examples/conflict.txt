# Ann types a word while Bob, who can't reach her, blocks the square opposite its last letter.
grid 5 5
nodes ann bob cy
loss 30%
repeat 20%

split ann
type ann 1 1 CATS
wait 1s
block bob 5 2
wait 1s
show

# Bob's block is later, so it covers the S everywhere.
settle
show

# Cy's clock is an hour slow, but she has seen the block, so she can still clear it, even if she
# crashes before anyone hears of that. The S comes back.
clock cy -1h
loss 100%
clear cy 1 4
crash cy
wait 1s
loss 30%
settle
show
