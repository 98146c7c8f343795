// Plays a script on a simulation. What it prints is worded in wording.stet.
import ./cluster { Cluster, quiet_nodes_agree }
import ./script { Mistake, Script }
import ./simulation { Refusal, Simulation }
import ./wording

// Gives `print` whole lines. With `is_traced`, they include one for every event.
pub fn play<E>(script: Script, is_traced: Bool, print: fn(Str) fails E) {
  names = script.names.map(name => wording.printable(name))
  var simulation = Simulation(names.size, script.dimensions)
  for (line_number, command) in script.commands {
    {
      match command {
        :show => print(wording.grids(simulation, names))
        :entries(id) => print(wording.entry_list(simulation.grid(id), names[id], simulation.now))
        :preview(id) => print(wording.preview(simulation.grid(id), names[id], simulation.now))
        :step(step) => {
          simulation.run(step, (state, event) => if is_traced {
            print(wording.trace_line(event, names, state.now))
          })

          if step is :settle {
            confirm_agreement(simulation.cluster)
            print(wording.settled(simulation))
          }
        }
      }
    } catch Refusal(refusal) {
      fail Mistake { line_number, message: refusal.message }
    }
  }
}

// Keeps `settle` honest: the run only goes on if all copies are identical.
fn confirm_agreement(cluster: Cluster) {
  claim cluster.has_identical_copies()

  // Quiet nodes are proved to agree, so there's no need to compare their squares and clues.
  if not cluster.is_quiet() { panic("the nodes settled without going quiet") }
  proof quiet_nodes_agree(cluster)
}
