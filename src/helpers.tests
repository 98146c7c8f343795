// What the tests of several modules share. The model that they compare with is in model.tests.
import ./edits { Edit }
import ./player { play }
import ./script { Script }
import ./simulation { Event, Simulation, Step }
import ./stamps { NodeId }

// Generated values are kept small, so that edits often meet.
pub type Below3 = Size where it < 3
pub type OneToFour = Int where 1 <= it <= 4
pub type OneToFive = Int where 1 <= it <= 5

pub fn output_of(parsed: Script, is_traced: Bool) -> Text {
  var output = ""
  play(parsed, is_traced, lines => output.add(lines))
  output
}

pub fn played(text: Str) -> Text { output_of(script.parse(text), false) }
pub fn traced(parsed: Script) -> Text { output_of(parsed, true) }

pub fn run_unwatched(edit simulation: Simulation, step: Step) {
  simulation.run(step, (_, _) => {})
}

// Which edits each node has seen, going only by the events of a run.
pub type Watcher { seen: List<Set<Edit>> }

pub fn Watcher.new(node_count: Size) -> Watcher {
  Watcher { seen: List.filled(node_count, Set<Edit>()) }
}

pub fn Watcher.seen_by(self, id: NodeId) -> List<Edit> { @seen[id].keys() }

// Returns the node that the event happened to.
pub fn Watcher.record(edit self, event: Event) -> NodeId {
  match event {
    :edited(change) => {
      @seen[change.stamp.author].add(change)
      change.stamp.author
    }
    :carried(message, fate) => {
      match message.kind {
        :offer => if fate is :delivered { @seen[message.to].extend(message.edits) }

        // A receipt is never news, since it only names edits that its receiver has offered.
        :receipt => {
          expect message.edits.all(change => @seen[message.to].has(change))
        }
      }

      message.to
    }
    :crashed(id) | :restarted(id) => id
  }
}
