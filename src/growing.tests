// A history to which more reports are added partway through a query. Each batch takes a second.
import tasks
import ./examples
import ./history { History }
import ./state { State }

pub data Growing { stages: List<(Moment, Frozen<State>)> }

pub fn Growing.new(take first: State) -> Growing {
  Growing { stages: [(Clock.now(), Frozen.of(first))] }
}

// Adds a stage, which begins this many batches after the last one.
pub fn Growing.then(take self, batches: Int, take state: State) -> Growing {
  (since, _) = @stages[@stages.size - 1]
  Growing { stages: @stages + [(since + 1s * batches, Frozen.of(state))] }
}

pub fn Growing.then_sent(take self, batches: Int, lines: Str) -> Growing {
  var state = copy @stages[@stages.size - 1].1.value
  _ = examples.send(edit state, lines)
  @then(batches, state)
}

pub Growing is History {
  fn latest(self) -> Frozen<State> {
    _ = tasks.sleep(1s)
    now = Clock.now()
    @stages[@stages.count(((since, _)) => since <= now) - 1].1
  }

  fn batch_size(self) -> Int { 2 }
}

pub type BatchCount = Int where 0 <= it <= 30
