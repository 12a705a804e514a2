// Reads the stored history. The store ends a read of one State after a minute, or after ten seconds
// if it's compacting, so a walk over all the reads takes a fresh State for each batch of rows.
// Reports are only ever added, so the walk still sees every one that was saved before it began.
import error
import server/marks
import server/store
import ./handover { Handover }
import ./state { database, FileKey, State }

pub trait History {
  latest(self) -> Frozen<State>
  batch_size(self) -> Int
}

pub data Saved {}

pub Saved is History {
  fn latest(self) -> Frozen<State> { database.state() }
  fn batch_size(self) -> Int { 20_000 }
}

// A batch with no rows has no handover, and ends the walk.
pub data Batch<T> { found: T, handover: Handover? }

// Whether a batch that follows `after` and ends at `last` should have the row with this key.
pub spec fn is_in_batch(key: FileKey, after: FileKey?, last: FileKey?) -> Bool {
  (if after is some(start) { start < key }) and if last is some(end) { key <= end }
}

// Calls `read` with the last batch's handover and the most rows to take, until there are no more
// rows. Passes what each call found to `gather`.
pub fn in_batches<T: Copy + Owned>(
  history: any History,
  read: pure fn(State, Handover?, Int) -> Batch<T> fails error.Error allowing marks.Rows,
  gather: fn(T),
) {
  var previous: Handover? = none, size = history.batch_size()
  loop {
    batch = store.read_state(history.latest(), state => read(state, previous, size))
    handover = batch.handover else return
    gather(batch.found)
    size = handover.next_batch_size(history.batch_size())
    previous = handover
  }
}
