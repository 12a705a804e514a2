// Reads the stored history. The store ends a read of one State after a minute, or after ten seconds
// if it's compacting, so a walk over all the reads takes a fresh State for each batch of rows.
// Reports are only ever added, so the walk still sees every one that was saved before it began.
import error
import server/marks
import server/store
import ./state { database, FileKey, State }

pub trait History {
  latest(self) -> Frozen<State>
  batch_size(self) -> Int
}

pub data Saved {}

pub Saved is History {
  fn latest(self) -> Frozen<State> { database.state() }
  fn batch_size(self) -> Int { 20_000 }
}

pub data Batch<T, Place> {
  found: T,

  // Its last row's key, with anything else that the next batch needs. It's none if it had no rows.
  last: Place?,

  // How many rows the next batch may have to look up again, as it has a fresh State. It takes at
  // least as many new ones, so that the whole walk doesn't grow with the square of the history.
  repeated_rows: Int = 0,
}

// Whether a batch that follows `after` and ends at `last` should have the row with this key. A
// batch with no rows is the last one.
pub spec fn is_in_batch(key: FileKey, after: FileKey?, last: FileKey?) -> Bool {
  (if after is some(start) { start < key }) and if last is some(end) { key <= end }
}

// Calls `read` with the place to go on after and the most rows to take, until there are no more
// rows. Passes what each call found to `gather`.
pub fn in_batches<T: Copy + Owned, Place: Copy + Owned>(
  history: any History,
  read: pure fn(State, Place?, Int) -> Batch<T, Place> fails error.Error allowing marks.Rows,
  gather: fn(T),
) {
  var after: Place? = none, size = history.batch_size()
  loop {
    batch = store.read_state(history.latest(), state => read(state, after, size))
    if batch.last is none { return }
    gather(batch.found)
    after = batch.last
    size = max(history.batch_size(), batch.repeated_rows)
  }
}
