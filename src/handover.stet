// What one batch of a walk over the history hands the next. Each batch has a fresh State, and if it
// went back over the earlier rows to catch up, the walk would grow with the square of the history.
import ./key_order { bounds_keep_order }
import ./replay { is_last_change }
import ./reports { File, RunId, Stamp }
import ./state { Change, FileKey, State }
import ./versions

// Besides the place to go on from, it has a field for each way of going back. A walk fills in those
// that it needs.
pub data Handover {
  last_key: FileKey,

  // A walk over the reads would go back for the changes before its last read.
  recent: Recent = Recent {},

  // LUCKY would search past the same changes again.
  last_search: Search? = none,

  // A new Tracer has to follow a version's renames again. This is the most that any had.
  max_rename_count: Int = 0,
}

// The renames can't be skipped, since a late report may have changed where they lead. So the next
// batch takes at least as many new rows as it may have to go back over.
pub fn Handover.next_batch_size(self, usual: Int) -> Int { max(usual, @max_rename_count) }

// ## The changes before a read

// A file's latest change, and the latest before that one by a different run.
pub data Recent { last_change: (Stamp, Change)? = none, displaced: Stamp? = none }

pub fn Recent.add(edit self, stamp: Stamp, change: Change) {
  if @last_change is some((earlier, _)) and earlier.run != stamp.run { @displaced = earlier }
  @last_change = (stamp, change)
}

// Returns `recent`, brought up to date with the next batch's State.
pub fn Handover.recent_in(self, state: State) -> Recent {
  claim if bounds_keep_order() {
    is_last_change(state, @last_key.0, @last_key.1, result.last_change)
  }

  (file, read) = @last_key
  last_change = versions.change_before(state, file, read)

  // The search below may pass millions of one run's changes, so it's only made after a late report.
  if last_change == @recent.last_change { return @recent }

  (last, _) = last_change else return Recent {}
  earlier = state.changes.all().under(file).before((file, last)).reversed()
  displaced = (take earlier).first_where(row => row.key().1.run != last.run).map(row => row.key().1)
  Recent { last_change, displaced }
}

// ## The change after a read

// A search past a run's own changes to a file, and the first change by another run that it found.
pub data Search { file: File, run: RunId, found: Stamp? }

// One run may update a file millions of times, so a search also serves the later reads it passed.
pub fn Search.serves(self, file: File, read: Stamp) -> Bool {
  @file == file and @run == read.run and not (@found is some(passed) and passed < read)
}
