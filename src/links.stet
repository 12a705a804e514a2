// Goes through the reads in the history, with the changes on either side of it. It walks the reads
// and the changes side by side, which is many times faster than looking each read up.
import server/store
import ./handover { Handover, Recent }
import ./history { is_in_batch, Batch }
import ./key_order { bounds_keep_order }
import ./replay { is_last_change }
import ./reports { File, Stamp }
import ./state { Change, FileKey, ReadKind, State }

pub data Link {
  file: File,
  read: Stamp,
  kind: ReadKind,
  last_change: (Stamp, Change)?,  // The change that left what was read.
  displaced: Stamp?,              // The latest change before that one by a different run.
  next_change: Stamp?,            // For a rename, the one after its own.
}

pub fn Link.key(self) -> FileKey { (@file, @read) }

fn Link.handover(self) -> Handover {
  Handover { last_key: @key(), recent: Recent { last_change: @last_change, displaced: @displaced } }
}

// Returns up to `limit` reads that follow the last batch's last, by file and then by time.
pub fn links_after(state: State, previous: Handover?, limit: Int) -> Batch<List<Link>> {
  require limit > 0
  claim if bounds_keep_order() {
    every link in result.found { is_right(state, link) }
  }

  claim every key: FileKey {
    if bounds_keep_order()
        and state.reads.row(key) is not none
        and is_in_batch(key, previous?.last_key, result.handover?.last_key) {
      any link in result.found { link.key() == key }
    }
  }

  after = previous?.last_key
  var found = List<Link>()
  var recent = if previous is some(it) { it.recent_in(state) } else { Recent {} }
  var changes = Changes(state, after)

  for row in state.reads.all().after(after).limit(limit) {
    invariant identical(changes.table, state.changes)

    // Each read has been found, or is still to come after the last one that was.
    invariant every key: FileKey {
      if bounds_keep_order()
          and state.reads.row(key) is not none
          and is_in_batch(key, after, none) {
        _rest.rows_left().has(key) or any link in found { link.key() == key }
      }
    }

    invariant every key: FileKey {
      if bounds_keep_order() and _rest.rows_left().has(key) {
        is_in_batch(key, after, none) and is_in_batch(key, last_read(found, after), none)
      }
    }

    invariant not found.is_empty() or _rest.rows_allowed() > 0

    // The walk over the changes never gets ahead of the reads, so a new file has none behind it.
    invariant every key: FileKey {
      if bounds_keep_order() and changes.has_passed(key) {
        last_read(found, after) is some(last) and key <= last
      }
    }

    invariant if bounds_keep_order() and last_read(found, after) is some(last) {
      changes.last_passed_is(last.0, recent.last_change)
    }

    key = row.key()
    (file, read) = key
    if last_read(found, after)?.0 != file { recent = Recent {} }

    while changes.upcoming is some((change_key, change)) and change_key < key {
      invariant every passed: FileKey {
        if bounds_keep_order() and changes.has_passed(passed) { passed < key }
      }

      invariant if bounds_keep_order() { changes.last_passed_is(file, recent.last_change) }

      if change_key.0 == file { recent.add(change_key.1, change) }
      changes.advance()
    }

    Recent { last_change, displaced } = copy recent
    prove if bounds_keep_order() { is_last_change(state, file, read, last_change) }
    if changes.upcoming is some((change_key, change)) and change_key == key {
      recent.add(read, change)
      changes.advance()
    }

    next_change: Stamp? = if changes.upcoming is some(((next_file, stamp), _))
        and next_file == file {
      stamp
    } else {
      none
    }

    found.push(Link { file, read, kind: row.value(), last_change, displaced, next_change })
  }

  handover = found.last().map(it => it.handover())
  Batch { found, handover }
}

// The walk's place: the key of the last read that it found, in this batch or the one before.
fn last_read(found: [Link], after: FileKey?) -> FileKey? { found.last()?.key() else after }

spec fn is_right(state: State, link: Link) -> Bool {
  state.reads.row(link.key()) == link.kind
    and is_last_change(state, link.file, link.read, link.last_change)
}

// ## Walking the changes

// A walk that can look one change ahead.
type Changes {
  table: ProofOnly<store.Table<FileKey, Change, store.OnDisk>>,
  upcoming: (FileKey, Change)?,
  rest: store.Iter<FileKey, Change, store.OnDisk>,
}
  claim @rest.plan.is_exact and not @rest.plan.is_reversed and not @rest.plan.is_limited
  claim if @upcoming is some((next, change)) { @table.row(next) == change }
  claim every key: FileKey {
    if bounds_keep_order() {
      @rest.rows_left().get(key)
        == if @upcoming is some((next, _)) and next < key { @table.row(key) } else { none }
    }
  }
  claim every key: FileKey {
    if @rest.rows_left().has(key) { @rest.plan.rows.get(key) == @table.row(key) }
  }

spec fn Changes.has_passed(self, key: FileKey) -> Bool {
  @table.row(key) is not none and if @upcoming is some((next, _)) { key < next }
}

// Whether `found` is the latest of the changes to `file` that have been passed.
spec fn Changes.last_passed_is(self, file: File, found: (Stamp, Change)?) -> Bool {
  (if found is some((at, change)) { @has_passed((file, at)) and @table.row((file, at)) == change })
    and every other: Stamp {
      if @has_passed((file, other)) { found is some((at, _)) and other <= at }
    }
}

fn Changes.new(state: State, start: FileKey?) -> Changes {
  claim identical(result.table, state.changes)

  // What the earlier batches went over is behind it, so no change is walked again for each batch.
  claim every key: FileKey {
    if bounds_keep_order() {
      result.has_passed(key)
        == (state.changes.row(key) is not none and start is some(first) and key < first)
    }
  }

  var rest = state.changes.all()
  if start is some(key) { rest = rest.from(key) }

  upcoming = rest.next().map(row => (row.key(), row.value()))
  Changes { table: proof_only(state.changes), upcoming, rest }
}

fn Changes.advance(edit self) {
  claim identical(@table, old @table)
  claim every key: FileKey {
    if bounds_keep_order() {
      @has_passed(key)
        == ((old self).has_passed(key) or (old @upcoming is some((next, _)) and key == next))
    }
  }

  @upcoming = @rest.next().map(row => (row.key(), row.value()))
}
