// Finds which pairs of runs a chain of waits joins. A run is known by its position, and only waits
// for runs before it. A year has millions of pairs to ask about, with thousands of runs between
// some, so 64 pairs that lie close together share one sweep over those runs.

pub data Pair { first: Size, then: Size }

// Returns, for each pair, whether a chain of no or more waits leads from `then` back to `first`.
pub fn are_joined(waited_for: [List<Size>], pairs: [Pair]) -> List<Bool> {
  var answers = List.filled(pairs.size, false)
  order = List.filled_by(pairs.size, i => i).sorted_by(i => pairs[i].first)
  for group in order.chunks(64) {
    joined = sweep(waited_for, group.map(i => pairs[i]))
    for bit, i in group { answers[i] = joined[bit] }
  }

  answers
}

// Each pair has a bit, which is set on its `first` run and passed on to whatever waited for that.
fn sweep(waited_for: [List<Size>], pairs: [Pair]) -> List<Bool> {
  require pairs.size <= 64

  start = pairs.map(it => min(it.first, it.then)).min() else return []
  last = pairs.map(it => max(it.first, it.then)).max() else return []
  var marks = List.filled(last + 1 - start, u64(0))
  for bit, pair in pairs { marks[pair.first - start] |= u64(1) << bit }

  for run in start..last + 1 {
    for earlier in waited_for[run] {
      if earlier >= start { marks[run - start] |= marks[earlier - start] }
    }
  }

  List.filled_by(pairs.size, bit => has_bit(marks[pairs[bit].then - start], bit))
}

fn has_bit(marks: u64, bit: Int) -> Bool { ((marks >> bit) & 1) == 1 }
