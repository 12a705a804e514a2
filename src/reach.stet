// Finds which pairs of runs a chain of waits joins. A run is known by its position, and only waits
// for runs before it. A year has millions of pairs to ask about, with thousands of runs between
// some, so 64 pairs that lie close together share one sweep over those runs.

pub data Pair { first: Size, then: Size }

// Whether a chain of waits, which may be empty, leads from `then` back to `first`.
pub spec fn leads_back(waited_for: [List<Size>], then: Int, first: Int) -> Bool {
  decreases max(then, 0)

  if then == first { return true }
  first < then < waited_for.size and 0 <= then and any earlier in waited_for[then] {
    earlier < then and leads_back(waited_for, earlier, first)
  }
}

pub spec fn waits_go_back(waited_for: [List<Size>]) -> Bool {
  every run in 0..waited_for.size {
    every earlier in waited_for[run] { earlier < run }
  }
}

// Returns, for each pair, whether its `then` leads back to its `first`.
pub fn are_joined(waited_for: [List<Size>], pairs: [Pair]) -> List<Bool> {
  proved require waits_go_back(waited_for)
  claim result.size == pairs.size
  claim every i in 0..pairs.size {
    result[i] == leads_back(waited_for, pairs[i].then, pairs[i].first)
  }

  var answers = List.filled(pairs.size, false)
  order = List.filled_by(pairs.size, i => i).sorted_by(i => pairs[i].first)
  var done = 0
  while done < order.size {
    group = order[done..].first_items(64)
    joined = sweep(waited_for, group.map(i => pairs[i]))
    for bit, i in group {
      invariant every k in 0..done + bit {
        answers[order[k]] == leads_back(waited_for, pairs[order[k]].then, pairs[order[k]].first)
      }

      answers[i] = joined[bit]
    }

    done += group.size
  }

  answers
}

// Each pair has a bit, which is set on its `first` run and passed on to whatever waited for that.
fn sweep(waited_for: [List<Size>], pairs: [Pair]) -> List<Bool> {
  require pairs.size <= 64
  proved require waits_go_back(waited_for)
  claim result.size == pairs.size
  claim every i in 0..pairs.size {
    result[i] == leads_back(waited_for, pairs[i].then, pairs[i].first)
  }

  start = pairs.map(it => min(it.first, it.then)).min() else return []
  last = pairs.map(it => max(it.first, it.then)).max() else return []
  var marks = List.filled(last + 1 - start, u64(0))
  for done, pair in pairs {
    invariant every at in 0..marks.size {
      every bit in 0..pairs.size {
        has_bit(marks[at], bit) == (bit < done and pairs[bit].first == start + at)
      }
    }

    marks[pair.first - start] = with_bit(marks[pair.first - start], done)
  }

  for run in start..last + 1 {
    invariant every at in 0..marks.size {
      every bit in 0..pairs.size {
        has_bit(marks[at], bit)
          == if start + at < run {
            leads_back(waited_for, start + at, pairs[bit].first)
          } else {
            pairs[bit].first == start + at
          }
      }
    }

    var mark = marks[run - start]
    for done, earlier in waited_for[run] {
      invariant every bit in 0..pairs.size {
        has_bit(mark, bit)
          == (pairs[bit].first == run
            or any k in 0..done { leads_back(waited_for, waited_for[run][k], pairs[bit].first) })
      }

      if earlier >= start { mark = union(mark, marks[earlier - start]) }
    }

    marks[run - start] = mark
  }

  List.filled_by(pairs.size, bit => has_bit(marks[pairs[bit].then - start], bit))
}

// ## Sets of bits

type Bit = Int where 0 <= it < 64

fn has_bit(bits: u64, bit: Bit) -> Bool { ((bits >> bit) & 1) == 1 }

fn with_bit(bits: u64, added: Bit) -> u64 {
  claim every bit in 0..64 { has_bit(result, bit) == (has_bit(bits, bit) or bit == added) }

  bits | (u64(1) << added)
}

fn union(a: u64, b: u64) -> u64 {
  claim every bit in 0..64 { has_bit(result, bit) == (has_bit(a, bit) or has_bit(b, bit)) }

  a | b
}
