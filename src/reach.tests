import random

fn model_is_joined(waited_for: [List<Size>], pair: Pair) -> Bool {
  var reached: List<Size> = [pair.then], done = 0
  while done < reached.size {
    for earlier in copy waited_for[reached[done]] { reached.push_unique(earlier) }
    done += 1
  }

  reached.has(pair.first)
}

type RunCount = Int where 1 <= it <= 40
type PairCount = Int where 0 <= it <= 200

test "the pairs that are joined are those that a plain search finds" (
  run_count: RunCount,
  pair_count: PairCount,
  seed: u64,
) {
  var rng = random.new(seed), waited_for: List<List<Size>> = [[]]
  for run in 1..run_count {
    waited_for.push(List<Size>.filled_by(rng.below(3), _ => rng.below(run)))
  }

  pairs = List.filled_by(pair_count, _ => Pair {
    first: rng.below(run_count),
    then: rng.below(run_count),
  })

  expect are_joined(waited_for, pairs) == pairs.map(it => model_is_joined(waited_for, it))
}

test "a chain may be of any length, and one missing wait breaks it" {
  var waited_for: List<List<Size>> = [[]]
  for run in 1..100_000 { waited_for.push([run - 1]) }
  pairs = [Pair { first: 0, then: 99_999 }, Pair { first: 50_000, then: 99_999 }]
  expect are_joined(waited_for, pairs) == [true, true]

  waited_for[50_000] = []
  expect are_joined(waited_for, pairs) == [false, true]
}
