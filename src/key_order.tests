import ./reports { RunId, Stamp, Step }
import ./state { Change }

// Few values, so that keys often tie in their first parts. Some names begin others, and some
// numbers differ only in a high byte.
const names: List<Text> = ["#", "A", "A.", "AA", "B", "a"]
const numbers: List<Step> = [0, 1, 255, 256, 1_000_000_000]

type Name = Int where 0 <= it < names.size
type Number = Int where 0 <= it < numbers.size
data Parts { file: Name, at: Number, started: Number, job: Name, step: Number }

fn key_of(parts: Parts) -> FileKey {
  run = RunId { started: Moment.epoch() + 1us * numbers[parts.started], job: names[parts.job] }
  at = Moment.epoch() + 1us * numbers[parts.at]
  (names[parts.file], Stamp { at, run, step: numbers[parts.step] })
}

test "a bound on a walk keeps the keys that compare as it says" (base: Parts, others: List<Parts>) {
  var table = store.Table<FileKey, Change, store.OnDisk>()
  for other in others + [base] {
    // These share more and more of their parts with the bound.
    for parts in [
      other,
      Parts { ..other, file: base.file },
      Parts { ..other, file: base.file, at: base.at },
      Parts { ..base, job: other.job, step: other.step },
      Parts { ..base, step: other.step },
    ] {
      table.put(key_of(parts), :written)
    }
  }

  keys = table.all().keys()
  bound = key_of(base)
  expect keys.is_sorted()
  expect table.all().before(bound).keys() == keys.filter(it => it < bound)
  expect table.all().after(bound).keys() == keys.filter(it => it > bound)
  expect table.all().from(bound).keys() == keys.filter(it => it >= bound)
  expect table.all().from(bound.0).keys() == keys.filter(it => it.0 >= bound.0)
}
