// Which jobs have read or renamed which others' output. Jobs that all rename one file are each tied
// to all the rest, so there can be millions of ties, and each is kept as just a number.
import ./reports { Job }
import ./state { ReadKind }

// A job, and how it took a version.
pub data Use { user: Job, kind: ReadKind }

pub type Ties {
  numbers: Map<Job, u32> = Map(),
  makers: Map<Use, List<u32>> = Map(),  // Each list is sorted. A Set would take ten times the room.
}
  claim every _, number in @numbers { number < @numbers.size }
  claim every job, number in @numbers {
    every other, same in @numbers { (number == same) == (job == other) }
  }
  claim every _, makers in @makers {
    every number in makers { number < @numbers.size }
  }

pub fn Ties.new() -> Ties { Ties {} }

pub spec fn Ties.has(self, maker: Job, use: Use) -> Bool {
  @numbers.get(maker) is some(number) and @makers.get(use) is some(makers) and makers.has(number)
}

// Ties the user to each of the makers but itself.
pub fn Ties.add(edit self, makers: [Job], use: Use) {
  claim every maker: Job, other: Use {
    @has(maker, other)
      == ((old self).has(maker, other)
        or (other == use and maker != use.user and makers.has(maker)))
  }

  if makers.all(it => it == use.user) { return }
  edit known = @makers.get_or_insert(use, [])
  for maker in makers {
    if maker == use.user { continue }
    number = @numbers.get_or_insert(maker, u32(@numbers.size))
    at = known.partition_point(it => it < number)
    if known.get(at) != number { known.insert(at, number) }
  }
}

pub fn Ties.add_all(edit self, others: Ties) { others.each_use((makers, use) => @add(makers, use)) }

// Calls `visit` once for each use, with all the jobs that it's tied to.
pub fn Ties.each_use(self, visit: fn([Job], Use)) {
  jobs = @numbers.keys()
  for use, makers in @makers { visit(makers.map(number => jobs[number]), use) }
}

pub fn Ties.size(self) -> Int { @makers.map((_, makers) => makers.size).sum() }
