import random
import ./examples { send, state_after, whole_run }
import ./growing { Growing }
import ./model { Declaration, Hour, Plan }
import ./reports { Report }

test "a reader that didn't wait for its supplier is lucky, and one that waited isn't" {
  var state = state_after("""
    WRITE POST 1T01:00 1 1T01:30 LEDGER
    READ PRINT 1T01:20 1 1T01:32 LEDGER
    WRITE POST 2T01:00 1 2T01:10 LEDGER
    END POST 2T01:00 2 2T01:25
    READ PRINT 2T01:20 1 2T01:32 LEDGER
    READ AUDIT 2T01:25 1 2T01:25 LEDGER
    """)
  expect send(edit state, "LUCKY")
    == "OK 1\nPRINT early first=POST then=PRINT count=2 margin=120s file=LEDGER read=1T01:32"
  expect send(edit state, "LUCKY SINCE 2T01:32")
    == "OK 1\nPRINT early first=POST then=PRINT count=1 margin=1320s file=LEDGER read=2T01:32"
}

test "a reader is lucky if the next writer didn't wait for it" {
  var state = state_after("""
    READ PRINT 1T01:00 1 1T01:10 LEDGER
    END PRINT 1T01:00 2 1T01:20
    WRITE POST 1T01:15 1 1T01:30 LEDGER
    """)
  expect send(edit state, "LUCKY")
    == "OK 1\nPRINT overwritten first=PRINT then=POST count=1 margin=1200s file=LEDGER read=1T01:10"
}

test "a reader is lucky if two writers raced, however long afterward it reads" {
  var state = state_after("""
    WRITE DRAFT 1T01:00 1 1T01:10 RATES
    WRITE LIVE 1T01:05 1 1T01:11 RATES
    WRITE LIVE 1T01:05 2 1T01:12 RATES
    """)
  expect send(edit state, "LUCKY") == "OK 0"
  expect send(edit state, "READ PRICE 5T01:00 1 5T01:01 RATES\nLUCKY")
    == "OK 1\nPRICE contested first=DRAFT then=LIVE count=1 margin=120s file=RATES read=5T01:01"
}

test "a rename can be lucky too, and the closest call comes first" {
  var state = state_after("""
    WRITE POST 1T01:00 1 1T01:10 TMP
    RENAME SWAP 1T01:05 1 1T01:11 TMP LEDGER
    READ PRINT 1T01:09 1 1T01:15 LEDGER
    """)
  expect send(edit state, "LUCKY") == """
    OK 2
    SWAP early first=POST then=SWAP count=1 margin=60s file=TMP read=1T01:11
    PRINT early first=SWAP then=PRINT count=1 margin=240s file=LEDGER read=1T01:15
    """
}

test "a rename is lucky if the next writer of its old name didn't wait for it" {
  var state = state_after("""
    WRITE POST 1T01:00 1 1T01:10 TMP
    RENAME SWAP 1T02:00 1 1T02:10 TMP LEDGER
    WRITE SORT 1T02:05 1 1T02:11 TMP
    """)
  expect send(edit state, "LUCKY")
    == "OK 1\nSWAP overwritten first=SWAP then=SORT count=1 margin=60s file=TMP read=1T02:10"
}

test "an update is lucky if the next writer didn't wait for it, though its own write came between" {
  var state = state_after("""
    READ POST 1T01:00 1 1T01:10 LEDGER
    WRITE POST 1T01:00 2 1T01:20 LEDGER
    WRITE LOAD 1T01:01 1 1T01:22 LEDGER
    """)
  expect send(edit state, "LUCKY")
    == "OK 1\nPOST overwritten first=POST then=LOAD count=1 margin=720s file=LEDGER read=1T01:10"
}

test "a reader is lucky if it didn't wait for the job that moved the old version out of its way" {
  var state = state_after("""
    RENAME SHELVE 1T01:00 1 1T01:10 CARDS CARDS.OLD
    READ POST 1T01:05 1 1T01:12 CARDS
    """)
  expect send(edit state, "LUCKY")
    == "OK 1\nPOST early first=SHELVE then=POST count=1 margin=120s file=CARDS read=1T01:12"
}

test "a writer with no END only overlaps a later reader once its END arrives" {
  var state = state_after("""
    START W 2T01:00
    WRITE W 2T01:00 1 2T01:01 F
    {whole_run("R", "2T02:00", ["READ F"]).join("\n")}
    """)
  expect send(edit state, "LUCKY") == "OK 0"
  expect send(edit state, "END W 2T01:00 2 2T03:00\nLUCKY")
    == "OK 1\nR early first=W then=R count=1 margin=3600s file=F read=2T02:01"
}

// POST supplies PRINT, which starts half an hour after it has ended.
const night_without_sort = """
  START POST 2T01:00
  WRITE POST 2T01:00 1 2T01:28 LEDGER
  END POST 2T01:00 2 2T01:30
  START PRINT 2T02:00
  READ PRINT 2T02:00 1 2T02:02 LEDGER
  WRITE PRINT 2T02:00 2 2T02:08 REPORT
  END PRINT 2T02:00 3 2T02:10
  """
const night = night_without_sort + "\nSTART SORT 2T01:35\nEND SORT 2T01:35 1 2T01:40"
const chain = "WAIT PRINT 1T00:00 SORT\nWAIT SORT 1T00:00 POST"
const near_miss = "OK 1\nPRINT early first=POST then=PRINT count=1 margin=2040s file=LEDGER read=2T02:02 slack=1800s"

test "runs that didn't overlap are only listed within a window that covers their slack" {
  var state = state_after(night)
  for query in ["LUCKY", "LUCKY WITHIN 29", "LUCKY SINCE 2026-03-02T02:02:01Z WITHIN 30"] {
    expect send(edit state, query) == "OK 0"
  }

  expect send(edit state, "LUCKY WITHIN 30") == near_miss
}

test "a run that starts at the very moment when another ends has a slack of 0" {
  var state =
    state_after("WRITE POST 1T01:00 1 1T01:30 LEDGER\nREAD PRINT 1T01:30 1 1T01:31 LEDGER")
  expect send(edit state, "LUCKY") == "OK 0"
  expect send(edit state, "LUCKY WITHIN 0")
    == "OK 1\nPRINT early first=POST then=PRINT count=1 margin=60s file=LEDGER read=1T01:31 slack=0s"
}

test "a run follows the list with the latest time at or before its start" {
  var state = state_after("{night}\n{chain}")
  expect send(edit state, "WAIT PRINT 2026-03-02T02:00:01Z\nLUCKY WITHIN 30") == "OK 0"
  expect send(edit state, "WAIT PRINT 2T02:00\nLUCKY WITHIN 30") == near_miss
  expect send(edit state, "WAIT PRINT 2T02:00 SORT POST\nLUCKY WITHIN 30") == "OK 0"
  expect send(edit state, "WAITS PRINT") == "OK 3\n2T02:00:01Z\n2T02:00 POST SORT\n1T00:00 SORT"
}

test "a chain needs the END of each run that's waited for, and a waiver won't do" {
  var state = state_after("{night_without_sort}\nSTART SORT 2T01:35\n{chain}")
  expect send(edit state, "LUCKY WITHIN 30") == near_miss
  expect send(edit state, "WAIVE SORT 2T01:35\nLUCKY WITHIN 30") == near_miss
  expect send(edit state, "END SORT 2T01:35 1 2T01:40\nLUCKY WITHIN 30") == "OK 0"
}

test "runs that overlapped are listed whatever was declared" {
  late_night = night.replace("2T", "3T").replace("3T01:28", "3T02:01").replace("3T01:30", "3T02:05")
  var state = state_after("{night}\n{late_night}")
  race = "OK 1\nPRINT early first=POST then=PRINT"
  closest = "margin=60s file=LEDGER read=3T02:02"
  expect send(edit state, "LUCKY WITHIN 30") == "{race} count=2 {closest} slack=-300s"
  expect send(edit state, "LUCKY") == "{race} count=1 {closest}"
  expect send(edit state, "{chain}\nLUCKY WITHIN 30") == "{race} count=1 {closest} slack=-300s"
  expect send(edit state, "LUCKY") == "{race} count=1 {closest}"
}

test "the next writer has to wait for the reader, and not just for its supplier" {
  var state = state_after("""
    {night}
    START RESET 2T02:20
    WRITE RESET 2T02:20 1 2T02:21 LEDGER
    END RESET 2T02:20 2 2T02:22
    {chain}
    WAIT RESET 1T00:00 POST
    """)
  race = "PRINT overwritten first=PRINT then=RESET"
  expect send(edit state, "LUCKY WITHIN 60")
    == "OK 1\n{race} count=1 margin=1140s file=LEDGER read=2T02:02 slack=600s"
  expect send(edit state, "WAIT RESET 1T00:00 PRINT\nLUCKY WITHIN 60") == "OK 0"
}

test "a night that's reported while LUCKY runs is only listed if its chain is broken" {
  has_sort = each(true, false)
  next_night = (if has_sort { night } else { night_without_sort }).replace("2T", "3T")
  earlier_reads = "READ LOAD 1T01:00 1 1T01:01 A\nREAD LOAD 1T01:00 2 1T01:01 B"
  batches = each(0..6)
  source = Growing(state_after("{earlier_reads}\n{night}\n{chain}")).then_sent(batches, next_night)
  found = lucky_reads(source, Moment.epoch(), 30m).map(it => "{heading(it)} {it.count}")

  // The history is read for the waits, for two batches, and a fourth time to see if there are more.
  expect found == if not has_sort and batches <= 4 { ["PRINT early POST PRINT 1"] } else { [] }
}

// How long after the last that was heard from the first report's run the second's started.
fn model_slack(ordered: [Report], first: Report, then: Report) -> Duration {
  last = ordered.last_where(it => it.run == first.run) else panic("it's one of them")
  then.run.started - last.at
}

// Returns a finding for each race that a read from `since` on has won.
fn model_races(
  ordered: [Report],
  lists: [Declaration],
  since: Moment,
  window: Duration?,
) -> List<Finding> {
  var found = List<Finding>()
  for done, read in ordered {
    :read(file) | :rename(file, _) = read.action else continue
    earlier = ordered[..done].filter(it => model.changes_file(it, file))
    var pairs = List<(Kind, Report, Report)>()
    if earlier.last() is some(supply) {
      pairs.push((:early, supply, read))
      if earlier.last_where(it => it.run != supply.run) is some(rival) {
        pairs.push((:contested, rival, supply))
      }
    }

    later = ordered[done + 1..].filter(it => model.changes_file(it, file))
    if later.first_where(it => it.run != read.run) is some(next) {
      pairs.push((:overwritten, read, next))
    }

    for (kind, first, then) in pairs {
      if read.at < since or first.run == then.run { continue }
      slack = model_slack(ordered, first, then)
      is_near = window is some(most) and slack <= most
      counts = slack < 0s or (is_near and not model.has_chain(ordered, lists, then.run, first.run))
      if not counts { continue }
      found.push(Finding {
        reader: read.run.job,
        kind,
        first: first.run.job,
        then: then.run.job,
        count: 1,
        margin: then.at - first.at,
        file,
        read_at: read.at,
        slack,
      })
    }
  }

  found
}

fn heading(found: Finding) -> Text { "{found.reader} {found.kind} {found.first} {found.then}" }

test "the findings are the races in a replay, each counted, with its closest call" (
  plans: List<Plan>,
  lost: model.Losses,
  lists: List<Declaration>,
  since: Hour,
  hours: Hour,
  seed: u64,
  batch_size: model.BatchSize,
) {
  ordered = model.in_time_order(model.without(model.reports_of(plans), lost))
  source = model.fixed(model.with_lists(model.shuffled_state(ordered, seed), lists), batch_size)
  for window in [none, some(1h * hours)] {
    races = model_races(ordered, lists, model.hour(since), window)
    expect_summary(lucky_reads(source, model.hour(since), window), races)
  }
}

fn expect_summary(findings: [Finding], races: [Finding]) {
  expect findings.map(heading).sorted() == Set.of(races.map(heading)).keys().sorted()
  expect findings.map(it => it.margin).is_sorted()
  for found in findings {
    alike = races.filter(it => heading(it) == heading(found))
    expect found.count == alike.size
    expect found.slack == alike.map(it => it.slack).min()
    expect alike.min_by(it => (it.margin, it.file[..], it.read_at)) is some(closest)
      and found == Finding { ..closest, count: found.count, slack: found.slack }
  }
}

test "runs that follow one another are never lucky" (plans: List<Plan>, seed: u64) {
  one_by_one = model.reports_in_turn(plans.map(it => Plan { ..it, start: 0, last_pause: 1 }))
  expect lucky_reads(model.fixed(model.shuffled_state(one_by_one, seed)), Moment.epoch()) == []
}

test "the findings don't depend on the order of arrival" (plans: List<Plan>, seed: u64) {
  all = model.reports_of(plans)
  expect lucky_reads(model.fixed(model.shuffled_state(all, seed)), Moment.epoch())
    == lucky_reads(model.fixed(model.shuffled_state(all, 0), 50), Moment.epoch())
}

// Returns what a read or a rename gets if the reports happen in this order.
fn model_input(ordered: [Report], read: Report, file: Str) -> model.Contents {
  model.contents_after(ordered[..ordered.find(read) else panic("it's one of them")], file)
}

// Unlike the replay above, this doesn't say which uses of a file to compare.
test "of two runs that overlap, one is listed if waiting either way would change its input" (
  one: Plan,
  other: Plan,
  seed: u64,
) {
  ordered = model.in_time_order(model.reports_of([
    Plan { ..one, job: :a, start: 0, last_pause: 2 },
    Plan { ..other, job: :b, start: 1, last_pause: 2 },
  ]))
  a = ordered.filter(it => it.run.job == "a")
  b = ordered.filter(it => it.run.job == "b")
  findings = lucky_reads(model.fixed(model.shuffled_state(ordered, seed)), Moment.epoch())
  for read in ordered {
    :read(file) | :rename(file, _) = read.action else continue
    if model_input(a + b, read, file) != model_input(b + a, read, file) {
      expect findings.any(it => it.reader == read.run.job)
    }
  }
}

// ## Nights that a scheduler could have run

// A run that starts `delay` hours after the last of all the earlier runs has ended, and takes one.
data Turn { job: model.JobName, delay: Delay, verbs: List<model.Verb> }

type Delay = Int where 0 <= it <= 1
type Turns = List<Turn> where it.size <= 10

fn Turn.plan(self) -> Plan {
  Plan { job: @job, start: @delay, steps: @verbs.map(it => (0, it)), last_pause: 1 }
}

// These runs never overlap, so the lists decide every race, and most waits are borne out.
test "on nights with no overlap, the findings are a replay's, however reports and lists arrive" (
  turns: Turns,
  lost: model.Losses,
  lists: List<Declaration>,
  hours: Hour,
  seed: u64,
  batch_size: model.BatchSize,
) {
  ordered = model.without(model.reports_in_turn(turns.map(it => it.plan())), lost)
  var rng = random.new(seed), arriving = model.standing(lists), state = State.new()
  rng.shuffle(edit arriving)
  var reports_left = copy ordered
  rng.shuffle(edit reports_left)
  for list in arriving {
    for report in reports_left.split_off(rng.below(reports_left.size + 1)) { state.record(report) }
    state = model.with_lists(state, [list])
  }

  for report in reports_left { state.record(report) }

  findings = lucky_reads(model.fixed(state, batch_size), Moment.epoch(), 1h * hours)
  expect_summary(findings, model_races(ordered, lists, Moment.epoch(), 1h * hours))

  in_order = model.with_lists(model.shuffled_state(ordered, 0), lists)
  expect findings == lucky_reads(model.fixed(in_order, 50), Moment.epoch(), 1h * hours)
}

// Unlike the replay, this doesn't say which run waited for which.
test "waiting for every job clears every race, and leaving one job out clears none that it led" (
  turns: Turns,
  loner: model.JobName,
) {
  state = model.shuffled_state(model.reports_in_turn(turns.map(it => it.plan())), 0)
  all = Set.of(model.JobName.all)
  findings_when = [Set<model.JobName>(), all, all.filter(it => it != loner)].map(others => {
    lists = model.JobName.all.map(job => Declaration { job, from: 0, others })
    lucky_reads(model.fixed(model.with_lists(copy state, lists)), Moment.epoch(), 24h)
  })

  expect findings_when[1] == []
  expect findings_when[2] == findings_when[0].filter(it => it.first == loner.name)
}
