import ./examples { send, state_after }
import ./model { Hour, Plan }
import ./reports { Report }

test "a reader that didn't wait for its supplier is lucky, and one that waited isn't" {
  var state = state_after("""
    WRITE POST 1T01:00 1 1T01:30 LEDGER
    READ PRINT 1T01:20 1 1T01:32 LEDGER
    WRITE POST 2T01:00 1 2T01:10 LEDGER
    END POST 2T01:00 2 2T01:25
    READ PRINT 2T01:20 1 2T01:32 LEDGER
    READ AUDIT 2T01:25 1 2T01:25 LEDGER
    """)
  expect send(edit state, "LUCKY")
    == "OK 1\nPRINT early first=POST then=PRINT count=2 margin=120s file=LEDGER read=1T01:32"
  expect send(edit state, "LUCKY SINCE 2T01:32")
    == "OK 1\nPRINT early first=POST then=PRINT count=1 margin=1320s file=LEDGER read=2T01:32"
}

test "a reader is lucky if the next writer didn't wait for it" {
  var state = state_after("""
    READ PRINT 1T01:00 1 1T01:10 LEDGER
    END PRINT 1T01:00 2 1T01:20
    WRITE POST 1T01:15 1 1T01:30 LEDGER
    """)
  expect send(edit state, "LUCKY")
    == "OK 1\nPRINT overwritten first=PRINT then=POST count=1 margin=1200s file=LEDGER read=1T01:10"
}

test "a reader is lucky if two writers raced, however long afterward it reads" {
  var state = state_after("""
    WRITE DRAFT 1T01:00 1 1T01:10 RATES
    WRITE LIVE 1T01:05 1 1T01:11 RATES
    WRITE LIVE 1T01:05 2 1T01:12 RATES
    """)
  expect send(edit state, "LUCKY") == "OK 0"
  expect send(edit state, "READ PRICE 5T01:00 1 5T01:01 RATES\nLUCKY")
    == "OK 1\nPRICE contested first=DRAFT then=LIVE count=1 margin=120s file=RATES read=5T01:01"
}

test "a rename can be lucky too, and the closest call comes first" {
  var state = state_after("""
    WRITE POST 1T01:00 1 1T01:10 TMP
    RENAME SWAP 1T01:05 1 1T01:11 TMP LEDGER
    READ PRINT 1T01:09 1 1T01:15 LEDGER
    """)
  expect send(edit state, "LUCKY") == """
    OK 2
    SWAP early first=POST then=SWAP count=1 margin=60s file=TMP read=1T01:11
    PRINT early first=SWAP then=PRINT count=1 margin=240s file=LEDGER read=1T01:15
    """
}

test "a rename is lucky if the next writer of its old name didn't wait for it" {
  var state = state_after("""
    WRITE POST 1T01:00 1 1T01:10 TMP
    RENAME SWAP 1T02:00 1 1T02:10 TMP LEDGER
    WRITE SORT 1T02:05 1 1T02:11 TMP
    """)
  expect send(edit state, "LUCKY")
    == "OK 1\nSWAP overwritten first=SWAP then=SORT count=1 margin=60s file=TMP read=1T02:10"
}

test "an update is lucky if the next writer didn't wait for it, though its own write came between" {
  var state = state_after("""
    READ POST 1T01:00 1 1T01:10 LEDGER
    WRITE POST 1T01:00 2 1T01:20 LEDGER
    WRITE LOAD 1T01:01 1 1T01:22 LEDGER
    """)
  expect send(edit state, "LUCKY")
    == "OK 1\nPOST overwritten first=POST then=LOAD count=1 margin=720s file=LEDGER read=1T01:10"
}

test "a reader is lucky if it didn't wait for the job that moved the old version out of its way" {
  var state = state_after("""
    RENAME SHELVE 1T01:00 1 1T01:10 CARDS CARDS.OLD
    READ POST 1T01:05 1 1T01:12 CARDS
    """)
  expect send(edit state, "LUCKY")
    == "OK 1\nPOST early first=SHELVE then=POST count=1 margin=120s file=CARDS read=1T01:12"
}

// Whether the second report's run started before the last that was heard from the first's.
fn model_overlap(ordered: [Report], first: Report, then: Report) -> Bool {
  first.run != then.run and ordered.any(it => it.run == first.run and it.at > then.run.started)
}

// Returns a finding for each race that a read from `since` on has won.
fn model_races(ordered: [Report], since: Moment) -> List<Finding> {
  var found = List<Finding>()
  for done, read in ordered {
    :read(file) | :rename(file, _) = read.action else continue
    earlier = ordered[..done].filter(it => model.changes_file(it, file))
    var pairs = List<(Kind, Report, Report)>()
    if earlier.last() is some(supply) {
      pairs.push((:early, supply, read))
      if earlier.last_where(it => it.run != supply.run) is some(rival) {
        pairs.push((:contested, rival, supply))
      }
    }

    later = ordered[done + 1..].filter(it => model.changes_file(it, file))
    if later.first_where(it => it.run != read.run) is some(next) {
      pairs.push((:overwritten, read, next))
    }

    for (kind, first, then) in pairs {
      if read.at < since or not model_overlap(ordered, first, then) { continue }
      found.push(Finding {
        reader: read.run.job,
        kind,
        first: first.run.job,
        then: then.run.job,
        count: 1,
        margin: then.at - first.at,
        file,
        read_at: read.at,
      })
    }
  }

  found
}

fn heading(found: Finding) -> Text { "{found.reader} {found.kind} {found.first} {found.then}" }

test "the findings are the races in a replay, each counted, with its closest call" (
  plans: List<Plan>,
  lost: model.Losses,
  since: Hour,
  seed: u64,
  batch_size: model.BatchSize,
) {
  ordered = model.in_time_order(model.without(model.reports_of(plans), lost))
  races = model_races(ordered, model.hour(since))
  source = model.fixed(model.shuffled_state(ordered, seed), batch_size)
  findings = lucky_reads(source, model.hour(since))

  expect findings.map(heading).sorted() == Set.of(races.map(heading)).keys().sorted()
  expect findings.map(it => it.margin).is_sorted()
  for found in findings {
    alike = races.filter(it => heading(it) == heading(found))
    expect found.count == alike.size
    expect alike.has(Finding { ..found, count: 1 })
    expect alike.all(it => found.margin <= it.margin)
  }
}

test "runs that follow one another are never lucky" (plans: List<Plan>, seed: u64) {
  var one_by_one = List<Report>(), free_at = Moment.epoch()
  for plan in plans {
    own = model.reports_of([Plan { ..plan, start: 0, last_pause: 1 }])
    delay = free_at - Moment.epoch()
    for report in own {
      run = reports.RunId { ..report.run, started: report.run.started + delay }
      one_by_one.push(Report { ..report, run, at: report.at + delay })
      free_at = max(free_at, report.at + delay)
    }
  }

  expect lucky_reads(model.fixed(model.shuffled_state(one_by_one, seed)), Moment.epoch()) == []
}

test "the findings don't depend on the order of arrival" (plans: List<Plan>, seed: u64) {
  all = model.reports_of(plans)
  expect lucky_reads(model.fixed(model.shuffled_state(all, seed)), Moment.epoch())
    == lucky_reads(model.fixed(model.shuffled_state(all, 0), 50), Moment.epoch())
}

// Returns what a read or a rename gets if the reports happen in this order.
fn model_input(ordered: [Report], read: Report, file: Str) -> model.Contents {
  model.contents_after(ordered[..ordered.find(read) else panic("it's one of them")], file)
}

// Unlike the replay above, this doesn't say which uses of a file to compare.
test "of two runs that overlap, one is listed if waiting either way would change its input" (
  one: Plan,
  other: Plan,
  seed: u64,
) {
  ordered = model.in_time_order(model.reports_of([
    Plan { ..one, job: :a, start: 0, last_pause: 2 },
    Plan { ..other, job: :b, start: 1, last_pause: 2 },
  ]))
  a = ordered.filter(it => it.run.job == "a")
  b = ordered.filter(it => it.run.job == "b")
  findings = lucky_reads(model.fixed(model.shuffled_state(ordered, seed)), Moment.epoch())
  for read in ordered {
    :read(file) | :rename(file, _) = read.action else continue
    if model_input(a + b, read, file) != model_input(b + a, read, file) {
      expect findings.any(it => it.reader == read.run.job)
    }
  }
}
