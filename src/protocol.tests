const one_am = "2026-03-02T01:00:00Z"

fn parsed(line: Str) -> Report {
  :report(report) = parse(line, parse_time("2026-03-02T02:00:00Z")) else panic("not a report")
  report
}

test "a report's time may be in any zone, and keeps its microseconds" {
  run = RunId { started: parse_time(one_am), job: "GL#POST" }
  expect parsed("START GL#POST {one_am}")
    == Report { run, step: 0, at: run.started, action: :start }
  expect parsed("RENAME GL#POST {one_am} 7 2026-03-01T20:00:00.000002-05:00 A.TMP /u/a")
    == Report { run, step: 7, at: run.started + 2us, action: :rename("A.TMP", "/u/a") }
}

test "a malformed report is rejected" {
  line = each(
    "START A/B {one_am}",
    "START {"J".repeat(65)} {one_am}",
    "START A 2026-03-02",
    "START A 1900-01-01T00:00:00Z",
    "READ A {one_am} 0 {one_am} F",
    "READ A {one_am} -1 {one_am} F",
    "READ A {one_am} 1000000001 {one_am} F",
    "READ A {one_am} 99999999999999999999 {one_am} F",
    "READ A {one_am} 1 2026-03-02T00:59:59Z F",
    "WRITE A {one_am} 1 {one_am} F*",
    "WRITE A {one_am} 1 {one_am} {"F".repeat(1_024)}",
    "RENAME A {one_am} 1 {one_am} F F",
  )
  expect parsed(line) fails :bad
}

expect parsed("END A {one_am} 1") fails :args
expect parsed("") fails :unknown

test "a reporter's clock may be five minutes ahead, and no more" {
  expect parsed("END A {one_am} 1 2026-03-02T02:05:00Z").action == :end
  expect parsed("END A {one_am} 1 2026-03-02T02:05:01Z") fails :future
  expect parsed("START A 9999-01-01T00:00:00Z") fails :future
}

test "a list's time is checked as a report's is" {
  now = parse_time("2026-03-02T02:00:00Z")
  expect parse("WAIT A 2026-03-01T21:05:00-05:00 B", now)
    == :command(:declare_waits("A", now + 5m, WaitList { jobs: ["B"] }))
  expect parse("WAIT A 2026-03-02T02:05:01Z B", now) fails :future
  expect parse("WAIT A {each("1969-12-31T23:59:59Z", "B")}", now) fails :bad
  expect parse("WAIT A 2100-01-01T00:00:00Z B C B", now) fails :bad
}

test "a window is 0 to 1,440 whole minutes, and comes after SINCE" {
  now = parse_time(one_am)
  expect parse("LUCKY WITHIN 0", now) == :query(:lucky(Moment.epoch(), 0s))
  expect parse("LUCKY SINCE {one_am} WITHIN 1440", now) == :query(:lucky(now, 24h))
  for minutes in ["1441", "-1", "1.5", "30m", "99999999999999999999"] {
    expect parse("LUCKY WITHIN {minutes}", now) fails :bad
  }

  for rest in ["WITHIN", "WITHIN 1 2", "SINCE {one_am} WITHIN", "WITHIN 1 SINCE {one_am}"] {
    expect parse("LUCKY {rest}", now) fails :args
  }
}

test "BRIEF comes last, and not in place of a file, a time or a depth" {
  now = parse_time(one_am)
  expect parse("ANCESTRY DEPTH AT {one_am} DEPTH 2 BRIEF", now)
    == :query(:ancestry("DEPTH", Stamp.just_after(now), :brief, 2))
  for rest in ["BRIEF DEPTH 1", "BRIEF AT {one_am}", "BRIEF BRIEF", "brief"] {
    expect parse("ANCESTRY REPORT {rest}", now) fails :args
  }

  for rest in ["AT BRIEF", "DEPTH BRIEF", "AT noon BRIEF", "DEPTH -1 BRIEF"] {
    expect parse("ANCESTRY REPORT {rest}", now) fails :bad
  }
}

fn outcome(line: [u8]) -> Rejection? {
  _ = parse(line, parse_time(one_am)) catch reason { return reason }
  none
}

type HighByte = u8 where it >= 0x80
type HighBytes = List<HighByte> where 1 <= it.size <= 4

test "anywhere in any request, bytes that aren't ASCII get the error that a pound sign gets" (
  odd: HighBytes,
) {
  for line in [
    "START A {one_am}",
    "READ A {one_am} 1 {one_am} F",
    "RENAME A {one_am} 1 {one_am} F G",
    "ANCESTRY F AT {one_am} DEPTH 1 BRIEF",
    "LUCKY SINCE {one_am} WITHIN 5",
    "WAIT A {one_am} B C",
    "FINAL F*",
    "GAPS ",
  ] {
    for at in 0..=line.size {
      (before, after) = (line.bytes[..at], line.bytes[at..])
      expected = outcome(concat([before, "£", after]))
      expect expected is not none and outcome(concat([before, odd, after])) == expected
    }
  }
}
