import ./examples { holding_back, send, state_after, timed_run, whole_run }
import ./model { FileName, JobName, Losses, Plan, Verb }

test "a write that's reported late takes over just the reads that it supplied" {
  var state = state_after("""
    READ PRINT 2T03:00 1 2T03:01 LEDGER
    READ PRINT 2T03:00 2 2T03:30 LEDGER
    READ PRINT 2T03:00 3 2T03:50 LEDGER
    WRITE POST 1T01:00 1 1T01:10 LEDGER
    WRITE FIX 2T03:40 1 2T03:45 LEDGER
    WRITE POST 2T01:00 1 2T03:10 LEDGER
    """)
  expect send(edit state, "RUN PRINT 2T03:00") == """
    OK 3
    1 2T03:01 read LEDGER writer=POST/1T01:00 written=1T01:10
    2 2T03:30 read LEDGER writer=POST/2T01:00 written=2T03:10
    3 2T03:50 read LEDGER writer=FIX/2T03:40 written=2T03:45
    """
}

test "a version follows its file through a rename, and leaves the old name" {
  var state = state_after("""
    WRITE POST 2T01:00 1 2T01:10 TMP
    RENAME SWAP 2T02:00 1 2T02:01 LEDGER OLD
    RENAME SWAP 2T02:00 2 2T02:01 TMP LEDGER
    READ PRINT 2T03:00 1 2T03:01 LEDGER
    READ PRINT 2T03:00 2 2T03:01 TMP
    """)
  expect send(edit state, "RUN PRINT 2T03:00") == """
    OK 2
    1 2T03:01 read LEDGER writer=POST/2T01:00 written=2T01:10 as=TMP renamed_by=SWAP
    2 2T03:01 read TMP writer=outside
    """
  expect send(edit state, "VERSIONS LEDGER") == """
    OK 2
    2T02:01 writer=POST/2T01:00 written=2T01:10 as=TMP renamed_by=SWAP
    2T02:01 renamed_to=OLD by=SWAP/2T02:00
    """
  expect send(edit state, "VERSIONS TMP AT 2T01:10")
    == "OK 1\n2T01:10 writer=POST/2T01:00 written=2T01:10"
  expect send(edit state, "RUN SWAP 2T02:00 2") == "OK 1\n2 2T02:01 rename TMP LEDGER"
  expect send(edit state, "RUN SWAP 3T02:00") fails Rejection.missing
}

test "at one moment, a job sees the write of the job before it, and not its own later one" {
  var state = state_after("""
    WRITE ADD 2T02:00 2 2T02:00 LEDGER
    READ ADD 2T02:00 1 2T02:00 LEDGER
    WRITE ZERO 2T01:00 1 2T02:00 LEDGER
    """)
  expect send(edit state, "RUN ADD 2T02:00") == """
    OK 2
    1 2T02:00 read LEDGER writer=ZERO/2T01:00 written=2T02:00
    2 2T02:00 write LEDGER
    """
}

test "a run is a gap until all of its reports are in, or it's waived" {
  var state = state_after("""
    END POST 2T01:00 2 2T01:30
    START PRINT 2T03:00
    READ PRINT 2T03:00 1 2T03:01 LEDGER
    """)
  expect send(edit state, "GAPS") == """
    OK 2
    POST/2T01:00 skipped=2 ended=2T01:30
    PRINT/2T03:00 skipped=0 last_seen=2T03:01
    """

  _ = send(edit state, "START POST 2T01:00\nSTART POST 2T01:00\nWAIVE PRINT 2T03:00")
  expect send(edit state, "GAPS") == "OK 1\nPOST/2T01:00 skipped=1 ended=2T01:30"
  expect send(edit state, "WRITE POST 2T01:00 1 2T01:10 LEDGER\nGAPS") == "OK 0"
  expect send(edit state, "WAIVE PRINT 3T03:00") fails Rejection.missing
}

test "an ancestry leads back through earlier nights to the files that came from outside" {
  var state = state_after("""
    START POST 1T01:00
    READ POST 1T01:00 1 1T01:01 CARDS
    WRITE POST 1T01:00 2 1T01:10 LEDGER
    END POST 1T01:00 3 1T01:10
    READ POST 2T01:00 1 2T01:01 LEDGER
    WRITE POST 2T01:00 2 2T01:10 LEDGER
    START PRINT 2T03:00
    READ PRINT 2T03:00 1 2T03:01 LEDGER
    WRITE PRINT 2T03:00 2 2T03:02 REPORT
    READ PRINT 2T03:00 3 2T03:03 UNRELATED
    END PRINT 2T03:00 4 2T03:04
    """)
  expect send(edit state, "ANCESTRY REPORT") == """
    OK 4
    0 REPORT writer=PRINT/2T03:00 written=2T03:02
    1 LEDGER reader=PRINT/2T03:00 read=2T03:01 writer=POST/2T01:00 written=2T01:10 incomplete
    2 LEDGER reader=POST/2T01:00 read=2T01:01 writer=POST/1T01:00 written=1T01:10
    3 CARDS reader=POST/1T01:00 read=1T01:01 writer=outside
    """
  expect send(edit state, "ANCESTRY REPORT DEPTH 2").starts_with("OK 3 more\n")
  expect send(edit state, "ANCESTRY REPORT DEPTH 3").starts_with("OK 4\n")
  expect send(edit state, "ANCESTRY LEDGER AT 1T23:00 DEPTH 0")
    == "OK 1 more\n0 LEDGER writer=POST/1T01:00 written=1T01:10"
  expect send(edit state, "ANCESTRY REPORT AT 2T03:01") fails Rejection.missing
  expect send(edit state, "ANCESTRY REPORT 2T03:01") fails Rejection.args
}

test "an ancestry has a file that was opened before the write, though it was numbered after it" {
  var state = state_after("""
    START P 2T01:00
    WRITE P 2T01:00 1 2T01:30 REPORT
    READ P 2T01:00 2 2T01:31 UNRELATED
    READ P 2T01:00 3 2T01:01 LEDGER
    END P 2T01:00 4 2T01:40
    """)
  expect send(edit state, "ANCESTRY REPORT") == """
    OK 2
    0 REPORT writer=P/2T01:00 written=2T01:30
    1 LEDGER reader=P/2T01:00 read=2T01:01 writer=outside
    """
}

test "an ancestry ends even if a run's clock went back, so that a write seems to feed itself" {
  var state = state_after("""
    READ P 2T01:00 1 2T01:20 LEDGER
    WRITE P 2T01:00 2 2T01:10 LEDGER
    """)
  expect send(edit state, "ANCESTRY LEDGER") == """
    OK 2
    0 LEDGER writer=P/2T01:00 written=2T01:10 incomplete
    1 LEDGER reader=P/2T01:00 read=2T01:20 writer=P/2T01:00 written=2T01:10 incomplete
    """
}

test "a final output is a whole name or the start of one, and is marked until it's delivered" {
  var state = state_after("""
    WRITE PRINT 2T03:00 1 2T03:02 REPORT.D0302
    RENAME PRINT 2T03:00 2 2T03:03 TAX TAX.OLD
    FINAL REPORT
    FINAL REPORT.*
    FINAL REPORT.*
    FINAL TAX
    FINAL TAX.OLD
    FINAL TYPO
    UNFINAL TYPO
    """)
  expect send(edit state, "FINALS") == """
    OK 4
    REPORT declared=31T00:00 unseen
    REPORT.* declared=31T00:00
    TAX declared=31T00:00 unseen
    TAX.OLD declared=31T00:00
    """
  expect send(edit state, "UNFINAL TYPO") fails Rejection.missing
  expect send(edit state, "FINAL {each("*", "A**", "A*B")}") fails Rejection.bad
}

test "a job's lists are given latest first, and the same time again replaces one" {
  var state = state_after("""
    WAIT PRINT 2T00:00 SORT
    WAIT PRINT 3T00:00
    WAIT PRINT 1T00:00 LOAD
    WAIT PRINT 2T00:00 fees SORT POST
    WAIT PRINT2 1T00:00 LOAD
    WAIT SORT 1T00:00 PRINT
    """)
  expect send(edit state, "WAITS PRINT") == "OK 3\n3T00:00\n2T00:00 POST SORT fees\n1T00:00 LOAD"
  expect send(edit state, "WAITS SORT") == "OK 1\n1T00:00 PRINT"
  expect send(edit state, "WAITS POST") == "OK 0"
}

test "a job that has never reported can wait for one, and gets no line in JOBS" {
  var state = state_after("""
    WRITE PRINT 2T03:00 1 2T03:02 REPORT
    FINAL REPORT
    WAIT mail 1T00:00 PRINT
    WAIT TELEX 2T00:00 GHOST PRINT
    WAIT TELEX 1T00:00
    WAIT FICHE 2T00:00
    WAIT FICHE 1T00:00 PRINT
    """)
  expect send(edit state, "JOBS")
    == "OK 1\nPRINT needed watched=0d last_run=2T03:00 delivers awaited_by=TELEX,mail"
}

// ## Waivers

// A task that stays up has been waived. Then its read of B is lost, and its next write arrives.
fn state_with_late_hole() -> State {
  var state = state_after("START STC 2T00:00")
  for day in 2..=11 {
    night = whole_run("MAKE", "{day}T01:00", ["WRITE B"])
      + whole_run("PRINT", "{day}T02:00", ["WRITE REPORT.A"])
    _ = send(edit state, night.join("\n"))
  }

  expect send(edit state, "FINAL REPORT.*\nWAIVE STC 2T00:00\nGAPS") == "OK 0"
  expect send(edit state, "UNUSED")
    == "OK 2\n1 STC watched=9d last_run=2T00:00\n2 MAKE watched=9d last_run=11T01:00"
  _ = send(edit state, "WRITE STC 2T00:00 2 11T05:00 REPORT.B")
  state
}

test "a read that's lost after a waiver holds up UNUSED until it arrives" {
  var state = state_with_late_hole()
  expect send(edit state, "GAPS") == "OK 1\nSTC/2T00:00 skipped=1 last_seen=11T05:00"
  expect send(edit state, "UNUSED") == "OK 0"

  expect send(edit state, "READ STC 2T00:00 1 11T04:00 B\nGAPS") == "OK 0"
  expect send(edit state, "UNUSED") == "OK 0"
  expect send(edit state, "JOBS").lines().has("MAKE needed watched=9d last_run=11T01:00 feeds=STC")
}

test "waiving again covers the new hole, and not the next one" {
  var state = state_with_late_hole()
  expect send(edit state, "WAIVE STC 2T00:00\nGAPS") == "OK 0"
  expect send(edit state, "UNUSED") == "OK 1\n1 MAKE watched=9d last_run=11T01:00"
  expect send(edit state, "READ STC 2T00:00 3 11T05:01 PARMS\nGAPS") == "OK 0"
  expect send(edit state, "READ STC 2T00:00 5 11T05:03 PARMS\nGAPS")
    == "OK 1\nSTC/2T00:00 skipped=2 last_seen=11T05:03"
}

// ## Brief ancestries

// Three nights on which POST reads its inputs and writes MASTER, and PRINT makes REPORT from that.
fn three_nights(inputs_on: fn(Int) -> List<Text>, has_day_files: Bool = false) -> List<Text> {
  var lines = List<Text>()
  for day in 2..=4 {
    var post = List<(Duration, Text)>()
    for i, file in inputs_on(day) { post.push((1m * (i + 1), "READ {file}")) }
    post.push((28m, "WRITE MASTER"))
    if has_day_files { post.push((29m, "WRITE DAY.0{day}")) }
    post.push((30m, "END"))

    print: List<(Duration, Text)> = [(2m, "READ MASTER"), (8m, "WRITE REPORT"), (10m, "END")]
    lines += timed_run("POST", "{day}T01:00", post) + timed_run("PRINT", "{day}T02:00", print)
  }

  lines
}

// POST makes MASTER on the first night, and updates it on the others.
fn usual_nights(has_day_files: Bool = false) -> List<Text> {
  three_nights(day => if day == 2 { ["CARDS"] } else { ["CARDS", "MASTER"] }, has_day_files)
}

const brief_report = """
  OK 4
  0 REPORT writer=PRINT/4T02:00 written=4T02:08
  1 MASTER reader=PRINT/4T02:00 read=4T02:02 writer=POST/4T01:00 written=4T01:28
  2 CARDS reader=POST/4T01:00 read=4T01:01 writer=outside
  2 MASTER reader=POST/4T01:00 read=4T01:02 writer=POST/3T01:00 written=3T01:28
  """

test "BRIEF lists an earlier night's write but not its reads, in either order of arrival" {
  var state = state_after(each(usual_nights(), usual_nights().reversed()).join("\n"))
  expect send(edit state, "ANCESTRY REPORT BRIEF") == brief_report
  expect send(edit state, "ANCESTRY REPORT") == """
    {brief_report.replace("OK 4", "OK 7")}
    3 CARDS reader=POST/3T01:00 read=3T01:01 writer=outside
    3 MASTER reader=POST/3T01:00 read=3T01:02 writer=POST/2T01:00 written=2T01:28
    4 CARDS reader=POST/2T01:00 read=2T01:01 writer=outside
    """
}

test "BRIEF starts from the version that AT names" {
  var state = state_after(usual_nights().join("\n"))
  expect send(edit state, "ANCESTRY REPORT AT 3T12:00 BRIEF")
    == brief_report.replace("3T", "2T").replace("4T", "3T")

  first_night = send(edit state, "ANCESTRY REPORT AT 2T12:00")
  expect first_night.starts_with("OK 3\n")
  expect send(edit state, "ANCESTRY REPORT AT 2T12:00 BRIEF") == first_night
}

test "DEPTH only brings more if it cuts the brief list" {
  var state = state_after(usual_nights().join("\n"))
  expect send(edit state, "ANCESTRY REPORT DEPTH 1 BRIEF")
    == "OK 2 more\n{brief_report.lines()[1..3].join("\n")}"
  expect send(edit state, "ANCESTRY REPORT DEPTH 2 BRIEF") == brief_report
  expect send(edit state, "ANCESTRY REPORT DEPTH 2").starts_with("OK 4 more\n")
}

test "BRIEF follows one run of each of two jobs that update a file in turn" {
  var state = state_after(usual_nights().join("\n"))
  for day in 2..=4 {
    fees = """
      START FEES {day}T01:40
      READ FEES {day}T01:40 1 {day}T01:41 MASTER
      WRITE FEES {day}T01:40 2 {day}T01:48 MASTER
      END FEES {day}T01:40 3 {day}T01:50
      """
    _ = send(edit state, fees)
  }

  expect send(edit state, "ANCESTRY REPORT").starts_with("OK 10\n")
  expect send(edit state, "ANCESTRY REPORT BRIEF") == """
    OK 5
    0 REPORT writer=PRINT/4T02:00 written=4T02:08
    1 MASTER reader=PRINT/4T02:00 read=4T02:02 writer=FEES/4T01:40 written=4T01:48
    2 MASTER reader=FEES/4T01:40 read=4T01:41 writer=POST/4T01:00 written=4T01:28
    3 CARDS reader=POST/4T01:00 read=4T01:01 writer=outside
    3 MASTER reader=POST/4T01:00 read=4T01:02 writer=FEES/3T01:40 written=3T01:48
    """
}

test "of two runs at one depth, BRIEF follows the one that started last" {
  var state = state_after("""
    {usual_nights(has_day_files: true).join("\n")}
    START TOTAL 4T03:00
    READ TOTAL 4T03:00 1 4T03:01 DAY.03
    READ TOTAL 4T03:00 2 4T03:02 DAY.04
    WRITE TOTAL 4T03:00 3 4T03:08 SUM
    END TOTAL 4T03:00 4 4T03:10
    """)
  expect send(edit state, "ANCESTRY SUM BRIEF") == """
    OK 5
    0 SUM writer=TOTAL/4T03:00 written=4T03:08
    1 DAY.03 reader=TOTAL/4T03:00 read=4T03:01 writer=POST/3T01:00 written=3T01:29
    1 DAY.04 reader=TOTAL/4T03:00 read=4T03:02 writer=POST/4T01:00 written=4T01:29
    2 CARDS reader=POST/4T01:00 read=4T01:01 writer=outside
    2 MASTER reader=POST/4T01:00 read=4T01:02 writer=POST/3T01:00 written=3T01:28
    """
}

test "BRIEF follows a nearer run over a later one, and from each of its writes that's met" {
  var state = state_after("""
    READ POST 2T01:00 1 2T01:01 CARDS
    WRITE POST 2T01:00 2 2T01:02 A
    READ POST 2T01:00 3 2T01:03 RATES
    WRITE POST 2T01:00 4 2T01:04 B
    READ POST 3T01:00 1 3T01:01 TAPE
    WRITE POST 3T01:00 2 3T01:02 C
    READ SORT 3T02:00 1 3T02:01 C
    READ SORT 3T02:00 2 3T02:02 B
    WRITE SORT 3T02:00 3 3T02:03 D
    READ PRINT 3T03:00 1 3T03:01 D
    READ PRINT 3T03:00 2 3T03:02 A
    WRITE PRINT 3T03:00 3 3T03:03 REPORT
    """)
  expect send(edit state, "ANCESTRY REPORT BRIEF") == """
    OK 7 more
    0 REPORT writer=PRINT/3T03:00 written=3T03:03 incomplete
    1 D reader=PRINT/3T03:00 read=3T03:01 writer=SORT/3T02:00 written=3T02:03 incomplete
    1 A reader=PRINT/3T03:00 read=3T03:02 writer=POST/2T01:00 written=2T01:02 incomplete
    2 C reader=SORT/3T02:00 read=3T02:01 writer=POST/3T01:00 written=3T01:02 incomplete
    2 B reader=SORT/3T02:00 read=3T02:02 writer=POST/2T01:00 written=2T01:04 incomplete
    2 CARDS reader=POST/2T01:00 read=2T01:01 writer=outside
    3 RATES reader=POST/2T01:00 read=2T01:03 writer=outside
    """
}

test "BRIEF marks a writer as incomplete until its END arrives" {
  last_end = "END POST 4T01:00 4 4T01:30"
  var state = state_after(holding_back(usual_nights(), last_end).join("\n"))
  expect send(edit state, "ANCESTRY REPORT BRIEF")
    == brief_report.replace("written=4T01:28", "written=4T01:28 incomplete")
  expect send(edit state, "{last_end}\nANCESTRY REPORT BRIEF") == brief_report
}

test "a file may be named BRIEF, and is missing until it's written" {
  var state = state_after(usual_nights().join("\n"))
  for rest in ["NOTHING BRIEF", "BRIEF", "BRIEF BRIEF"] {
    expect send(edit state, "ANCESTRY {rest}") fails Rejection.missing
  }

  state = state_after(usual_nights().join("\n").replace("REPORT", "BRIEF"))
  expect send(edit state, "ANCESTRY BRIEF").starts_with("OK 7\n")
  expect send(edit state, "ANCESTRY BRIEF BRIEF") == brief_report.replace("REPORT", "BRIEF")
}

// ## What a brief ancestry leaves out

test "BRIEF says more if a job's other run that night had other sources" {
  night = whole_run("LOANS", "2T01:00", ["READ LOAN.IN", "WRITE L"])
    + whole_run("CARDS", "2T01:00", ["READ CARD.IN", "WRITE C"])
    + whole_run("COPY", "2T02:00", ["READ L", "WRITE L.COPY"])
    + whole_run("COPY", "2T03:00", ["READ C", "WRITE C.COPY"])
    + whole_run("PRINT", "2T04:00", ["READ L.COPY", "READ C.COPY", "WRITE REPORT"])
  var state = state_after(each(copy night, night.reversed()).join("\n"))
  expect send(edit state, "ANCESTRY REPORT").starts_with("OK 7\n")
  expect send(edit state, "ANCESTRY REPORT BRIEF") == """
    OK 5 more
    0 REPORT writer=PRINT/2T04:00 written=2T04:03
    1 L.COPY reader=PRINT/2T04:00 read=2T04:01 writer=COPY/2T02:00 written=2T02:02
    1 C.COPY reader=PRINT/2T04:00 read=2T04:02 writer=COPY/2T03:00 written=2T03:02
    2 C reader=COPY/2T03:00 read=2T03:01 writer=CARDS/2T01:00 written=2T01:02
    3 CARD.IN reader=CARDS/2T01:00 read=2T01:01 writer=outside
    """
}

// DEPTH 2 cuts nothing from the brief list of the three nights, so it has to make no difference.
fn brief_heading(lines: [Text]) -> Text {
  var state = state_after(lines.join("\n"))
  reply = send(edit state, "ANCESTRY REPORT BRIEF")
  expect send(edit state, "ANCESTRY REPORT DEPTH 2 BRIEF") == reply
  reply.lines()[0]
}

test "BRIEF doesn't say more for repeated nights, though the first had its master from outside" {
  expect brief_heading(three_nights(_ => ["CARDS", "MASTER"])) == "OK 4"
}

test "BRIEF says more for an input that only an earlier night had" {
  adjust = whole_run("ADJUST", "2T00:00", ["READ JOURNAL", "WRITE ADJ"])
  nights =
    three_nights(day => if day == 2 { ["CARDS", "ADJ", "MASTER"] } else { ["CARDS", "MASTER"] })
  expect brief_heading(adjust + nights) == "OK 4 more"
}

test "BRIEF says more for an earlier night with a missing report, until that arrives" {
  late = "READ POST 2T01:00 1 2T01:01 CARDS"
  arrived = holding_back(three_nights(_ => ["CARDS", "MASTER"]), late)
  expect brief_heading(arrived) == "OK 4 more"
  expect brief_heading(arrived + ["WAIVE POST 2T01:00"]) == "OK 4 more"
  expect brief_heading(arrived + [late]) == "OK 4"
}

test "BRIEF says more for names with a date in them" {
  expect brief_heading(three_nights(day => ["CARDS.0{day}", "MASTER"])) == "OK 4 more"
}

test "BRIEF says more for an earlier night's writer or first name, and not for its renamer" {
  nights = three_nights(_ => ["CARDS", "MASTER"])
  punch = whole_run("PUNCH", "2T00:00", ["WRITE CARDS"])
  load = whole_run("LOAD", "4T00:00", ["WRITE CARDS"])
  expect brief_heading(nights + punch + load) == "OK 4 more"

  renamed = whole_run("LOAD", "2T00:00", ["WRITE TMP", "RENAME TMP CARDS"])
  expect brief_heading(nights + renamed + load) == "OK 4 more"

  moved = whole_run("SHELVE", "2T00:00", ["RENAME CARDS TMP", "RENAME TMP CARDS"])
  expect brief_heading(nights + moved + load) == "OK 4"
}

test "BRIEF says more for an earlier night's writer that it only lists as a renamer" {
  punch =
    whole_run("PUNCH", "2T00:00", ["WRITE CARDS"]) + whole_run("LOAD", "3T05:00", ["WRITE CARDS"])
  moved = whole_run("PUNCH", "4T00:00", ["RENAME CARDS TMP", "RENAME TMP CARDS"])
  expect brief_heading(three_nights(_ => ["CARDS", "MASTER"]) + punch + moved) == "OK 4 more"
}

// What the lines of an ancestry tell the office about the sources, apart from the times.
fn sources_named(listing: Listing) -> Set<Text> {
  var named = Set<Text>()
  for line in listing.lines {
    words = line.words().list()
    named.add("file {words[1]}")
    for word in words {
      if word.strip_prefix("as=") is some(file) { named.add("file {file}") }
      if word.strip_prefix("writer=") is some(run) and run != "outside" {
        named.add("job {run.cut('/').0}")
        if words.has("incomplete") { named.add("incomplete {run}") }
      }
    }
  }

  named
}

// A run that reads a few files and then writes one, which it may rename.
data Recipe { job: JobName, reads: Reads, output: FileName, renamed_to: FileName? }

type Reads = List<FileName> where 1 <= it.size <= 2
type Recipes = List<Recipe> where 4 <= it.size <= 10

fn Recipe.plan(self) -> Plan {
  var verbs = @reads.map(it => Verb.read(it)) + [Verb.write(@output)]
  if @renamed_to is some(name) { verbs.push(:rename(@output, name)) }
  Plan { job: @job, start: 1, steps: verbs.map(it => (0, it)), last_pause: 0 }
}

test "a brief ancestry says more just when the full one names a source that it doesn't" (
  recipes: Recipes,
  lost: Losses,
  seed: u64,
) {
  // The runs are an hour apart, so that an ancestry often meets a job more than once.
  sent = model.reports_in_turn(recipes.map(it => it.plan()))
  state = model.shuffled_state(model.without(sent, lost), seed)
  for when in 1..=recipes.size {
    as_of = Stamp.just_after(model.hour(when))
    for file in FileName.all {
      full = list_ancestry(state, file.name, as_of, :full, none) catch :missing { continue }
      brief = list_ancestry(state, file.name, as_of, :brief, none)
      expect brief.has_more == not sources_named(brief).has_all(sources_named(full))
    }
  }
}
