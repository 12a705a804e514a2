// ANCESTRY with BRIEF: which runs it follows back, and when it says that there's more.
import ./ancestry { Detail }
import ./examples { holding_back, send, state_after, timed_run, whole_run }
import ./model { FileName, JobName, Losses, Plan, Verb }
import ./queries
import ./rejection { Rejection }
import ./reports { Stamp }
import ./wording { Listing }

// Three nights on which POST reads its inputs and writes MASTER, and PRINT makes REPORT from that.
fn three_nights(inputs_on: fn(Int) -> List<Text>, has_day_files: Bool = false) -> List<Text> {
  var lines = List<Text>()
  for day in 2..=4 {
    var post = List<(Duration, Text)>()
    for i, file in inputs_on(day) { post.push((1m * (i + 1), "READ {file}")) }
    post.push((28m, "WRITE MASTER"))
    if has_day_files { post.push((29m, "WRITE DAY.0{day}")) }
    post.push((30m, "END"))

    print: List<(Duration, Text)> = [(2m, "READ MASTER"), (8m, "WRITE REPORT"), (10m, "END")]
    lines += timed_run("POST", "{day}T01:00", post) + timed_run("PRINT", "{day}T02:00", print)
  }

  lines
}

// POST makes MASTER on the first night, and updates it on the others.
fn usual_nights(has_day_files: Bool = false) -> List<Text> {
  three_nights(day => if day == 2 { ["CARDS"] } else { ["CARDS", "MASTER"] }, has_day_files)
}

const brief_report = """
  OK 4
  0 REPORT writer=PRINT/4T02:00 written=4T02:08
  1 MASTER reader=PRINT/4T02:00 read=4T02:02 writer=POST/4T01:00 written=4T01:28
  2 CARDS reader=POST/4T01:00 read=4T01:01 writer=outside
  2 MASTER reader=POST/4T01:00 read=4T01:02 writer=POST/3T01:00 written=3T01:28
  """

test "BRIEF lists an earlier night's write but not its reads, in either order of arrival" {
  var state = state_after(each(usual_nights(), usual_nights().reversed()).join("\n"))
  expect send(edit state, "ANCESTRY REPORT BRIEF") == brief_report
  expect send(edit state, "ANCESTRY REPORT") == """
    {brief_report.replace("OK 4", "OK 7")}
    3 CARDS reader=POST/3T01:00 read=3T01:01 writer=outside
    3 MASTER reader=POST/3T01:00 read=3T01:02 writer=POST/2T01:00 written=2T01:28
    4 CARDS reader=POST/2T01:00 read=2T01:01 writer=outside
    """
}

test "BRIEF starts from the version that AT names" {
  var state = state_after(usual_nights().join("\n"))
  expect send(edit state, "ANCESTRY REPORT AT 3T12:00 BRIEF")
    == brief_report.replace("3T", "2T").replace("4T", "3T")

  first_night = send(edit state, "ANCESTRY REPORT AT 2T12:00")
  expect first_night.starts_with("OK 3\n")
  expect send(edit state, "ANCESTRY REPORT AT 2T12:00 BRIEF") == first_night
}

test "DEPTH only brings more if it cuts the brief list" {
  var state = state_after(usual_nights().join("\n"))
  expect send(edit state, "ANCESTRY REPORT DEPTH 1 BRIEF")
    == "OK 2 more\n{brief_report.lines()[1..3].join("\n")}"
  expect send(edit state, "ANCESTRY REPORT DEPTH 2 BRIEF") == brief_report
  expect send(edit state, "ANCESTRY REPORT DEPTH 2").starts_with("OK 4 more\n")
}

test "BRIEF follows one run of each of two jobs that update a file in turn" {
  var state = state_after(usual_nights().join("\n"))
  for day in 2..=4 {
    fees = """
      START FEES {day}T01:40
      READ FEES {day}T01:40 1 {day}T01:41 MASTER
      WRITE FEES {day}T01:40 2 {day}T01:48 MASTER
      END FEES {day}T01:40 3 {day}T01:50
      """
    _ = send(edit state, fees)
  }

  expect send(edit state, "ANCESTRY REPORT").starts_with("OK 10\n")
  expect send(edit state, "ANCESTRY REPORT BRIEF") == """
    OK 5
    0 REPORT writer=PRINT/4T02:00 written=4T02:08
    1 MASTER reader=PRINT/4T02:00 read=4T02:02 writer=FEES/4T01:40 written=4T01:48
    2 MASTER reader=FEES/4T01:40 read=4T01:41 writer=POST/4T01:00 written=4T01:28
    3 CARDS reader=POST/4T01:00 read=4T01:01 writer=outside
    3 MASTER reader=POST/4T01:00 read=4T01:02 writer=FEES/3T01:40 written=3T01:48
    """
}

test "of two runs at one depth, BRIEF follows the one that started last" {
  var state = state_after("""
    {usual_nights(has_day_files: true).join("\n")}
    START TOTAL 4T03:00
    READ TOTAL 4T03:00 1 4T03:01 DAY.03
    READ TOTAL 4T03:00 2 4T03:02 DAY.04
    WRITE TOTAL 4T03:00 3 4T03:08 SUM
    END TOTAL 4T03:00 4 4T03:10
    """)
  expect send(edit state, "ANCESTRY SUM BRIEF") == """
    OK 5
    0 SUM writer=TOTAL/4T03:00 written=4T03:08
    1 DAY.03 reader=TOTAL/4T03:00 read=4T03:01 writer=POST/3T01:00 written=3T01:29
    1 DAY.04 reader=TOTAL/4T03:00 read=4T03:02 writer=POST/4T01:00 written=4T01:29
    2 CARDS reader=POST/4T01:00 read=4T01:01 writer=outside
    2 MASTER reader=POST/4T01:00 read=4T01:02 writer=POST/3T01:00 written=3T01:28
    """
}

test "BRIEF follows a nearer run over a later one, and from each of its writes that's met" {
  var state = state_after("""
    READ POST 2T01:00 1 2T01:01 CARDS
    WRITE POST 2T01:00 2 2T01:02 A
    READ POST 2T01:00 3 2T01:03 RATES
    WRITE POST 2T01:00 4 2T01:04 B
    READ POST 3T01:00 1 3T01:01 TAPE
    WRITE POST 3T01:00 2 3T01:02 C
    READ SORT 3T02:00 1 3T02:01 C
    READ SORT 3T02:00 2 3T02:02 B
    WRITE SORT 3T02:00 3 3T02:03 D
    READ PRINT 3T03:00 1 3T03:01 D
    READ PRINT 3T03:00 2 3T03:02 A
    WRITE PRINT 3T03:00 3 3T03:03 REPORT
    """)
  expect send(edit state, "ANCESTRY REPORT BRIEF") == """
    OK 7 more
    0 REPORT writer=PRINT/3T03:00 written=3T03:03 incomplete
    1 D reader=PRINT/3T03:00 read=3T03:01 writer=SORT/3T02:00 written=3T02:03 incomplete
    1 A reader=PRINT/3T03:00 read=3T03:02 writer=POST/2T01:00 written=2T01:02 incomplete
    2 C reader=SORT/3T02:00 read=3T02:01 writer=POST/3T01:00 written=3T01:02 incomplete
    2 B reader=SORT/3T02:00 read=3T02:02 writer=POST/2T01:00 written=2T01:04 incomplete
    2 CARDS reader=POST/2T01:00 read=2T01:01 writer=outside
    3 RATES reader=POST/2T01:00 read=2T01:03 writer=outside
    """
}

test "BRIEF marks a writer as incomplete until its END arrives" {
  last_end = "END POST 4T01:00 4 4T01:30"
  var state = state_after(holding_back(usual_nights(), last_end).join("\n"))
  expect send(edit state, "ANCESTRY REPORT BRIEF")
    == brief_report.replace("written=4T01:28", "written=4T01:28 incomplete")
  expect send(edit state, "{last_end}\nANCESTRY REPORT BRIEF") == brief_report
}

test "a file may be named BRIEF, and is missing until it's written" {
  var state = state_after(usual_nights().join("\n"))
  for rest in ["NOTHING BRIEF", "BRIEF", "BRIEF BRIEF"] {
    expect send(edit state, "ANCESTRY {rest}") fails Rejection.missing
  }

  state = state_after(usual_nights().join("\n").replace("REPORT", "BRIEF"))
  expect send(edit state, "ANCESTRY BRIEF").starts_with("OK 7\n")
  expect send(edit state, "ANCESTRY BRIEF BRIEF") == brief_report.replace("REPORT", "BRIEF")
}

// ## What a brief ancestry leaves out

test "BRIEF says more if a job's other run that night had other sources" {
  night = whole_run("LOANS", "2T01:00", ["READ LOAN.IN", "WRITE L"])
    + whole_run("CARDS", "2T01:00", ["READ CARD.IN", "WRITE C"])
    + whole_run("COPY", "2T02:00", ["READ L", "WRITE L.COPY"])
    + whole_run("COPY", "2T03:00", ["READ C", "WRITE C.COPY"])
    + whole_run("PRINT", "2T04:00", ["READ L.COPY", "READ C.COPY", "WRITE REPORT"])
  var state = state_after(each(copy night, night.reversed()).join("\n"))
  expect send(edit state, "ANCESTRY REPORT").starts_with("OK 7\n")
  expect send(edit state, "ANCESTRY REPORT BRIEF") == """
    OK 5 more
    0 REPORT writer=PRINT/2T04:00 written=2T04:03
    1 L.COPY reader=PRINT/2T04:00 read=2T04:01 writer=COPY/2T02:00 written=2T02:02
    1 C.COPY reader=PRINT/2T04:00 read=2T04:02 writer=COPY/2T03:00 written=2T03:02
    2 C reader=COPY/2T03:00 read=2T03:01 writer=CARDS/2T01:00 written=2T01:02
    3 CARD.IN reader=CARDS/2T01:00 read=2T01:01 writer=outside
    """
}

// DEPTH 2 cuts nothing from the brief list of the three nights, so it has to make no difference.
fn brief_heading(lines: [Text]) -> Text {
  var state = state_after(lines.join("\n"))
  reply = send(edit state, "ANCESTRY REPORT BRIEF")
  expect send(edit state, "ANCESTRY REPORT DEPTH 2 BRIEF") == reply
  reply.lines()[0]
}

test "BRIEF doesn't say more for repeated nights, though the first had its master from outside" {
  expect brief_heading(three_nights(_ => ["CARDS", "MASTER"])) == "OK 4"
}

test "BRIEF says more for an input that only an earlier night had" {
  adjust = whole_run("ADJUST", "2T00:00", ["READ JOURNAL", "WRITE ADJ"])
  nights =
    three_nights(day => if day == 2 { ["CARDS", "ADJ", "MASTER"] } else { ["CARDS", "MASTER"] })
  expect brief_heading(adjust + nights) == "OK 4 more"
}

test "BRIEF says more for an earlier night with a missing report, until that arrives" {
  late = "READ POST 2T01:00 1 2T01:01 CARDS"
  arrived = holding_back(three_nights(_ => ["CARDS", "MASTER"]), late)
  expect brief_heading(arrived) == "OK 4 more"
  expect brief_heading(arrived + ["WAIVE POST 2T01:00"]) == "OK 4 more"
  expect brief_heading(arrived + [late]) == "OK 4"
}

test "BRIEF says more for names with a date in them" {
  expect brief_heading(three_nights(day => ["CARDS.0{day}", "MASTER"])) == "OK 4 more"
}

test "BRIEF says more for an earlier night's writer or first name, and not for its renamer" {
  nights = three_nights(_ => ["CARDS", "MASTER"])
  punch = whole_run("PUNCH", "2T00:00", ["WRITE CARDS"])
  load = whole_run("LOAD", "4T00:00", ["WRITE CARDS"])
  expect brief_heading(nights + punch + load) == "OK 4 more"

  renamed = whole_run("LOAD", "2T00:00", ["WRITE TMP", "RENAME TMP CARDS"])
  expect brief_heading(nights + renamed + load) == "OK 4 more"

  moved = whole_run("SHELVE", "2T00:00", ["RENAME CARDS TMP", "RENAME TMP CARDS"])
  expect brief_heading(nights + moved + load) == "OK 4"
}

test "BRIEF says more for an earlier night's writer that it only lists as a renamer" {
  punch =
    whole_run("PUNCH", "2T00:00", ["WRITE CARDS"]) + whole_run("LOAD", "3T05:00", ["WRITE CARDS"])
  moved = whole_run("PUNCH", "4T00:00", ["RENAME CARDS TMP", "RENAME TMP CARDS"])
  expect brief_heading(three_nights(_ => ["CARDS", "MASTER"]) + punch + moved) == "OK 4 more"
}

// What the lines of an ancestry tell the office about the sources, apart from the times.
fn sources_named(listing: Listing) -> Set<Text> {
  var named = Set<Text>()
  for line in listing.lines {
    words = line.words().list()
    named.add("file {words[1]}")
    for word in words {
      if word.strip_prefix("as=") is some(file) { named.add("file {file}") }
      if word.strip_prefix("writer=") is some(run) and run != "outside" {
        named.add("job {run.cut('/').0}")
        if words.has("incomplete") { named.add("incomplete {run}") }
      }
    }
  }

  named
}

// A run that reads a few files and then writes one, which it may rename.
data Recipe { job: JobName, reads: Reads, output: FileName, renamed_to: FileName? }

type Reads = List<FileName> where 1 <= it.size <= 2
type Recipes = List<Recipe> where 4 <= it.size <= 10

fn Recipe.plan(self) -> Plan {
  var verbs = @reads.map(it => Verb.read(it)) + [Verb.write(@output)]
  if @renamed_to is some(name) { verbs.push(:rename(@output, name)) }
  Plan { job: @job, start: 1, steps: verbs.map(it => (0, it)), last_pause: 0 }
}

fn ancestry_at(source: model.Fixed, file: FileName, as_of: Stamp, detail: Detail) -> Listing {
  queries.answer(source, examples.policy, :ancestry(file.name, as_of, detail, none))
}

test "a brief ancestry says more just when the full one names a source that it doesn't" (
  recipes: Recipes,
  lost: Losses,
  seed: u64,
) {
  // The runs are an hour apart, so that an ancestry often meets a job more than once.
  sent = model.reports_in_turn(recipes.map(it => it.plan()))
  source = model.fixed(model.shuffled_state(model.without(sent, lost), seed))
  for when in 1..=recipes.size {
    as_of = Stamp.just_after(model.hour(when))
    for file in FileName.all {
      full = ancestry_at(source, file, as_of, :full) catch :missing { continue }
      brief = ancestry_at(source, file, as_of, :brief)
      expect brief.has_more == not sources_named(brief).has_all(sources_named(full))
    }
  }
}
