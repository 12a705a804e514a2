// Helpers for tests that are written in the protocol's own words, on a plain State.
import time
import ./commands
import ./model
import ./protocol
import ./queries
import ./state { State }
import ./watch { Policy }
import ./wording { time_text }

const now = Moment.from_seconds(1_774_915_200)  // 2026-03-31
pub const policy = Policy { cycle: 7 * 24h, max_quiet: 48h }

// To keep the tests short, "2T01:05" stands for 2026-03-02T01:05:00Z in requests and replies.
fn with_full_times(line: Str) -> Text {
  line.words()
    .map(word => {
      (day, clock) = word.cut('T')
      if day.to_int() is some(number) and clock is some(minute) {
        "2026-03-{number.zero_pad(2)}T{minute}:00Z"
      } else {
        "{word}"
      }
    })
    .join(" ")
}

fn with_short_times(reply: Str) -> Text {
  reply.replace("2026-03-0", "").replace("2026-03-", "").replace(":00Z", "")
}

// Carries out each line, and returns the last one's reply.
pub fn send(edit state: State, lines: Str) -> Text {
  var reply: Text = ""
  for line in lines.lines() {
    reply = match protocol.parse(with_full_times(line), now) {
      :report(report) => {
        state.record(report)
        "OK"
      }
      :command(command) => {
        commands.run(edit state, command, now)
        "OK"
      }
      :query(query) =>
        with_short_times(queries.answer(model.fixed(copy state), policy, query).text())
    }
  }

  reply
}

pub fn state_after(lines: Str) -> State {
  var state = State.new()
  _ = send(edit state, lines)
  state
}

// ## Whole runs

// Returns the reports of a run whose steps are evenly spaced, from its START to its END. An action
// is a command and its files, as in "READ CARDS".
pub fn whole_run(job: Str, started: Str, actions: [Text], pace: Duration = 1m) -> List<Text> {
  steps = actions + ["END"]
  timed_run(job, started, List.filled_by(steps.size, i => (pace * (i + 1), steps[i])))
}

// Returns the reports of a run's START and of these steps, each this long after the start.
pub fn timed_run(job: Str, started: Str, steps: [(Duration, Text)]) -> List<Text> {
  start = time.parse(with_full_times(started)) else panic("it's a time")
  run = "{job} {time_text(start)}"
  var lines: List<Text> = ["START {run}"]
  for i, (delay, action) in steps {
    (command, files) = action.cut(' ')
    lines.push("{command} {run} {i + 1} {time_text(start + delay)} {files else ""}".trim_end())
  }

  lines
}

// Returns the reports apart from one, which has to be among them.
pub fn holding_back(lines: [Text], report: Str) -> List<Text> {
  held = with_full_times(report)
  expect lines.has(held)
  lines.filter(it => it != held)
}
