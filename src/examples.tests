// Helpers for tests that are written in the protocol's own words, on a plain State.
import ./commands
import ./model
import ./protocol
import ./queries
import ./state { State }
import ./watch { Policy }

const now = Moment.from_seconds(1_774_915_200)  // 2026-03-31
const policy = Policy { cycle: 7 * 24h, max_quiet: 48h }

// To keep the tests short, "2T01:05" stands for 2026-03-02T01:05:00Z in requests and replies.
fn with_full_times(line: Str) -> Text {
  line.words()
    .map(word => {
      (day, clock) = word.cut('T')
      if day.to_int() is some(number) and clock is some(time) {
        "2026-03-{number.zero_pad(2)}T{time}:00Z"
      } else {
        "{word}"
      }
    })
    .join(" ")
}

fn with_short_times(reply: Str) -> Text {
  reply.replace("2026-03-0", "").replace("2026-03-", "").replace(":00Z", "")
}

// Carries out each line, and returns the last one's reply.
pub fn send(edit state: State, lines: Str) -> Text {
  var reply: Text = ""
  for line in lines.lines() {
    reply = match protocol.parse(with_full_times(line), now) {
      :report(report) => {
        state.record(report)
        "OK"
      }
      :command(command) => {
        commands.run(edit state, command, now)
        "OK"
      }
      :query(query) =>
        with_short_times(queries.answer(model.fixed(copy state), policy, query).text())
    }
  }

  reply
}

pub fn state_after(lines: Str) -> State {
  var state = State.new()
  _ = send(edit state, lines)
  state
}

// Returns the reports of a run that starts on the hour, and takes a minute for each step. An action
// is a command and its files, as in "READ CARDS".
pub fn whole_run(job: Str, day: Int, hour: Int, actions: [Text]) -> List<Text> {
  clock = "{day}T{hour.zero_pad(2)}"
  var lines: List<Text> = ["START {job} {clock}:00"]
  for i, action in actions + ["END"] {
    (command, files) = action.cut(' ')
    line = "{command} {job} {clock}:00 {i + 1} {clock}:{(i + 1).zero_pad(2)} {files else ""}"
    lines.push(line.trim_end())
  }

  lines
}
