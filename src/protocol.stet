// Parses a line into a request. README.md lists the commands.
import time
import ./rejection { Rejection }
import ./reports { Action, File, Job, Report, RunId, Step }

// How far a reporter's clock may be ahead of the server's.
const max_clock_lead = 5m

// A report can't be taken back, so one from the future is rejected. It would pass for time in which
// jobs had been watched.
pub fn parse_report(line: [u8], now: Moment) -> Report {
  report = match words_of(line)[..] {
    ["START", job, started] => {
      run = parse_run(job, started)
      Report { run, step: 0, at: run.started, action: :start }
    }
    ["READ", job, started, step, at, file] =>
      later_report(parse_run(job, started), step, at, :read(parse_file(file)))
    ["WRITE", job, started, step, at, file] =>
      later_report(parse_run(job, started), step, at, :write(parse_file(file)))
    ["RENAME", job, started, step, at, from, to] => {
      if from == to { fail Rejection.bad }
      later_report(parse_run(job, started), step, at, :rename(parse_file(from), parse_file(to)))
    }
    ["END", job, started, step, at] => later_report(parse_run(job, started), step, at, :end)
    [word, ..] if is_report_word(word) => fail Rejection.args
    else => fail Rejection.unknown
  }

  if report.at > now + max_clock_lead { fail Rejection.future }
  report
}

fn is_report_word(word: Str) -> Bool { word is "START" | "READ" | "WRITE" | "RENAME" | "END" }

// Builds any report but a start.
fn later_report(run: RunId, step_word: Str, time_word: Str, action: Action) -> Report {
  step = Step.of(parse_number(step_word)) else fail Rejection.bad
  at = parse_time(time_word)
  if step == 0 or at < run.started { fail Rejection.bad }
  Report { run, step, at, action }
}

fn words_of(line: [u8]) -> List<Str> { (line.utf8() else fail Rejection.unknown).words().list() }

fn parse_run(job: Str, started: Str) -> RunId {
  RunId { started: parse_time(started), job: Job.of(job) else fail Rejection.bad }
}

fn parse_file(word: Str) -> File { File.of(word) else fail Rejection.bad }
fn parse_number(word: Str) -> Int { word.parse_digits(10) else fail Rejection.bad }

fn parse_time(word: Str) -> Moment {
  moment = time.parse(word) else fail Rejection.bad
  if moment < Moment.epoch() { fail Rejection.bad }
  moment
}
