// Parses a line into a request. README.md lists the commands.
import time
import ./ancestry { Detail }
import ./rejection { Rejection }
import ./reports { Action, File, Job, Pattern, Report, RunId, Stamp, Step }
import ./state { WaitList }

// How far a reporter's clock may be ahead of the server's.
const max_clock_lead = 5m

const max_window_minutes = 1_440

pub type Request = report(Report) | query(Query) | command(Command)

pub type Query =
  | versions(file: File, as_of: Stamp)
  | ancestry(file: File, as_of: Stamp, detail: Detail, max_depth: Int?)
  | run(run: RunId, first_step: Step)
  | gaps
  | finals
  | waits(Job)
  | lucky(since: Moment, window: Duration?)
  | jobs
  | unused

pub type Command =
  | declare_final(Pattern)
  | withdraw_final(Pattern)
  | waive(RunId)
  | declare_waits(job: Job, from: Moment, list: WaitList)

pub fn parse(line: [u8], now: Moment) -> Request {
  // A byte that isn't UTF-8 becomes a character that no command or argument may have.
  text = line.utf8_lossy()
  words = text.words().list()
  match words.first() else fail Rejection.unknown {
    "START" | "READ" | "WRITE" | "RENAME" | "END" => :report(parse_report(words, now))
    "VERSIONS" | "ANCESTRY" | "RUN" | "GAPS" | "FINALS" | "WAITS" | "LUCKY" | "JOBS" | "UNUSED" =>
      :query(parse_query(words, now))
    "FINAL" | "UNFINAL" | "WAIVE" | "WAIT" => :command(parse_command(words, now))
    else => fail Rejection.unknown
  }
}

// ## Reports

// A report can't be taken back, so one from the future is rejected. It would pass for time in which
// jobs had been watched.
fn parse_report(words: [Str], now: Moment) -> Report {
  report = match words {
    ["START", job, started] => {
      run = parse_run(job, started)
      Report { run, step: 0, at: run.started, action: :start }
    }
    ["READ", job, started, step, at, file] =>
      later_report(parse_run(job, started), step, at, :read(parse_file(file)))
    ["WRITE", job, started, step, at, file] =>
      later_report(parse_run(job, started), step, at, :write(parse_file(file)))
    ["RENAME", job, started, step, at, from, to] => {
      if from == to { fail Rejection.bad }
      later_report(parse_run(job, started), step, at, :rename(parse_file(from), parse_file(to)))
    }
    ["END", job, started, step, at] => later_report(parse_run(job, started), step, at, :end)
    else => fail Rejection.args
  }

  reject_future(report.at, now)
  report
}

// Builds any report but a start.
fn later_report(run: RunId, step_word: Str, time_word: Str, action: Action) -> Report {
  step = parse_step(step_word)
  at = parse_time(time_word)
  if step == 0 or at < run.started { fail Rejection.bad }
  Report { run, step, at, action }
}

// ## The office's requests

fn parse_query(words: [Str], now: Moment) -> Query {
  match words {
    ["VERSIONS", file, ..] => :versions(parse_file(file), parse_as_of(words[2..], now))
    ["ANCESTRY", file, ..] => parse_ancestry(parse_file(file), words[2..], now)
    ["RUN", job, started] => :run(parse_run(job, started), 0)
    ["RUN", job, started, step] => :run(parse_run(job, started), parse_step(step))
    ["GAPS"] => :gaps
    ["FINALS"] => :finals
    ["WAITS", job] => :waits(parse_job(job))
    ["JOBS"] => :jobs
    ["UNUSED"] => :unused
    ["LUCKY"] => :lucky(Moment.epoch(), none)
    ["LUCKY", "SINCE", moment] => :lucky(parse_time(moment), none)
    ["LUCKY", "WITHIN", minutes] => :lucky(Moment.epoch(), parse_window(minutes))
    ["LUCKY", "SINCE", moment, "WITHIN", minutes] =>
      :lucky(parse_time(moment), parse_window(minutes))
    else => fail Rejection.args
  }
}

fn parse_ancestry(file: File, options: [Str], now: Moment) -> Query {
  // The other options come in pairs, so the last word of `DEPTH BRIEF` is a bad depth.
  is_brief = options.size % 2 == 1 and options is [.., "BRIEF"]
  detail: Detail = if is_brief { :brief } else { :full }
  pairs = if is_brief { options[..options.size - 1] } else { options }
  match pairs {
    [.., "DEPTH", depth] =>
      :ancestry(file, parse_as_of(pairs[..pairs.size - 2], now), detail, parse_number(depth))
    else => :ancestry(file, parse_as_of(pairs, now), detail, none)
  }
}

// Without a time, a query covers every report that could have been accepted.
fn parse_as_of(words: [Str], now: Moment) -> Stamp {
  match words {
    [] => Stamp.just_after(now + max_clock_lead)
    ["AT", moment] => Stamp.just_after(parse_time(moment))
    else => fail Rejection.args
  }
}

fn parse_command(words: [Str], now: Moment) -> Command {
  match words {
    ["FINAL", pattern] => :declare_final(parse_pattern(pattern))
    ["UNFINAL", pattern] => :withdraw_final(parse_pattern(pattern))
    ["WAIVE", job, started] => :waive(parse_run(job, started))
    ["WAIT", job, from, ..] => parse_wait(parse_job(job), parse_time(from), words[3..], now)
    else => fail Rejection.args
  }
}

fn parse_wait(job: Job, from: Moment, names: [Str], now: Moment) -> Command {
  jobs = names.map(it => parse_job(it)).sorted()
  if jobs.has(job) or Set.of(jobs).size < jobs.size { fail Rejection.bad }
  reject_future(from, now)
  :declare_waits(job, from, WaitList { jobs })
}

// ## Arguments

fn parse_run(job: Str, started: Str) -> RunId {
  RunId { started: parse_time(started), job: parse_job(job) }
}

fn parse_job(word: Str) -> Job { Job.of(word) else fail Rejection.bad }
fn parse_file(word: Str) -> File { File.of(word) else fail Rejection.bad }
fn parse_pattern(word: Str) -> Pattern { Pattern.of(word) else fail Rejection.bad }
fn parse_step(word: Str) -> Step { Step.of(parse_number(word)) else fail Rejection.bad }
fn parse_number(word: Str) -> Int { word.parse_digits(10) else fail Rejection.bad }

fn parse_window(word: Str) -> Duration {
  minutes = parse_number(word)
  if minutes > max_window_minutes { fail Rejection.bad }
  1m * minutes
}

fn parse_time(word: Str) -> Moment {
  moment = time.parse(word) else fail Rejection.bad
  if moment < Moment.epoch() { fail Rejection.bad }
  moment
}

fn reject_future(moment: Moment, now: Moment) {
  if moment > now + max_clock_lead { fail Rejection.future }
}
