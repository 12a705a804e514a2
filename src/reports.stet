// What a job reports, and the names and times in a report. Each range is part of a type, so it's
// checked once, where a request or the disk is read.

// These limits are generous for a mainframe, whose longest path has 1,023 bytes.
pub type Job = Text where 1 <= it.size <= 64 and it.bytes.all(c => is_job_byte(c))
pub type File = Text where is_file_name(it)

// A file's name, or the start of one followed by a star, which suits names with a date in them.
pub type Pattern = Text where is_file_name(it.trim_suffix("*"))

pub const max_step = 1_000_000_000

// A run numbers its reports. Its start is step 0, and its end has the last number.
pub type Step = Int where 0 <= it <= max_step

fn is_job_byte(c: u8) -> Bool {
  c is 'A'..='Z' | 'a'..='z' | '0'..='9' | '@' | '#' | '$' | '.' | '_' | '-'
}

fn is_file_name(text: Str) -> Bool {
  1 <= text.size <= 1_023 and text.bytes.all(c => c is '!'..='~' and c != '*')
}

// One run of a job. Runs sort by when they started.
pub data RunId { started: Moment, job: Job }
pub RunId is Ordered

pub type Action = start | read(file: File) | write(file: File) | rename(from: File, to: File) | end

pub data Report { run: RunId, step: Step, at: Moment, action: Action }
  where not (action is :rename(from, to) and from == to)

// A report's place in the history, which never depends on when it arrived. Of two reports with the
// same time, the one whose run started first comes first, so a job that starts at the moment when
// another ends sees what that one wrote. Within a run, the step decides.
pub data Stamp { at: Moment, run: RunId, step: Step }
pub Stamp is Ordered

pub fn Report.stamp(self) -> Stamp { Stamp { at: @at, run: @run, step: @step } }

// Returns a stamp that follows every report up to `moment`, and precedes every later use of a file.
pub fn Stamp.just_after(moment: Moment) -> Stamp {
  Stamp { at: moment + 1us, run: RunId { started: Moment.epoch(), job: "#" }, step: 0 }
}
