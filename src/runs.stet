// What's known about one run. Its steps are numbered, so a missing report can be noticed.
import server/store
import ./reports { Report, Step }

pub type Run {
  pub readonly report_count: Int = 0,
  pub readonly last_step: Step = 0,
  pub readonly has_ended: Bool = false,  // Whether the last step is an END.

  // The time of its latest report. It was running at least until then.
  pub readonly last_seen: Moment = Moment.epoch(),

  // The office has accepted that its missing reports will never come.
  pub readonly is_waived: Bool = false,
}

pub Run is store.Row

pub fn Run.new() -> Run { Run {} }

// Whether this is `earlier` with one more report.
pub spec fn Run.follows(self, earlier: Run, report: Report) -> Bool {
  @report_count == earlier.report_count + 1
    and @last_step == max(earlier.last_step, report.step)
    and @has_ended
      == if report.step == @last_step { report.action is :end } else { earlier.has_ended }
    and @last_seen == max(earlier.last_seen, report.at)
    and @is_waived == earlier.is_waived
}

// Call this once for each step, in any order.
pub fn Run.add(edit self, report: Report) {
  @report_count += 1
  @last_seen = max(@last_seen, report.at)
  if report.step >= @last_step {
    @last_step = report.step
    @has_ended = report.action is :end
  }
}

pub fn Run.waive(edit self) { @is_waived = true }

// Counts the steps that are missing before the last one that has arrived.
pub fn Run.skipped_steps(self) -> Int { @last_step + 1 - @report_count }

pub fn Run.is_complete(self) -> Bool { @has_ended and @skipped_steps() == 0 }

// Whether some of its reports are still expected.
pub fn Run.has_gap(self) -> Bool { not @is_complete() and not @is_waived }
