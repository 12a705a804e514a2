// What's known about one run. Its steps are numbered, so a missing report can be noticed.
import server/store
import ./reports { max_step, Report, Step }

pub type Run {
  pub readonly report_count: Int = 0,
  pub readonly last_step: Step = 0,
  pub readonly has_ended: Bool = false,  // Whether the last step is an END.

  // The time of its latest report. It was running at least until then.
  pub readonly last_seen: Moment = Moment.epoch(),

  // The saved form of `waiver()`, which is the one to use. The last two only count if `is_waived`.
  // An older build didn't save those two, and its waivers covered every step, hence their defaults.
  is_waived: Bool = false,
  pub readonly waived_through: Step = max_step,
  pub readonly reports_above_waiver: Int = 0,
}

pub Run is store.Row

// The office has accepted that a run's END, and its steps up to `through`, may never come. The
// steps above that are still expected, so those that have arrived are counted.
pub data Waiver { through: Step, reports_above: Int }

pub fn Run.new() -> Run { Run {} }

// Returns none if the run has never been waived.
pub fn Run.waiver(self) -> Waiver? {
  claim (result is not none) == @is_waived

  if not @is_waived { return none }
  Waiver { through: @waived_through, reports_above: @reports_above_waiver }
}

// Whether this is `earlier` with one more report.
pub spec fn Run.follows(self, earlier: Run, report: Report) -> Bool {
  @report_count == earlier.report_count + 1
    and @last_step == max(earlier.last_step, report.step)
    and @has_ended
      == if report.step == @last_step { report.action is :end } else { earlier.has_ended }
    and @last_seen == max(earlier.last_seen, report.at)
    and @is_waived == earlier.is_waived
    and @waived_through == earlier.waived_through
    and @reports_above_waiver
      == earlier.reports_above_waiver + if report.step > @waived_through { 1 } else { 0 }
}

// Call this once for each step, in any order.
pub fn Run.add(edit self, report: Report) {
  @report_count += 1
  @last_seen = max(@last_seen, report.at)
  if report.step > @waived_through { @reports_above_waiver += 1 }
  if report.step >= @last_step {
    @last_step = report.step
    @has_ended = report.action is :end
  }
}

// Waives the steps up to the highest that has arrived, in place of any earlier waiver.
pub fn Run.waive(edit self) {
  @is_waived = true
  @waived_through = @last_step
  @reports_above_waiver = 0
}

// Counts the steps that are missing before the last one that has arrived.
pub fn Run.skipped_steps(self) -> Int { @last_step + 1 - @report_count }

pub fn Run.is_complete(self) -> Bool { @has_ended and @skipped_steps() == 0 }

// Whether some of its reports are still expected.
pub fn Run.has_gap(self) -> Bool {
  waiver = @waiver() else return not @is_complete()

  // Each step is counted once, so if there are fewer reports than steps, one has been skipped.
  steps_above = @last_step - waiver.through
  waiver.reports_above < steps_above
}
