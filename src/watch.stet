// Works out how long the jobs have really been watched. Time only counts while reports were coming
// in and none is known to be missing, because a missing one could be the read that makes any job
// needed. The server's own clock plays no part, so old logs can be loaded.
import ./runs { Run }

pub data Policy {
  cycle: Duration,      // How long a job has to be watched before it can be called unused.
  max_quiet: Duration,  // The longest time between two runs' starts that passes for a holiday.
}

// A time of unbroken watching, from one run's start to another's.
data Stretch { from: Moment, through: Moment }

pub type Watch {
  max_quiet: Duration,
  stretches: List<Stretch> = [],
  is_broken: Bool = true,
  blind_until: Moment? = Moment.epoch(),  // None after a run that may be going on still.
  runs: ProofOnly<List<(Moment, Run)>> = proof_only([]),  // Each run so far, after its start.
}
  claim if is_in_order(@runs) {
    every it in @stretches {
      is_unbroken(it, @runs, @max_quiet) and any (started, _) in @runs { it.through <= started }
    }
  }
  claim if @blind_until is some(moment) { gaps_end_by(@runs, moment) } else { @is_broken }
  claim @is_broken or (@stretches.last() is some(last) and gaps_end_by(@runs, last.from))

spec fn is_in_order(runs: [(Moment, Run)]) -> Bool {
  every j in 0..runs.size {
    every i in 0..j { runs[i].0 <= runs[j].0 }
  }
}

spec fn gaps_end_by(runs: [(Moment, Run)], moment: Moment) -> Bool {
  every (_, run) in runs {
    if run.has_gap() { run.has_ended and run.last_seen <= moment }
  }
}

// Whether no run with missing reports can have been going on during the stretch, and at each moment
// in it another run was soon to start.
spec fn is_unbroken(stretch: Stretch, runs: [(Moment, Run)], max_quiet: Duration) -> Bool {
  (every (started, run) in runs {
    if run.has_gap() {
      stretch.through <= started or (run.has_ended and run.last_seen <= stretch.from)
    }
  })
    and every moment: Moment {
      if stretch.from <= moment < stretch.through {
        any (started, _) in runs { moment < started and started - moment <= max_quiet }
      }
    }
}

pub fn Watch.new(max_quiet: Duration) -> Watch { Watch { max_quiet } }

// Call this for each run, in the order that they started.
pub fn Watch.add(edit self, started: Moment, run: Run) {
  claim @runs == old @runs + [(started, run)] and @max_quiet == old @max_quiet

  @runs = proof_only(@runs + [(started, run)])
  blind_until = @blind_until else return
  if run.has_gap() {
    @blind_until = if run.has_ended { max(blind_until, run.last_seen) } else { none }
    @is_broken = true
  } else if started >= blind_until {
    if not @is_broken
        and edit @stretches.last() is some(last)
        and started - last.through <= @max_quiet {
      last.through = started
    } else {
      @stretches.push(Stretch { from: started, through: started })
    }

    @is_broken = false
  }
}

// Returns the longest unbroken watch since `moment`. Shorter ones don't add up, since they might
// all have missed the month's end.
pub fn Watch.longest_since(self, moment: Moment) -> Duration {
  claim result == 0s or any it in @stretches {
    result <= it.through - it.from and result <= it.through - moment
  }

  claim if is_in_order(@runs) and result > 0s {
    any it in @stretches {
      is_unbroken(it, @runs, @max_quiet) and result <= it.through - max(it.from, moment)
    }
  }

  var longest = 0s
  for stretch in @stretches {
    longest = max(longest, stretch.through - max(stretch.from, moment))
  }

  longest
}
