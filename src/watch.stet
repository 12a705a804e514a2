// Works out how long the jobs have really been watched. Time only counts while reports were coming
// in and none is known to be missing, because a missing one could be the read that makes any job
// needed. The server's own clock plays no part, so old logs can be loaded.
import ./state { State }

pub data Policy {
  cycle: Duration,      // How long a job has to be watched before it can be called unused.
  max_quiet: Duration,  // The longest time between two runs' starts that passes for a holiday.
}

// A time of unbroken watching, from one run's start to another's.
data Stretch { from: Moment, through: Moment }

pub type Watch { stretches: List<Stretch> }

pub fn Watch.of(state: State, max_quiet: Duration) -> Watch {
  var stretches = List<Stretch>(), is_broken = true, blind_until = Moment.epoch()
  for row in state.runs.all() {
    started = row.key().started
    run = row.value()
    if run.has_gap() {
      // Without its end, there's no telling how long it went on.
      if not run.has_ended { break }
      blind_until = max(blind_until, run.last_seen)
      is_broken = true
    } else if started >= blind_until {
      if not is_broken
          and edit stretches.last() is some(last)
          and started - last.through <= max_quiet {
        last.through = started
      } else {
        stretches.push(Stretch { from: started, through: started })
      }

      is_broken = false
    }
  }

  Watch { stretches }
}

// Returns the longest unbroken watch since `moment`. Shorter ones don't add up, since they might
// all have missed the month's end.
pub fn Watch.longest_since(self, moment: Moment) -> Duration {
  claim result == 0s or any it in @stretches {
    result <= it.through - it.from and result <= it.through - moment
  }

  var longest = 0s
  for stretch in @stretches {
    longest = max(longest, stretch.through - max(stretch.from, moment))
  }

  longest
}
