// Works through an observing list in order.
import ./exposure { is_within }
import ./night { Night }
import ./site { Site }
import ./sky { Instant }
import ./tracking { Tracker, should_track }
import ./visit { State, Target, Visit, observe }

pub type Schedule {
  pub readonly start: State,
  pub readonly visits: List<Visit>,
  pub readonly end: State,
}
  // Each visit begins at the very time and winding at which the one before it ended.
  claim every i, visit in @visits {
    identical(visit.from, if i == 0 { @start } else { @visits[i - 1].end() })
  }
  claim identical(@end, if @visits.last() is some(last) { last.end() } else { @start })
  // Exposures, turns and waits add up to the elapsed time.
  claim @end.at - @start.at
    == @visits.sum(visit => visit.exposure.seconds())
      + @visits.sum(visit => visit.turn_seconds)
      + @visits.sum(visit => visit.wait_seconds)

// In seconds.
pub data Totals { exposing: Int, turning: Int, waiting: Int, elapsed: Int }

// The mount is parked until `start`.
pub fn follow(site: Site, night: Night, start: Instant, targets: [Target]) -> Schedule {
  claim identical(result.start, State { at: start, pointing: site.mount.parked, star: none })
  claim result.visits.size == targets.size
  claim every i, visit in result.visits { identical(visit.target, targets[i]) }
  claim every visit in result.visits { visit.is_sound(site, night) }
  claim every visit in result.visits { visit.is_tracked or visit.goes_best_way(site, night) }
  claim every visit in result.visits {
    visit.is_tracked == should_track(site, night, visit.from, visit.target)
  }

  // A turn begins within the mount's limits, as well as ending there, so it stays within them.
  claim every visit in result.visits { is_within_limits(site, visit.from) }

  parked = State { at: start, pointing: site.mount.parked }
  var schedule = Schedule { start: parked, visits: [], end: parked }
  var tracker = Tracker(site)
  for target in targets {
    from = schedule.end
    visit = tracker.keep_tracking(night, from, target) else observe(site, night, from, target)
    schedule.add(visit)
  }

  schedule
}

spec fn is_within_limits(site: Site, state: State) -> Bool {
  is_within(site.mount.azimuth, state.pointing.winding)
    and is_within(site.mount.altitude, state.pointing.altitude)
}

fn Schedule.add(edit self, take visit: Visit) {
  proved require identical(visit.from, @end) and visit.adds_up()
  claim identical(@start, old @start) and identical(@visits, old @visits + [old visit])

  @end = visit.end()
  @visits.push(visit)
}

pub fn Schedule.totals(self) -> Totals {
  claim result.exposing + result.turning + result.waiting == result.elapsed
  claim result.elapsed == @end.at - @start.at
  claim result.turning == @visits.sum(visit => visit.turn_seconds)
  claim result.waiting == @visits.sum(visit => visit.wait_seconds)

  Totals {
    exposing: @visits.sum(visit => visit.exposure.seconds()),
    turning: @visits.sum(visit => visit.turn_seconds),
    waiting: @visits.sum(visit => visit.wait_seconds),
    elapsed: @end.at - @start.at,
  }
}

// Every target gets its whole exposure, and none is late.
pub fn Schedule.is_as_planned(self) -> Bool {
  @visits.all(visit => visit.exposure.stop is none and visit.seconds_late() == 0)
}

// A list passes if, and only if, each target is exposed for all that it asked and starts on time.
pub proof fn passes_when_all_is_well(site: Site, night: Night, schedule: Schedule) {
  require every visit in schedule.visits { visit.is_sound(site, night) }
  claim schedule.is_as_planned() == every visit in schedule.visits {
    visit.exposure.path.size == visit.target.seconds + 1
      and visit.exposure.start <= (visit.target.start_by else visit.exposure.start)
  }
}
