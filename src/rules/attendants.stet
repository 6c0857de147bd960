// Rules 13 to 15, on who is sent to which job.

part of rules

// The jobs that a plan calls for.
pub spec fn is_needed(
  station: Station,
  job: Job,
  visits: [Visit],
  assignments: [Assignment],
  policy: Policy,
  now: Int,
) -> Bool {
  any at, visit in visits {
    assignments.get(at) is some(assignment)
      and calls_for(station, job, visit, assignment, policy, now)
  }
}

// A coupling needs someone from when its second train is near until it's done, and a dividing from
// when its train is near, while two portions remain. A crowd that has been moved needs a guide
// until it has all arrived, unless its train stands there and the platform doesn't suit it. It
// needs help to board if its train has a departure.
pub spec fn calls_for(
  station: Station,
  job: Job,
  visit: Visit,
  assignment: Assignment,
  policy: Policy,
  now: Int,
) -> Bool {
  crowd = visit.crowd
  is_moved = crowd.changes.size > 0
    and (visit.had_boarders or visit.trains.sum(train => Int(train.boarders)) > 0)
  near_count = assignment.entries.count(entry => entry.starts <= now + policy.notice_seconds)
  is_for(job, visit) and match job.duty {
    :couple => job.platform == crowd.platform
      and assignment.platform == crowd.platform
      and visit.departures.size <= 1
      and trains_in(visit) + near_count >= 2
      and is_in_time(now, ends_at(:couple, visit, assignment))
    :divide => job.platform == crowd.platform
      and assignment.platform == crowd.platform
      and visit.departures.size > 1
      and trains_in(visit) + near_count >= 1
      and is_in_time(now, ends_at(:divide, visit, assignment))
    :guide => is_moved
      and crowd.changes.last()?.from == job.platform
      and now < crowd.gathered_at
      and not (visit.stand?.platform == crowd.platform and is_misplaced(station, visit))
    :board => is_moved and job.platform == crowd.platform and assignment.exit is not none
  }
}

pub spec fn is_for(job: Job, visit: Visit) -> Bool { visit.trains.first()?.id == job.train }

pub spec fn ends_at(duty: Duty, visit: Visit, assignment: Assignment) -> Int? {
  match duty {
    :guide => visit.crowd.gathered_at
    :board => exit_of(assignment, next_out(assignment) - 1)?.starts
    :couple | :divide if next_in(visit, assignment) < inbound_count(visit) => none
    :couple | :divide => last_stops_at(visit, assignment.entries) + visit.dwell_seconds
  }
}

pub spec fn is_staffed(attendants: [Attendant], job: Job) -> Bool {
  any attendant in attendants { attendant.job == job }
}

pub spec fn share_no_job(attendants: [Attendant]) -> Bool {
  every i, a in attendants {
    every j, b in attendants { i == j or a.job is none or a.job != b.job }
  }
}

// Rule 13.
pub spec fn is_in_time(arrives: Int, ends: Int?) -> Bool {
  if ends is some(time) { arrives < time }
}

// Rule 14.
pub spec fn none_can_reach(
  station: Station,
  attendants: [Attendant],
  job: Job,
  ends: Int?,
  now: Int,
) -> Bool {
  every attendant in attendants {
    if attendant.job is none { not is_in_time(gets_to(station, attendant, job, now), ends) }
  }
}

pub spec fn none_is_sooner(
  station: Station,
  attendants: [Attendant],
  move: StaffMove,
  now: Int,
) -> Bool {
  every attendant in attendants {
    if attendant.job is none { move.arrives <= gets_to(station, attendant, move.job, now) }
  }
}

// An attendant finishes any walk that they're on, and then takes the step-free route.
pub spec fn gets_to(station: Station, attendant: Attendant, job: Job, now: Int) -> Int {
  max(now, walks_end(attendant.changes)) + walk_seconds(station, attendant.platform, job.platform)
}

// Each move is a real attendant's, and nobody is moved or given a job without one.
pub spec fn match_attendants(
  station: Station,
  moves: [StaffMove],
  before: [Attendant],
  after: [Attendant],
  now: Int,
) -> Bool {
  before.size == after.size
    and (every move in moves {
      any at, attendant in after { sends(station, move, before[at], attendant, now) }
    })
    and every at, attendant in after {
      attendant == before[at]
        or attendant == Attendant { ..before[at], job: none }
        or any move in moves { sends(station, move, before[at], attendant, now) }
    }
}

// The move starts where the attendant was, takes as long as the walk does, and is remembered.
pub spec fn sends(
  station: Station,
  move: StaffMove,
  before: Attendant,
  after: Attendant,
  now: Int,
) -> Bool {
  (from, to) = (before.platform, move.job.platform)
  change = Change { from, to, announced_at: now, walk_seconds: walk_seconds(station, from, to) }
  move.attendant == before.id
    and move.from == from
    and move.arrives == gets_to(station, before, move.job, now)
    and after == Attendant { id: before.id, platform: to, changes: after.changes, job: move.job }
    and after.changes
      == if walks_end(before.changes) <= now { [change] } else { before.changes + [change] }
    and walks_end(after.changes) == move.arrives
}

// Rule 15. Nobody has the job of coupling or dividing trains that are all in and have stood their
// time, or of dividing what's now one portion.
pub spec fn keep_nobody_waiting(attendants: [Attendant], visits: [Visit], now: Int) -> Bool {
  every visit in visits {
    if visit.stand is some(stand)
        and stand.train_count == inbound_count(visit)
        and (stand.last_stops_at + visit.dwell_seconds <= now or visit.trains.size == 1) {
      every attendant in attendants {
        if attendant.job is some(job) and job.duty is :couple | :divide {
          not carries(visit, job.train)
        }
      }
    }
  }
}
