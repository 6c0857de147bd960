// Sends the station's roving attendants where they're needed. They only act on what has been
// announced, so they never walk to a platform that the plan is still unsure of.

import ./policy { Policy }
import ./reports
import ./rules
import ./schedule { Assignment }
import ./station { Station, Track }
import ./visit { TrainId, Visit }
import ./walking { Change }

pub type AttendantId = u32

// To couple trains, guide a crowd away from the platform that it was waiting at, help it board at
// the new one, or divide a train. C callers see these as numbers, so a new one goes last.
pub type Duty = couple | guide | board | divide

// The most important is the lowest.
table rank(duty: Duty) -> Int {
  :couple => 0
  :divide => 1
  :guide  => 2
  :board  => 3
}

pub data Job { duty: Duty, train: TrainId, platform: Track }

// An attendant takes up a job. `from` is the job's own platform if they needn't walk.
pub data StaffMove { attendant: AttendantId, from: Track, job: Job, arrives: Int }

pub data Attendant {
  id: AttendantId,
  // Where they are, or where they're walking to.
  platform: Track,
  // The walks that they've been sent on since they last stood still.
  changes: List<Change> = [],
  job: Job? = none,
}

// A job, and when the latest plan has it end, if it does. The end isn't part of the Job, so that
// an attendant keeps a job whose end moves.
pub data Need { job: Job, ends: Int? }

// Returns the jobs that need someone now, the most important first.
pub fn needs(
  visits: [Visit],
  assignments: [Assignment],
  station: Station,
  policy: Policy,
  now: Int,
) -> List<Need> {
  require assignments.size == visits.size
  claim every need in result {
    any at, visit in visits {
      rules.is_for(need.job, visit)
        and need.ends == rules.ends_at(need.job.duty, visit, assignments[at])
    }
  }

  claim every job: Job {
    lists(result, job) == rules.is_needed(station, job, visits, assignments, policy, now)
  }

  claim if reports.share_no_id(visits) { are_distinct(result) }

  var needs = List<Need>()
  for at, visit in visits {
    invariant every need in needs {
      any done in 0..at {
        is_need_of(need, visits[done], assignments[done], station, policy, now)
      }
    }

    invariant if reports.share_no_id(visits) { are_distinct(needs) }

    needs.append(needs_of(visit, assignments[at], station, policy, now))
  }

  needs.sorted_by(need => rank(need.job.duty))
}

spec fn is_need_of(
  need: Need,
  visit: Visit,
  assignment: Assignment,
  station: Station,
  policy: Policy,
  now: Int,
) -> Bool {
  rules.calls_for(station, need.job, visit, assignment, policy, now)
    and need.ends == rules.ends_at(need.job.duty, visit, assignment)
}

pub spec fn lists(needs: [Need], job: Job) -> Bool {
  any need in needs { need.job == job }
}

pub spec fn are_distinct(needs: [Need]) -> Bool {
  every i, a in needs {
    every j, b in needs { i == j or a.job != b.job }
  }
}

fn needs_of(
  visit: Visit,
  assignment: Assignment,
  station: Station,
  policy: Policy,
  now: Int,
) -> List<Need> {
  claim are_distinct(result)
  claim every need in result { is_need_of(need, visit, assignment, station, policy, now) }
  claim every job: Job {
    if rules.calls_for(station, job, visit, assignment, policy, now) { lists(result, job) }
  }

  var needs = List<Need>()
  train = visit.id()
  platform = visit.crowd.platform
  if formation_duty(visit, assignment, now + policy.notice_seconds) is some(duty) {
    ends = dwell_ends_at(visit, assignment)
    is_done = ends is some(time) and time <= now
    if not is_done {
      needs.push(Need { job: Job { duty, train, platform }, ends })
    }
  }

  change = visit.crowd.changes.last() else return needs
  if visit.boarders() == 0 and not visit.had_boarders { return needs }

  // An amended train may no longer suit the platform that its passengers were sent to.
  is_in_vain = visit.stand?.platform == platform and visit.is_misplaced(station)
  if now < visit.crowd.gathered_at and not is_in_vain {
    job = Job { duty: :guide, train, platform: change.from }
    needs.push(Need { job, ends: visit.crowd.gathered_at })
  }

  if assignment.last_planned_exit() is some(exit) {
    needs.push(Need { job: Job { duty: :board, train, platform }, ends: exit.starts })
  }

  needs
}

// Returns the coupling or dividing that's near, at the platform where the passengers are waiting.
fn formation_duty(visit: Visit, assignment: Assignment, horizon: Int) -> Duty? {
  if assignment.platform != visit.crowd.platform { return none }
  near_count = visit.entered_count() + assignment.entries.count(entry => entry.starts <= horizon)
  if visit.divides() and near_count >= 1 {
    :divide
  } else if near_count >= 2 {
    :couple
  } else {
    none
  }
}

// Returns when the last train will have stood for the dwell, or none if one has no planned entry.
fn dwell_ends_at(visit: Visit, assignment: Assignment) -> Int? {
  if assignment.entries.size < visit.awaited().size { return none }
  assignment.last_stops_at(visit) + visit.dwell_seconds
}

// Gives each new job to the free attendant who can be there soonest, if that's before it ends.
// Nobody is taken off a job before it ends. Returns their moves, and the jobs that are unstaffed.
pub fn deploy(
  edit attendants: [Attendant],
  needs: [Need],
  station: Station,
  now: Int,
) -> (List<StaffMove>, List<Job>) {
  claim rules.match_attendants(station, result.0, old attendants, attendants, now)
  claim every move in result.0 {
    any need in needs {
      need.job == move.job and rules.is_in_time(move.arrives, need.ends)
    }
  }

  claim every job in result.1 {
    any need in needs {
      need.job == job and rules.none_can_reach(station, attendants, job, need.ends, now)
    }
  }

  claim every job: Job {
    lists(needs, job) == (rules.is_staffed(attendants, job) or result.1.has(job))
  }

  claim if are_distinct(needs) {
    every job in result.1 { not rules.is_staffed(attendants, job) }
  }

  claim if rules.share_no_job(old attendants) { rules.share_no_job(attendants) }
  claim every at, before in old attendants {
    if before.job is some(job) and lists(needs, job) { attendants[at] == before }
  }

  claim every move in result.0 { rules.none_is_sooner(station, attendants, move, now) }

  for edit attendant in attendants {
    if not needs.any(need => attendant.job == need.job) { attendant.job = none }
  }

  var moves = List<StaffMove>(), unstaffed = List<Job>()
  for done, need in needs {
    invariant every earlier in needs[..done] {
      rules.is_staffed(attendants, earlier.job) or unstaffed.has(earlier.job)
    }

    invariant every attendant in attendants {
      if attendant.job is some(job) { lists(needs, job) }
    }

    invariant every job in unstaffed { lists(needs[..done], job) }

    job = need.job
    if attendants.any(attendant => attendant.job == job) { continue }
    soonest = attendants.find_min_by(
      attendant => (attendant.job is not none, attendant.reaches(job, station, now))
    )
    if soonest is some(at) and attendants[at].can_take(need, station, now) {
      attendant = attendants[at]
      arrives = attendant.reaches(job, station, now)
      moves.push(StaffMove { attendant: attendant.id, from: attendant.platform, job, arrives })
      attendants[at].send(job, station, now)
    } else {
      unstaffed.push(job)
    }
  }

  (moves, unstaffed)
}

// Keeps attendants at these duties for a service whose first train has changed.
pub fn rename_jobs(edit attendants: [Attendant], duties: [Duty], from: TrainId, to: TrainId) {
  claim reports.keep_jobs(old attendants, attendants, duties, from, to)

  for edit attendant in attendants {
    job = attendant.job else continue
    if not duties.has(job.duty) { continue }
    if job.train == from {
      attendant.job = Job { ..job, train: to }
    } else if job.train == to {
      attendant.job = none  // It's left over from a service that has gone.
    }
  }
}

fn Attendant.can_take(self, need: Need, station: Station, now: Int) -> Bool {
  if @job is not none { return false }
  ends = need.ends else return true
  @reaches(need.job, station, now) < ends
}

// Attendants take the step-free route too, since they carry the boarding ramp.
fn Attendant.reaches(self, job: Job, station: Station, now: Int) -> Int {
  max(now, walking.ends_at(@changes)) + station.walk(@platform, job.platform).step_free_seconds
}

fn Attendant.send(edit self, job: Job, station: Station, now: Int) {
  if walking.ends_at(@changes) <= now { @changes.clear() }
  walk_seconds = station.walk(@platform, job.platform).step_free_seconds
  @changes.push(Change { from: @platform, to: job.platform, announced_at: now, walk_seconds })
  @platform = job.platform
  @job = job
}
