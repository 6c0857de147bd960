// Sends the station's roving attendants where they're needed. They only act on what has been
// announced, so they never walk to a platform that the plan is still unsure of.

import ./policy { Policy }
import ./schedule { Assignment }
import ./station { Station, Track }
import ./visit { TrainId, Visit }

pub type AttendantId = u32

// In order of importance: couple trains, guide a crowd away from the platform that it was waiting
// at, and help it board at the new one.
pub type Duty = couple | guide | board

pub data Job { duty: Duty, train: TrainId, platform: Track }

// An attendant takes up a job. `from` is the job's own platform if they needn't walk.
pub data StaffMove { attendant: AttendantId, from: Track, job: Job, arrives: Int }

pub data Attendant {
  id: AttendantId,
  // Where they are, or where they're walking to.
  platform: Track,
  arrives: Int = 0,
  job: Job? = none,
}

// Returns the jobs that need someone now, the most important first.
pub fn jobs(visits: [Visit], assignments: [Assignment], policy: Policy, now: Int) -> List<Job> {
  var jobs = List<Job>()
  for at, visit in visits {
    train = visit.id()
    platform = visit.crowd.platform
    if is_coupling_near(visit, assignments[at], now + policy.notice_seconds) {
      jobs.push(Job { duty: :couple, train, platform })
    }

    change = visit.crowd.changes.last() else continue
    if visit.boarders() == 0 { continue }
    if now < visit.crowd.gathered_at {
      jobs.push(Job { duty: :guide, train, platform: change.from })
    }

    if assignments[at].exit is not none { jobs.push(Job { duty: :board, train, platform }) }
  }

  jobs.sorted_by(job => Int(job.duty))
}

fn is_coupling_near(visit: Visit, assignment: Assignment, horizon: Int) -> Bool {
  if assignment.platform != visit.crowd.platform { return false }
  visit.entered_count() + assignment.entries.count(entry => entry.starts <= horizon) >= 2
}

// Gives each new job to the free attendant who can be there soonest. Nobody is taken off a job
// before it ends. Returns their moves, and the jobs that nobody is free for.
pub fn deploy(
  edit attendants: [Attendant],
  jobs: [Job],
  station: Station,
  now: Int,
) -> (List<StaffMove>, List<Job>) {
  for edit attendant in attendants {
    if attendant.job is some(job) and not jobs.has(job) { attendant.job = none }
  }

  var moves = List<StaffMove>(), unstaffed = List<Job>()
  for job in jobs {
    if attendants.any(attendant => attendant.job == job) { continue }
    soonest = attendants.find_min_by(
      attendant => (attendant.job is not none, attendant.reaches(job, station, now))
    )
    if soonest is some(at) and attendants[at].job is none {
      attendant = attendants[at]
      arrives = attendant.reaches(job, station, now)
      moves.push(StaffMove { attendant: attendant.id, from: attendant.platform, job, arrives })
      attendants[at] = Attendant { id: attendant.id, platform: job.platform, arrives, job }
    } else {
      unstaffed.push(job)
    }
  }

  (moves, unstaffed)
}

// Attendants take the step-free route too, since they carry the boarding ramp.
fn Attendant.reaches(self, job: Job, station: Station, now: Int) -> Int {
  max(now, @arrives) + station.walk(@platform, job.platform).step_free_seconds
}
