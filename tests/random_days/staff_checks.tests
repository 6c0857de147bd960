// Holds the staff moves in a piece of advice to the rules, and adds them to the Watcher's record.

import ../../reassigner { Advice }
import ../../src/schedule { Assignment }
import ../../src/staff { Duty, Job, StaffMove }
import ./record { Watcher, exits, step_free_seconds }

// Rules 13 to 15. Each job that nobody has, the most important first, goes to the soonest of the
// free attendants who would be in time, and is unstaffed if there are none.
pub fn check_staff(edit watcher: Watcher, advice: Advice) {
  ends = job_ends(watcher, advice.assignments)
  for edit attendant in watcher.attendants {
    if attendant.job is some(job) and not ends.has(job) { attendant.job = none }
  }

  var moves = List<StaffMove>(), unstaffed = List<Job>()
  for duty in [Duty.couple, :divide, :guide, :board] {
    for job, end in ends {
      if job.duty != duty or watcher.attendants.any(attendant => attendant.job == job) { continue }
      offers = watcher.attendants.filter(attendant => attendant.job is none).map(attendant => {
        walk = step_free_seconds(watcher.station, attendant.platform, job.platform)
        arrives = max(watcher.now, attendant.walker.arrives()) + walk
        StaffMove { attendant: attendant.id, from: attendant.platform, job, arrives }
      })

      in_time = offers.filter(offer => not (end is some(time) and time <= offer.arrives))
      if in_time.min_by(offer => offer.arrives) is some(move) {
        moves.push(move)
        edit sent =
          watcher.attendants.first_where(each => each.id == move.attendant) else panic("on duty")
        sent.walker.send(watcher.station, move.from, job.platform, watcher.now)
        (sent.platform, sent.job) = (job.platform, job)
      } else {
        unstaffed.push(job)
      }
    }
  }

  expect advice.staff_moves == moves and advice.unstaffed == unstaffed
}

// Returns each job that there is, with its end if it has one.
fn job_ends(watcher: Watcher, assignments: [Assignment]) -> Map<Job, Int?> {
  var ends = Map<Job, Int?>()
  for at, watched in watcher.services {
    assignment = assignments[at]
    train = watched.trains[0].id
    leaves = exits(assignment).filter_map(exit => exit?.starts).max()
    soon = watcher.now + watcher.policy.notice_seconds
    soon_in = watched.entered + assignment.entries.count(entry => entry.starts <= soon)
    var dwell_ends_at: Int? = none
    if watched.entered + assignment.entries.size == watched.arriving().size {
      stops_at = max(watched.stops_at, assignment.entries.last()?.ends else 0)
      dwell_ends_at = stops_at + watched.dwell_seconds
    }

    is_done = dwell_ends_at is some(time) and time <= watcher.now
    (duty, needs_in) = if watched.groups().size > 1 { (Duty.divide, 1) } else { (Duty.couple, 2) }
    if soon_in >= needs_in and assignment.platform == watched.told and not is_done {
      ends[Job { duty, train, platform: watched.told }] = dwell_ends_at
    }

    from = watched.told_before else continue
    if (watched.trains + watched.gone).all(each => each.boarders == 0) { continue }
    is_in_vain = watched.stands_at == watched.told and watched.is_misplaced(watcher.station)
    if watcher.now < watched.walker.arrives() and not is_in_vain {
      ends[Job { duty: :guide, train, platform: from }] = watched.walker.arrives()
    }

    if leaves is not none {
      ends[Job { duty: :board, train, platform: watched.told }] = leaves
    }
  }

  ends
}
