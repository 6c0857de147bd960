// Works out the holds that would mend a plan. They mend two faults, each found in its own module: a
// crowd that's moved for nothing, and a train that's passed on its way out.

import ./dispatch { Traffic }
import ./faults/needless_moves
import ./faults/passed_trains
import ./policy { distant_seconds }
import ./schedule { Assignment }
import ./strategy { Hold, Holds }

pub fn holds_for(traffic: Traffic, assignments: [Assignment]) -> Holds {
  moved = needless_moves.find(traffic, assignments)
  var holds = holds_up_to(assignments, moved + passed_trains.find(traffic, assignments))

  // A train that was moved for nothing is held for the platform where its passengers are.
  for at in moved {
    edit hold = holds.get(assignments[at].train) else panic("it's outside, and has a fault")
    hold.platform = traffic.visits[at].crowd.platform
  }

  holds
}

// Holds each of the `faulty` services, and those that come in before it, for the platform and until
// the time at which the plan has it enter.
//
// The dispatcher may have kept a train waiting for a platform or a rival, and then found that it
// could have come in much earlier. By then it has given out tracks that this train, or one behind
// it, should have had. With the holds, it takes them all in the order of their times.
fn holds_up_to(assignments: [Assignment], faulty: [Size]) -> Holds {
  var holds: Holds = Map()
  if faulty.is_empty() { return holds }
  fault_times = faulty.filter_map(at => assignments[at].entries.last()?.starts).sorted()
  for assignment in assignments {
    if assignment.is_standing { continue }
    platform = assignment.platform else continue
    enters_at = assignment.entries[0].starts
    next_fault =
      fault_times.get(fault_times.partition_point(time => time < enters_at)) else continue

    // A distant service's fault mustn't change the plan for a near one.
    if next_fault >= assignment.last_moves_at() + distant_seconds { continue }
    holds[assignment.train] = Hold { platform, until: enters_at }
  }

  holds
}
