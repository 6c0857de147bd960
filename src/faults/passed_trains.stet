// Finds the trains that a plan keeps waiting for one that should leave after them. The dispatcher
// only ranks the exits that it can see, so this happens to trains that it has yet to bring in.

import ../dispatch { Traffic }
import ../schedule { Assignment }
import ./conflicts { conflicts }

// Returns the positions of the services that are passed on their way out.
pub fn find(traffic: Traffic, assignments: [Assignment]) -> List<Size> {
  var found = List<Size>()
  for at, assignment in assignments {
    if not assignment.entries.is_empty() and is_passed(traffic, assignments, at) { found.push(at) }
  }

  found
}

// Whether a service in view could leave in the second that one that ranks after it takes its
// tracks.
fn is_passed(traffic: Traffic, assignments: [Assignment], at: Size) -> Bool {
  if not traffic.is_in_view(at) { return false }
  visit = traffic.visits[at]
  berth = traffic.planned_berth(at, assignments[at])
  var ready_at = traffic.start.ready_as_planned(visit, berth, assignments[at])
  for position, departure in visit.departures {
    exit = assignments[at].exit_at(position) else break
    route = traffic.station.routes[exit.route]
    var could_leave_at =
      traffic.start.earliest_exit(departure, route, ready_at) else panic("its way out is open")
    ready_at = traffic.station.cleared_at(exit.route, exit.starts)
    if could_leave_at >= exit.starts { continue }

    // Of the movements that start in one second, the exits have their turn first, by rank.
    var ahead = conflicts(traffic, assignments, exit.route, could_leave_at, exit.starts)
    ahead.sort_by(each => (each.starts, each.rank is none, each.rank else (0, 0, 0)))
    rank = visit.leaving_rank(position, berth.platform)
    for other in ahead {
      if could_leave_at <= other.starts and other.rank is some(other_rank) and rank < other_rank {
        return true
      }

      could_leave_at = max(could_leave_at, other.clears_at)
    }
  }

  false
}
