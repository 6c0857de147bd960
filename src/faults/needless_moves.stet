// Rule 10. Finds the crowds that a plan moves, although their trains could keep the same times at
// the platforms where they're waiting.

import ../dispatch { Traffic }
import ../schedule { Assignment }
import ../station { Station }
import ../visit { Berth }
import ./conflicts { conflicts }

// Returns the positions of the services that are moved for nothing.
pub fn find(traffic: Traffic, assignments: [Assignment]) -> List<Size> {
  var found = List<Size>()
  for at, assignment in assignments {
    if not assignment.entries.is_empty() and is_moved_for_nothing(traffic, assignments, at) {
      found.push(at)
    }
  }

  found
}

// A service that's out of view is left as it comes, until its passengers would need to set off.
fn is_moved_for_nothing(traffic: Traffic, assignments: [Assignment], at: Size) -> Bool {
  assignment = assignments[at]
  waiting_at = traffic.visits[at].crowd.platform
  if assignment.is_standing or assignment.platform == waiting_at { return false }
  own = traffic.berths[at][traffic.find_berth(at, waiting_at) else return false]
  walk_seconds = traffic.planned_berth(at, assignments[at]).walk_seconds
  sets_off_at = traffic.policy.sets_off_at(assignment.entries[0].starts, walk_seconds)
  (traffic.is_in_view(at) or sets_off_at <= traffic.start.now)
    and is_free_throughout(traffic, assignments, at, own)
    and keeps_times(traffic, assignments, at, own)
}

// Whether no other service has a berth's platform while this one is in the station.
fn is_free_throughout(traffic: Traffic, assignments: [Assignment], at: Size, berth: Berth) -> Bool {
  assignment = assignments[at]
  enters_at = assignment.entries[0].starts
  for index, other in assignments {
    if other.platform != berth.platform { continue }
    if is_gone_by(traffic.station, other, enters_at) { continue }
    if other.is_standing or other.entries[0].starts <= assignment.last_moves_at() { return false }

    // A train that can't leave may take a platform that's only needed beyond the lookahead.
    if assignment.next_out() is not none and traffic.is_in_view(index) { return false }
  }

  true
}

fn is_gone_by(station: Station, assignment: Assignment, time: Int) -> Bool {
  assignment.exit_at(assignment.rear_portions.size) is some(exit)
    and station.cleared_at(exit.route, exit.starts) <= time
}

// Whether each of a service's movements could start when it does, by another berth's routes.
fn keeps_times(traffic: Traffic, assignments: [Assignment], at: Size, berth: Berth) -> Bool {
  station = traffic.station
  visit = traffic.visits[at]
  entries = assignments[at].entries
  var free_at = traffic.start.now, stops_at = traffic.start.now
  for position, entry in entries {
    route = berth.ways_in[position]
    opens_at = traffic.start.clear_at(station.routes[route]) else return false
    if entry.starts < max(free_at, opens_at) { return false }
    if meets_another(traffic, assignments, at, route, entry.starts) { return false }
    free_at = station.cleared_at(route, entry.starts)
    stops_at = entry.starts + station.routes[route].seconds
  }

  var ready_at = max(free_at, traffic.start.ready_at(visit, berth, entries[0].starts, stops_at))
  for position, departure in visit.departures {
    exit = assignments[at].exit_at(position) else break
    route = berth.way_out_at(position)
    could_leave_at =
      traffic.start.earliest_exit(departure, station.routes[route], ready_at) else return false
    if exit.starts < could_leave_at { return false }
    if meets_another(traffic, assignments, at, route, exit.starts) { return false }
    ready_at = station.cleared_at(route, exit.starts)
  }

  true
}

// Whether a movement would meet one of another service.
fn meets_another(
  traffic: Traffic,
  assignments: [Assignment],
  at: Size,
  route: Size,
  starts: Int,
) -> Bool {
  clears_at = traffic.station.cleared_at(route, starts)
  conflicts(traffic, assignments, route, starts, clears_at).any(each => each.visit != at)
}
