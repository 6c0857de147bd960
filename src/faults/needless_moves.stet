// Rule 10. Finds the crowds that a plan moves, although their trains could keep the same times at
// the platforms where they're waiting.

import ../dispatch { Traffic }
import ../schedule { Assignment }
import ../station { Station }
import ../visit { Berth }
import ./conflicts { conflicts }

// Returns the positions of the services that are moved for nothing.
pub fn find(traffic: Traffic, assignments: [Assignment]) -> List<Size> {
  var found = List<Size>()
  for at, assignment in assignments {
    if not assignment.entries.is_empty() and is_moved_for_nothing(traffic, assignments, at) {
      found.push(at)
    }
  }

  found
}

// A service that's out of view is left as it comes, until its passengers would need to set off.
fn is_moved_for_nothing(traffic: Traffic, assignments: [Assignment], at: Size) -> Bool {
  assignment = assignments[at]
  waiting_at = traffic.visits[at].crowd.platform
  if assignment.is_standing or assignment.platform == waiting_at { return false }
  own = traffic.berths[at][traffic.find_berth(at, waiting_at) else return false]
  walk_seconds = traffic.planned_berth(at, assignments[at]).walk_seconds
  sets_off_at = traffic.policy.sets_off_at(assignment.entries[0].starts, walk_seconds)
  (traffic.is_in_view(at) or sets_off_at <= traffic.start.now)
    and is_free_throughout(traffic, assignments, at, own)
    and keeps_times(traffic, assignments, at, own)
}

// Whether no other service has a berth's platform while this one is in the station.
fn is_free_throughout(traffic: Traffic, assignments: [Assignment], at: Size, berth: Berth) -> Bool {
  assignment = assignments[at]
  enters_at = assignment.entries[0].starts
  for index, other in assignments {
    if other.platform != berth.platform { continue }
    if is_gone_by(traffic.station, other, enters_at) { continue }
    if other.is_standing or other.entries[0].starts <= assignment.last_moves_at() { return false }

    // A train that can't leave may take a platform that's only needed beyond the lookahead.
    if assignment.next_out() is not none and traffic.is_in_view(index) { return false }
  }

  true
}

fn is_gone_by(station: Station, assignment: Assignment, time: Int) -> Bool {
  assignment.exit_at(assignment.rear_portions.size) is some(exit)
    and station.cleared_at(exit.route, exit.starts) <= time
}

// Whether each of a service's movements could start when it does, by another berth's routes.
fn keeps_times(traffic: Traffic, assignments: [Assignment], at: Size, berth: Berth) -> Bool {
  station = traffic.station
  var free_at = traffic.start.now, ready_at = traffic.start.now
  for position, entry in assignments[at].entries {
    route = berth.ways_in[position]
    if entry.starts < free_at { return false }
    if not is_clear(traffic, assignments, at, route, entry.starts) { return false }
    free_at = station.cleared_at(route, entry.starts)
    ready_at = entry.starts + station.routes[route].seconds + traffic.visits[at].dwell_seconds
  }

  for position in 0..traffic.visits[at].departures.size {
    exit = assignments[at].exit_at(position) else break
    route = berth.way_out_at(position)
    if exit.starts < max(free_at, ready_at) { return false }
    if not is_clear(traffic, assignments, at, route, exit.starts) { return false }
    free_at = station.cleared_at(route, exit.starts)
  }

  true
}

// Whether a movement would meet no closure, and no movement of another service.
fn is_clear(
  traffic: Traffic,
  assignments: [Assignment],
  at: Size,
  route: Size,
  starts: Int,
) -> Bool {
  opens_at = traffic.start.clear_at(traffic.station.routes[route]) else return false
  clears_at = traffic.station.cleared_at(route, starts)
  opens_at <= starts
    and conflicts(traffic, assignments, route, starts, clears_at).all(each => each.visit == at)
}
