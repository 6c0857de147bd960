// Finds the services that a plan moves for nothing, since each could be held for the platform where
// its passengers are waiting, and every train would keep its times.

import ./dispatch { Tactic, Tactics, Traffic }
import ./schedule { Assignment, Movement }
import ./station { Station }
import ./visit { Berth }

// Gives each such service the tactic of being held, and returns whether that changed any.
pub fn hold_instead(traffic: Traffic, assignments: [Assignment], edit tactics: Tactics) -> Bool {
  var has_changed = false
  for at, visit in traffic.visits {
    assignment = assignments[at]
    if assignment.is_standing or assignment.platform == visit.crowd.platform { continue }
    entry = assignment.entries.first() else continue
    if not may_be_told(traffic, at, assignment, entry) { continue }
    own = traffic.berths[at].first_where(berth => berth.platform == visit.crowd.platform)
      else continue

    hold = Tactic { held_until: entry.starts }
    if fits_at(traffic, assignments, at, own) and tactics.get(visit.id()) != hold {
      tactics[visit.id()] = hold
      has_changed = true
    }
  }

  has_changed
}

// A service that's out of view is left as it comes, until its passengers would need to set off.
fn may_be_told(traffic: Traffic, at: Size, assignment: Assignment, entry: Movement) -> Bool {
  if traffic.is_in_view(at) { return true }
  berth = traffic.berths[at].first_where(each => each.platform == assignment.platform)
    else panic("a train only enters one of its berths")

  traffic.policy.sets_off_at(entry.starts, berth.walk_seconds) <= traffic.start.now
}

// Whether each of a service's movements could start when it does, to or from another berth.
fn fits_at(traffic: Traffic, assignments: [Assignment], at: Size, berth: Berth) -> Bool {
  station = traffic.station
  assignment = assignments[at]
  enters_at = assignment.entries[0].starts
  for index, other in assignments {
    if other.platform != berth.platform or is_gone_by(station, other, enters_at) { continue }
    if other.is_standing or other.entries[0].starts <= enters_at { return false }

    // A train that can't leave may take a platform that's needed beyond the lookahead.
    if assignment.next_out() is not none and traffic.is_in_view(index) { return false }
    if assignment.last_planned_exit() is some(exit) and other.entries[0].starts <= exit.starts {
      return false
    }
  }

  var free_at = traffic.start.now, ready_at = traffic.start.now
  for position, entry in assignment.entries {
    route = berth.ways_in[position]
    if entry.starts < free_at or not is_clear(traffic, assignments, at, route, entry.starts) {
      return false
    }

    free_at = station.cleared_at(route, entry.starts)
    ready_at = entry.starts + station.routes[route].seconds + traffic.visits[at].dwell_seconds
  }

  for position in 0..=assignment.rear_portions.size {
    exit = assignment.exit_at(position) else break
    route = berth.way_out_at(position)
    if exit.starts < max(free_at, ready_at)
        or not is_clear(traffic, assignments, at, route, exit.starts) {
      return false
    }

    free_at = station.cleared_at(route, exit.starts)
  }

  true
}

fn is_gone_by(station: Station, assignment: Assignment, time: Int) -> Bool {
  assignment.exit_at(assignment.rear_portions.size) is some(exit)
    and station.cleared_at(exit.route, exit.starts) <= time
}

// Whether a movement would meet no closure, and no movement of a service other than the one `at`.
fn is_clear(
  traffic: Traffic,
  assignments: [Assignment],
  at: Size,
  route: Size,
  starts: Int,
) -> Bool {
  station = traffic.station
  opens_at = traffic.start.clear_at(station.routes[route]) else return false
  if starts < opens_at { return false }
  for index, other in assignments {
    if index == at { continue }
    if other.entries.any(entry => meets(station, entry, route, starts)) { return false }
    for position in 0..=other.rear_portions.size {
      exit = other.exit_at(position) else break
      if meets(station, exit, route, starts) { return false }
    }
  }

  true
}

fn meets(station: Station, other: Movement, route: Size, starts: Int) -> Bool {
  other.starts < station.cleared_at(route, starts)
    and starts < station.cleared_at(other.route, other.starts)
    and station.routes[route].crosses(station.routes[other.route])
}
