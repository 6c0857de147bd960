// Finds two faults in a plan that holding trains would mend: a crowd that's moved for nothing, and
// a train that's passed on its way out by one that should leave after it.

import ./dispatch { Traffic }
import ./policy { distant_seconds }
import ./schedule { Assignment }
import ./station { Station }
import ./strategy { Hold, Holds }
import ./visit { Berth, LeavingRank }

// A planned movement on some of a route's tracks. Only an exit has a rank.
type Crossing { visit: Size, starts: Int, clears_at: Int, rank: LeavingRank? }

// Returns a hold for each service that has a fault, and for those that come in before it. Each is
// until the time at which the plan has it enter.
//
// The dispatcher may have kept a train waiting for a platform or a rival, and then found that it
// could have come in much earlier. By then it has given out tracks that this train, or one behind
// it, should have had. With the holds, it takes them all in the order of their times.
pub fn holds_for(traffic: Traffic, assignments: [Assignment]) -> Holds {
  var moved = Set<Size>(), fault_times = List<Int>()
  for at, assignment in assignments {
    entry = assignment.entries.last() else continue
    if is_moved_for_nothing(traffic, assignments, at) { moved.add(at) }
    if moved.has(at) or is_passed(traffic, assignments, at) { fault_times.push(entry.starts) }
  }

  var holds: Holds = Map()
  if fault_times.is_empty() { return holds }
  fault_times.sort()
  for at, assignment in assignments {
    if assignment.is_standing { continue }
    enters_at = assignment.entries.first()?.starts else continue
    next_fault =
      fault_times.get(fault_times.partition_point(time => time < enters_at)) else continue

    // A distant service's fault mustn't change the plan for a near one.
    if next_fault >= last_moves_at(assignment) + distant_seconds { continue }
    planned = assignment.platform else panic("it has an entry")
    platform = if moved.has(at) { traffic.visits[at].crowd.platform } else { planned }
    holds[assignment.train] = Hold { platform, until: enters_at }
  }

  holds
}

// Takes an assignment that has an entry.
fn last_moves_at(assignment: Assignment) -> Int {
  (assignment.last_planned_exit() else assignment.entries[assignment.entries.size - 1]).starts
}

// A service that's out of view is left as it comes, until its passengers would need to set off.
fn is_moved_for_nothing(traffic: Traffic, assignments: [Assignment], at: Size) -> Bool {
  assignment = assignments[at]
  waiting_at = traffic.visits[at].crowd.platform
  if assignment.is_standing or assignment.platform == waiting_at { return false }
  own = traffic.berths[at].first_where(berth => berth.platform == waiting_at) else return false
  walk_seconds = planned_berth(traffic, assignments, at).walk_seconds
  sets_off_at = traffic.policy.sets_off_at(assignment.entries[0].starts, walk_seconds)
  (traffic.is_in_view(at) or sets_off_at <= traffic.start.now)
    and is_free_throughout(traffic, assignments, at, own)
    and keeps_times(traffic, assignments, at, own)
}

fn planned_berth(traffic: Traffic, assignments: [Assignment], at: Size) -> read Berth {
  traffic.berths[at].first_where(berth => berth.platform == assignments[at].platform)
    else panic("a train only enters one of its berths")
}

// Whether no other service has a berth's platform while this one is in the station.
fn is_free_throughout(traffic: Traffic, assignments: [Assignment], at: Size, berth: Berth) -> Bool {
  assignment = assignments[at]
  enters_at = assignment.entries[0].starts
  for index, other in assignments {
    if other.platform != berth.platform { continue }
    if is_gone_by(traffic.station, other, enters_at) { continue }
    if other.is_standing or other.entries[0].starts <= last_moves_at(assignment) { return false }

    // A train that can't leave may take a platform that's only needed beyond the lookahead.
    if assignment.next_out() is not none and traffic.is_in_view(index) { return false }
  }

  true
}

fn is_gone_by(station: Station, assignment: Assignment, time: Int) -> Bool {
  assignment.exit_at(assignment.rear_portions.size) is some(exit)
    and station.cleared_at(exit.route, exit.starts) <= time
}

// Whether each of a service's movements could start when it does, by another berth's routes.
fn keeps_times(traffic: Traffic, assignments: [Assignment], at: Size, berth: Berth) -> Bool {
  station = traffic.station
  var free_at = traffic.start.now, ready_at = traffic.start.now
  for position, entry in assignments[at].entries {
    route = berth.ways_in[position]
    if entry.starts < free_at { return false }
    if not is_clear(traffic, assignments, at, route, entry.starts) { return false }
    free_at = station.cleared_at(route, entry.starts)
    ready_at = entry.starts + station.routes[route].seconds + traffic.visits[at].dwell_seconds
  }

  for position in 0..traffic.visits[at].departures.size {
    exit = assignments[at].exit_at(position) else break
    route = berth.way_out_at(position)
    if exit.starts < max(free_at, ready_at) { return false }
    if not is_clear(traffic, assignments, at, route, exit.starts) { return false }
    free_at = station.cleared_at(route, exit.starts)
  }

  true
}

// Whether a movement would meet no closure, and no movement of another service.
fn is_clear(
  traffic: Traffic,
  assignments: [Assignment],
  at: Size,
  route: Size,
  starts: Int,
) -> Bool {
  opens_at = traffic.start.clear_at(traffic.station.routes[route]) else return false
  clears_at = traffic.station.cleared_at(route, starts)
  opens_at <= starts
    and crossings(traffic, assignments, route, starts, clears_at).all(each => each.visit == at)
}

// Whether a service in view could leave in the second that one that ranks after it takes its
// tracks.
fn is_passed(traffic: Traffic, assignments: [Assignment], at: Size) -> Bool {
  if not traffic.is_in_view(at) { return false }
  visit = traffic.visits[at]
  entries = assignments[at].entries
  berth = planned_berth(traffic, assignments, at)
  announced_at = traffic.policy.announces_at(visit, berth, entries[0].starts, traffic.start.now)
  stops_at = max(visit.stand?.last_stops_at else 0, entries[entries.size - 1].ends)
  var turn_at = traffic.start.now
  for position in 0..visit.departures.size {
    exit = assignments[at].exit_at(position) else break
    opens_at = traffic.start.clear_at(traffic.station.routes[exit.route]) else panic("it's used")
    ready_at = visit.ready_to_leave(position, berth, stops_at, announced_at)
    var could_leave_at = max(max(ready_at, opens_at), turn_at)
    turn_at = traffic.station.cleared_at(exit.route, exit.starts)
    if could_leave_at >= exit.starts { continue }

    // Of the movements that start in one second, the exits have their turn first, by rank.
    var ahead = crossings(traffic, assignments, exit.route, could_leave_at, exit.starts)
    ahead.sort_by(each => (each.starts, each.rank is none, each.rank else (0, 0, 0)))
    rank = visit.leaving_rank(position, berth.platform)
    for other in ahead {
      if could_leave_at <= other.starts and other.rank is some(other_rank) and rank < other_rank {
        return true
      }

      could_leave_at = max(could_leave_at, other.clears_at)
    }
  }

  false
}

// Returns the movements that have any of a route's tracks between two times.
fn crossings(
  traffic: Traffic,
  assignments: [Assignment],
  route: Size,
  from: Int,
  until: Int,
) -> List<Crossing> {
  station = traffic.station
  var found = List<Crossing>()
  for at, assignment in assignments {
    entry_count = assignment.entries.size
    for index in 0..=entry_count + assignment.rear_portions.size {
      movement =
        assignment.entries.get(index) else assignment.exit_at(index - entry_count) else break
      if movement.starts >= until { break }
      clears_at = station.cleared_at(movement.route, movement.starts)
      way = station.routes[movement.route]
      if clears_at <= from or not way.crosses(station.routes[route]) { continue }
      rank = Size.of(index - entry_count)
        .map(position => traffic.visits[at].leaving_rank(position, way.platform))
      found.push(Crossing { visit: at, starts: movement.starts, clears_at, rank })
    }
  }

  found
}
