// The planned movements that are in the way of another.

import ../dispatch { Traffic }
import ../schedule { Assignment, Movement }
import ../station { Station }
import ../visit { LeavingRank }

// A planned movement on some of a route's tracks. Only an exit has a rank.
pub data Conflict { visit: Size, starts: Int, clears_at: Int, rank: LeavingRank? }

// Returns the movements that have any of a route's tracks between two times.
pub fn conflicts(
  traffic: Traffic,
  assignments: [Assignment],
  route: Size,
  from: Int,
  until: Int,
) -> List<Conflict> {
  station = traffic.station
  var found = List<Conflict>()
  for at, assignment in assignments {
    if assignment.entries.first() is some(first) and first.starts >= until { continue }
    for entry in assignment.entries {
      clears_at = blocks_until(station, entry, route, from, until) else continue
      found.push(Conflict { visit: at, starts: entry.starts, clears_at, rank: none })
    }

    for position in 0..=assignment.rear_portions.size {
      exit = assignment.exit_at(position) else break
      clears_at = blocks_until(station, exit, route, from, until) else continue
      rank = traffic.visits[at].leaving_rank(position, station.routes[exit.route].platform)
      found.push(Conflict { visit: at, starts: exit.starts, clears_at, rank })
    }
  }

  found
}

// Returns when a movement clears a route's tracks, if it has any of them between the two times.
fn blocks_until(station: Station, movement: Movement, route: Size, from: Int, until: Int) -> Int? {
  if movement.starts >= until { return none }
  clears_at = station.cleared_at(movement.route, movement.starts)
  if clears_at <= from { return none }
  if station.routes[movement.route].crosses(station.routes[route]) { clears_at } else { none }
}
