// The planned movements that are in the way of another.

import ../dispatch { Traffic }
import ../schedule { Assignment }
import ../visit { LeavingRank }

// A planned movement on some of a route's tracks. Only an exit has a rank.
pub data Conflict { visit: Size, starts: Int, clears_at: Int, rank: LeavingRank? }

// Returns the movements that have any of a route's tracks between two times.
pub fn conflicts(
  traffic: Traffic,
  assignments: [Assignment],
  route: Size,
  from: Int,
  until: Int,
) -> List<Conflict> {
  station = traffic.station
  var found = List<Conflict>()
  for at, assignment in assignments {
    entry_count = assignment.entries.size
    for index in 0..=entry_count + assignment.rear_portions.size {
      movement =
        assignment.entries.get(index) else assignment.exit_at(index - entry_count) else break
      if movement.starts >= until { break }
      clears_at = station.cleared_at(movement.route, movement.starts)
      way = station.routes[movement.route]
      if clears_at <= from or not way.crosses(station.routes[route]) { continue }
      rank = Size.of(index - entry_count)
        .map(position => traffic.visits[at].leaving_rank(position, way.platform))
      found.push(Conflict { visit: at, starts: movement.starts, clears_at, rank })
    }
  }

  found
}
