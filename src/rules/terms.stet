// The terms for a service and its assignment, which the other parts share.

part of rules

pub spec fn carries(visit: Visit, id: TrainId) -> Bool {
  any train in visit.trains { train.id == id }
}

pub spec fn trains_in(visit: Visit) -> Int {
  if visit.stand is some(stand) { stand.train_count } else { 0 }
}

// How many entries a service makes in all. One that divides comes in as its first portion.
pub spec fn inbound_count(visit: Visit) -> Int {
  if visit.departures.size > 1 { min(1, visit.trains.size) } else { visit.trains.size }
}

// The positions of the entry and of the departure that a service's train is part of.
pub spec fn entry_for(visit: Visit, position: Int) -> Int {
  if visit.departures.size > 1 { 0 } else { position }
}

pub spec fn departure_for(visit: Visit, position: Int) -> Int {
  if visit.departures.size > 1 { position } else { 0 }
}

// The route for one of a service's departures, or -1, which is no route, if it hasn't that many.
pub spec fn way_out_of(berth: Berth, position: Int) -> Int {
  if position == 0 { berth.way_out } else { berth.rear_ways_out.get(position - 1) else -1 }
}

// The position of the first of a service's trains that has no entry.
pub spec fn next_in(visit: Visit, assignment: Assignment) -> Int {
  trains_in(visit) + assignment.entries.size
}

// The exit for one of a service's departures.
pub spec fn exit_of(assignment: Assignment, position: Int) -> Movement? {
  if position == 0 {
    assignment.exit
  } else {
    (try assignment.rear_portions.get(position - 1)).exit
  }
}

// The position of the first of a service's departures that has no exit, or else their number.
pub spec fn next_out(assignment: Assignment) -> Int {
  claim 0 <= result <= assignment.rear_portions.size + 1 and exit_of(assignment, result) is none
  claim every position in 0..result { exit_of(assignment, position) is not none }

  rear = assignment.rear_portions
  if assignment.exit is none { return 0 }
  1 + (rear.find_where(portion => portion.exit is none) else rear.size)
}

// The service has an exit, and so does each of its portions.
pub spec fn vacates(assignment: Assignment) -> Bool {
  next_out(assignment) == assignment.rear_portions.size + 1
}

// When the last of a service's trains stops, of those that are in or make one of these entries.
pub spec fn last_stops_at(visit: Visit, entries: [Movement]) -> Int {
  claim if visit.stand is some(stand) { stand.last_stops_at <= result }
  claim every entry in entries { entry.ends <= result }

  last = entries.last() else return visit.stand?.last_stops_at else 0
  max(last_stops_at(visit, entries[..entries.size - 1]), last.ends)
}

pub spec fn has_movement(assignment: Assignment, movement: Movement) -> Bool {
  assignment.entries.has(movement) or any position in 0..=assignment.rear_portions.size {
    exit_of(assignment, position) == movement
  }
}

pub spec fn runs_between(
  station: Station,
  movement: Movement,
  line: Track,
  platform: Track,
) -> Bool {
  joins(station, movement.route, line, platform)
    and movement.ends == movement.starts + station.routes[movement.route].seconds
}

pub spec fn touches(station: Station, movement: Movement, track: Track) -> Bool {
  station.routes.get(movement.route) is some(route) and is_on(route, track)
}

// The margin after a movement ends, and never the second that it starts.
pub spec fn clears_at(station: Station, movement: Movement) -> Int {
  max(movement.ends + station.margin_seconds, movement.starts + 1)
}
