// Rules 1, 3 and 5, which are about one service: where it may go, and when it may leave.

part of rules

pub spec fn serves(station: Station, visit: Visit, assignment: Assignment, now: Int) -> Bool {
  is_named(visit, assignment)
    and is_placed(station, visit, assignment)
    and enters_in_order(station, visit, assignment)
    and every position, departure in visit.departures {
      if exit_of(assignment, position) is some(exit) {
        visit.trains.get(position)?.id == exit.train
          and position < next_out(assignment)
          and may_leave(station, visit, departure, assignment, exit, now)
      }
    }
}

// It lists each remaining portion, in order.
pub spec fn is_named(visit: Visit, assignment: Assignment) -> Bool {
  visit.trains.first()?.id == assignment.train
    and assignment.rear_portions.size + 1 == visit.departures.size
    and every at, portion in assignment.rear_portions {
      visit.trains.get(at + 1)?.id == portion.train
    }
}

// Rule 1. A train that's in stays where it is, and any movement is to or from a platform that
// suits.
pub spec fn is_placed(station: Station, visit: Visit, assignment: Assignment) -> Bool {
  moves = assignment.entries.size > 0 or assignment.exit is not none
  is_where_it_is = match visit.stand {
    some(stand) => assignment.is_standing and assignment.platform == stand.platform
    none => not assignment.is_standing
      and (assignment.platform is not none) == (assignment.entries.size > 0)
  }

  is_where_it_is
    and if moves {
      assignment.platform is some(platform) and suits(station, visit, platform)
    }
}

// The platform holds all of the service's trains end to end, and has routes in and out for them.
pub spec fn suits(station: Station, visit: Visit, number: Track) -> Bool {
  trains = visit.trains
  is_long_enough(station, visit, number)
    and (every departure in visit.departures { has_route(station, departure.to_line, number) })
    and every at in trains_in(visit)..inbound_count(visit) {
      has_route(station, trains[at].from_line, number)
    }
}

pub spec fn is_long_enough(station: Station, visit: Visit, number: Track) -> Bool {
  any platform in station.platforms {
    platform.number == number and visit.trains.sum(train => Int(train.metres)) <= platform.metres
  }
}

pub spec fn is_misplaced(station: Station, visit: Visit) -> Bool {
  visit.stand is some(stand) and not suits(station, visit, stand.platform)
}

pub spec fn enters_in_order(station: Station, visit: Visit, assignment: Assignment) -> Bool {
  every at, entry in assignment.entries {
    trains_in(visit) + at < inbound_count(visit)
      and visit.trains.get(trains_in(visit) + at) is some(train)
      and entry.train == train.id
      and entry.starts >= train.arrival
      and assignment.platform is some(platform)
      and runs_between(station, entry, train.from_line, platform)
  }
}

// Rules 3 and 5. All of its trains are in and have stood their time, it isn't early, and its
// passengers have had time to finish every walk that's been announced, and then the one that has
// yet to be.
pub spec fn may_leave(
  station: Station,
  visit: Visit,
  departure: Departure,
  assignment: Assignment,
  exit: Movement,
  now: Int,
) -> Bool {
  platform = assignment.platform else return false
  dwell = visit.dwell_seconds
  crowd = visit.crowd
  runs_between(station, exit, departure.to_line, platform)
    and trains_in(visit) + assignment.entries.size == inbound_count(visit)
    and exit.starts >= departure.timetabled
    and exit.starts >= departure.revised
    and exit.starts >= max(crowd.gathered_at, now) + walk_seconds(station, crowd.platform, platform)
    and (if visit.stand is some(stand) { exit.starts >= stand.last_stops_at + dwell })
    and every entry in assignment.entries { exit.starts >= entry.ends + dwell }
}

// When someone has made each of these changes in turn, beginning none before it's announced.
pub spec fn walks_end(changes: [Change]) -> Int {
  claim result >= 0
  claim every change in changes { change.announced_at + change.walk_seconds <= result }

  last = changes.last() else return 0
  max(walks_end(changes[..changes.size - 1]), last.announced_at) + last.walk_seconds
}

pub spec fn is_over(changes: [Change], at: Int, now: Int) -> Bool {
  0 <= at < changes.size and walks_end(changes[..at + 1]) <= now
}

// Each walk that isn't over is given at least the time that the station now has for it.
pub spec fn allow_for_walks(station: Station, changes: [Change], now: Int) -> Bool {
  every at, change in changes {
    is_over(changes, at, now)
      or change.walk_seconds >= walk_seconds(station, change.from, change.to)
  }
}

pub spec fn have_true_walks(station: Station, visits: [Visit], now: Int) -> Bool {
  every visit in visits { allow_for_walks(station, visit.crowd.changes, now) }
}
