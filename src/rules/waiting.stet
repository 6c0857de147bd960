// Rule 7, that no train is left waiting without cause.

part of rules

// The plan only ends when no service could make another movement.
pub spec fn hold_none_back(
  station: Station,
  visits: [Visit],
  assignments: [Assignment],
  closures: [Closure],
) -> Bool {
  assignments.size == visits.size and every at, visit in visits {
    not could_leave(station, visit, assignments[at], closures)
      and if could_enter(station, visit, assignments[at], assignments, closures) {
        is_behind_another(visits, assignments, at, next_in(visit, assignments[at]))
      }
  }
}

pub spec fn could_leave(
  station: Station,
  visit: Visit,
  assignment: Assignment,
  closures: [Closure],
) -> Bool {
  visit.departures.get(next_out(assignment)) is some(departure)
    and next_in(visit, assignment) == inbound_count(visit)
    and assignment.platform is some(platform)
    and suits(station, visit, platform)
    and is_way_open(station, closures, departure.to_line, platform)
}

// Its next train could join its partners, or take a free platform that the service can get through.
pub spec fn could_enter(
  station: Station,
  visit: Visit,
  assignment: Assignment,
  assignments: [Assignment],
  closures: [Closure],
) -> Bool {
  if next_in(visit, assignment) >= inbound_count(visit) { return false }
  train = visit.trains.get(next_in(visit, assignment)) else return false
  match assignment.platform {
    some(platform) =>
      suits(station, visit, platform) and is_way_open(station, closures, train.from_line, platform)
    none => any platform in station.platforms {
      not is_taken(assignments, platform.number)
        and gets_through(station, visit, closures, platform.number)
    }
  }
}

pub spec fn gets_through(
  station: Station,
  visit: Visit,
  closures: [Closure],
  platform: Track,
) -> Bool {
  suits(station, visit, platform) and are_ways_open(station, visit, closures, platform)
}

pub spec fn are_ways_open(
  station: Station,
  visit: Visit,
  closures: [Closure],
  platform: Track,
) -> Bool {
  trains = visit.trains
  (every departure in visit.departures {
    is_way_open(station, closures, departure.to_line, platform)
  })
    and every at in trains_in(visit)..inbound_count(visit) {
      is_way_open(station, closures, trains[at].from_line, platform)
    }
}

pub spec fn is_taken(assignments: [Assignment], platform: Track) -> Bool {
  any assignment in assignments { assignment.platform == platform and not vacates(assignment) }
}

pub spec fn is_way_open(
  station: Station,
  closures: [Closure],
  line: Track,
  platform: Track,
) -> Bool {
  any route in station.routes {
    route.line == line and route.platform == platform and is_open(route, closures)
  }
}

// A block that has an end only makes a train wait.
pub spec fn is_open(route: Route, closures: [Closure]) -> Bool {
  every closure in closures { closure.until is not none or not is_on(route, closure.track) }
}

pub spec fn is_behind_another(
  visits: [Visit],
  assignments: [Assignment],
  at: Int,
  position: Int,
) -> Bool {
  any i: Size, p: Size, line: Track {
    waits_on(visits, at, position, line)
      and waits_on(visits, i, p, line)
      and is_ahead(visits, i, p, at, position)
      and entry_of(visits, assignments, i, p) is none
  }
}

// The harm, in plainer terms: when every block has an end, no coupling is still to be made and no
// train was let into a platform that doesn't suit it, every service and portion has an exit.
pub spec fn is_untroubled(station: Station, visits: [Visit], closures: [Closure]) -> Bool {
  (every closure in closures { closure.until is not none }) and every visit in visits {
    match visit.stand {
      some(stand) =>
        stand.train_count == inbound_count(visit) and suits(station, visit, stand.platform)
      none => inbound_count(visit) == 1
    }
  }
}

// Each of its trains could use some platform by itself, as it has to if it's uncoupled.
pub spec fn can_be_parted(station: Station, visit: Visit) -> Bool {
  every train in visit.trains {
    every departure in visit.departures {
      has_a_platform(station, train.metres, train.from_line, departure.to_line)
    }
  }
}

// A train that divides can't be parted outside, so some platform has to suit all of it.
pub spec fn can_come_in_whole(station: Station, visit: Visit) -> Bool {
  if visit.departures.size > 1 and visit.stand is none {
    any platform in station.platforms { suits(station, visit, platform.number) }
  }
}

pub spec fn has_a_platform(
  station: Station,
  metres: Int,
  from_line: Track,
  to_line: Track,
) -> Bool {
  any platform in station.platforms {
    metres <= platform.metres
      and has_route(station, from_line, platform.number)
      and has_route(station, to_line, platform.number)
  }
}
