// Why the plainer statements of the rules follow from the exact ones.

part of rules

pub proof fn order_stops_overtaking(visits: [Visit], assignments: [Assignment]) {
  require keep_their_order(visits, assignments)
  require visits.size <= 1 << 48
  claim overtake_nobody(visits, assignments)

  prove every i, visit in visits {
    every p, train in visit.trains {
      if trains_in(visit) <= p < inbound_count(visit) {
        waits_on(visits, i, p, train.from_line)
          and due_at(visits, i, p) >= train.arrival
          and if p == trains_in(visit) { due_at(visits, i, p) == train.arrival }
      }
    }
  }
}

// A job names one service, which has no entry left to plan once its trains are all in.
pub proof fn done_couplings_need_nobody(
  station: Station,
  policy: Policy,
  attendants: [Attendant],
  visits: [Visit],
  assignments: [Assignment],
  now: Int,
) {
  require reports.share_no_id(visits), assignments.size == visits.size
  require every at, visit in visits {
    reports.is_whole(visit) and enters_in_order(station, visit, assignments[at])
  }

  require every attendant in attendants {
    if attendant.job is some(job) { is_needed(station, job, visits, assignments, policy, now) }
  }

  claim keep_nobody_waiting(attendants, visits, now)
}

// A line has only one route to a platform, so that route decides whether the way is open.
pub proof fn berth_has_the_ways(station: Station, closures: [Closure], visit: Visit, berth: Berth) {
  require is_well_laid_out(station), visit.can_use(station, berth)
  claim every position, departure in visit.departures {
    is_way_open(station, closures, departure.to_line, berth.platform)
      == is_open(station.routes[way_out_of(berth, position)], closures)
  }

  claim every at, route in berth.ways_in {
    is_way_open(station, closures, visit.trains[trains_in(visit) + at].from_line, berth.platform)
      == is_open(station.routes[route], closures)
  }

  claim are_ways_open(station, visit, closures, berth.platform)
    == ((every position in 0..visit.departures.size {
      is_open(station.routes[way_out_of(berth, position)], closures)
    }) and every route in berth.ways_in { is_open(station.routes[route], closures) })
}

// No platform is taken for good, so a train could only be left outside behind another that is, and
// the first of those would have nobody ahead of it.
pub proof fn all_get_through(
  station: Station,
  visits: [Visit],
  assignments: [Assignment],
  closures: [Closure],
  now: Int,
) {
  require is_untroubled(station, visits, closures),
    hold_none_back(station, visits, assignments, closures)
  require every at, visit in visits {
    serves(station, visit, assignments[at], now)
      and can_be_parted(station, visit)
      and can_come_in_whole(station, visit)
  }

  claim every assignment in assignments { vacates(assignment) }

  prove every at in 0..visits.size { assignments[at].platform is not none } by {
    gets_in(station, visits, assignments, closures, now, at)
  }
}

proof fn gets_in(
  station: Station,
  visits: [Visit],
  assignments: [Assignment],
  closures: [Closure],
  now: Int,
  at: Int,
) {
  require is_untroubled(station, visits, closures),
    hold_none_back(station, visits, assignments, closures)
  require every i, visit in visits {
    serves(station, visit, assignments[i], now)
      and can_be_parted(station, visit)
      and can_come_in_whole(station, visit)
  }

  require every assignment in assignments { assignment.platform is none or vacates(assignment) }

  require 0 <= at < visits.size
  decreases (due_at(visits, at, 0), rank_of(visits, at, 0), at)
  claim assignments[at].platform is not none

  if assignments[at].platform is not none { return }
  visit = visits[at]

  // It has a free platform to go to, so only a train that's ahead of it could keep it out.
  prove every platform in station.platforms {
    if suits(station, visit, platform.number) {
      gets_through(station, visit, closures, platform.number)
        and not is_taken(assignments, platform.number)
    }
  }

  prove every i: Size, p: Size, line: Track {
    if waits_on(visits, i, p, line) and is_ahead(visits, i, p, at, 0) {
      entry_of(visits, assignments, i, p) is not none
    }
  } by {
    gets_in(station, visits, assignments, closures, now, i)
  }
}
