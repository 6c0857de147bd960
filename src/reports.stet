// What the desk's record has to be, and what each report has to do to it. Only claims use these.

import ./crowd { Crowd }
import ./rules
import ./schedule { Closure }
import ./staff { Attendant, Duty, Job }
import ./station { Station, Track, Walk }
import ./visit { Departure, DividingService, Service, Stand, Time, Train, TrainId, Visit }
import ./walking { Change }

pub spec fn is_known(visits: [Visit], id: TrainId) -> Bool {
  any visit in visits { rules.carries(visit, id) }
}

pub spec fn share_no_id(visits: [Visit]) -> Bool {
  every i, a in visits {
    every j, b in visits {
      every p, first in a.trains {
        every q, second in b.trains {
          if first.id == second.id { i == j and p == q }
        }
      }
    }
  }
}

pub spec fn has_distinct_ids(visit: Visit) -> Bool {
  every p, first in visit.trains {
    every q, second in visit.trains { p == q or first.id != second.id }
  }
}

pub spec fn are_cancelled_once(cancelled: [Visit]) -> Bool {
  every i, a in cancelled {
    every j, b in cancelled {
      every train in a.trains { i == j or not rules.carries(b, train.id) }
    }
  }
}

pub spec fn share_no_train(cancelled: [Visit], visits: [Visit]) -> Bool {
  every visit in cancelled {
    every train in visit.trains { not is_known(visits, train.id) }
  }
}

// A service has a train, and one that's standing has at least one of its trains in.
pub spec fn is_whole(visit: Visit) -> Bool {
  visit.trains.size > 0
    and has_its_departures(visit)
    and if visit.stand is some(stand) {
      1 <= stand.train_count <= rules.inbound_count(visit) and stand.last_stops_at >= 0
    }
}

pub spec fn has_its_departures(visit: Visit) -> Bool {
  visit.departures.size == 1
    or (visit.trains.size > 1 and visit.departures.size == visit.trains.size)
}

pub spec fn are_listed_once(attendants: [Attendant]) -> Bool {
  every i, a in attendants {
    every j, b in attendants { i == j or a.id != b.id }
  }
}

pub spec fn is_track(station: Station, track: Track) -> Bool {
  rules.is_platform(station, track) or any route in station.routes { rules.is_on(route, track) }
}

// None of its trains is in, and its passengers are at `platform` and have been told nothing.
pub spec fn is_fresh(visit: Visit, platform: Track, trains_before: Int) -> Bool {
  visit.stand is none
    and not visit.had_boarders
    and visit.crowd.platform == platform
    and visit.crowd.changes.is_empty()
    and visit.crowd.gathered_at == 0
    and visit.proposal.platform == platform
    and visit.delays.announced.is_empty()
    and (every id: TrainId { visit.delays.last_for(id) == 0 })
    and visit.listing.trains_before == trains_before
    and visit.listing.ids == visit.trains.map(train => train.id)
}

pub spec fn runs_as(visit: Visit, service: Service) -> Bool {
  visit.trains == service.trains
    and visit.dwell_seconds == service.dwell_seconds
    and visit.departures.size == 1
    and is_timetabled(visit.departures[0], service.to_line, service.departure)
}

pub spec fn divides_as(visit: Visit, service: DividingService) -> Bool {
  visit.dwell_seconds == service.dwell_seconds
    and visit.trains.size == service.portions.size
    and visit.departures.size == service.portions.size
    and every at, portion in service.portions {
      train = visit.trains[at]
      is_timetabled(visit.departures[at], portion.to_line, portion.departure)
        and (train.from_line, train.arrival) == (service.from_line, service.arrival)
        and (train.id, train.metres) == (portion.id, portion.metres)
        and (train.riders, train.boarders) == (portion.riders, portion.boarders)
        and train.japanese_name == portion.japanese_name
        and train.english_name == portion.english_name
    }
}

spec fn is_timetabled(departure: Departure, to_line: Track, time: Time) -> Bool {
  departure.to_line == to_line and departure.timetabled == time and departure.revised == time
}

pub spec fn may_add(station: Station, visits: [Visit], visit: Visit) -> Bool {
  trains = visit.trains
  trains.size > 0
    and rules.is_platform(station, visit.crowd.platform)
    and (any platform in station.platforms { rules.suits(station, visit, platform.number) })
    and every at, train in trains {
      not is_known(visits, train.id) and every other in 0..at { trains[other].id != train.id }
    }
}

// Some of the added service's passengers were told something of the cancelled one.
pub spec fn amends(added: Visit, former: Visit) -> Bool {
  rules.was_told(former) and any train in added.trains { rules.carries(former, train.id) }
}

pub spec fn mixes_no_crowds(cancelled: [Visit], added: Visit) -> Bool {
  every former in cancelled {
    if amends(added, former) {
      every train in added.trains { rules.carries(former, train.id) }
    }
  }
}

// A service starts fresh, apart from what was announced of one that it amends. No change of
// platform is waiting to settle.
pub spec fn starts_as(added: Visit, fresh: Visit, cancelled: [Visit]) -> Bool {
  (added == fresh or any former in cancelled { amends(fresh, former) })
    and every former in cancelled {
      if amends(fresh, former) {
        keeps_reports(fresh, added)
          and added.crowd == former.crowd
          and added.proposal.platform == former.crowd.platform
          and added.delays == former.delays
      }
    }
}

// The cancellations lose the trains of a service that's been added, and go if they have no other.
// Those that are left keep their order.
pub spec fn lose_trains_of(before: [Visit], after: [Visit], added: Visit) -> Bool {
  left = before.filter(visit => visit.trains.any(train => not added.carries(train.id)))
  after.size == left.size and every at, visit in after { is_rest_of(left[at], visit, added) }
}

pub spec fn is_rest_of(before: Visit, after: Visit, added: Visit) -> Bool {
  after == Visit { ..before, trains: after.trains, departures: after.departures }
    and after.trains == before.trains.filter(train => not added.carries(train.id))
    and keeps_departures(before, after)
}

// Each train that's left has the departure that it had, and there are no others.
pub spec fn keeps_departures(before: Visit, after: Visit) -> Bool {
  has_its_departures(after) and every position, train in after.trains {
    any former, earlier in before.trains {
      earlier == train
        and after.departures.get(rules.departure_for(after, position))
          == before.departures.get(rules.departure_for(before, former))
    }
  }
}

pub spec fn keep_trains(before: [Visit], after: [Visit]) -> Bool {
  after.size == before.size and every at, visit in after { keeps_reports(before[at], visit) }
}

// Nothing has changed but what passengers have been told, or are about to be.
pub spec fn keeps_reports(before: Visit, after: Visit) -> Bool {
  after.trains == before.trains
    and after.departures.size == before.departures.size
    and (every at, departure in after.departures {
      departure == Departure { ..before.departures[at], clocks: departure.clocks }
    })
    and after.dwell_seconds == before.dwell_seconds
    and after.listing == before.listing
    and after.stand == before.stand
    and after.had_boarders == before.had_boarders
}

pub spec fn keeps_all_but_delays(before: Visit, after: Visit) -> Bool {
  keeps_reports(before, after) and after.crowd == before.crowd and after.proposal == before.proposal
}

// The train with this id is at `position` in the service at `at`.
pub spec fn is_at(visits: [Visit], id: TrainId, at: Int, position: Int) -> Bool {
  0 <= at < visits.size
    and 0 <= position < visits[at].trains.size
    and visits[at].trains[position].id == id
}

pub spec fn differ_only_at(before: [Visit], after: [Visit], at: Int) -> Bool {
  after.size == before.size
    and every other, visit in before { other == at or after[other] == visit }
}

pub spec fn differ_only_in_trains(before: Visit, after: Visit) -> Bool {
  after == Visit { ..before, trains: after.trains }
}

pub spec fn revises_arrival(before: Visit, after: Visit, position: Int, arrival: Time) -> Bool {
  trains = before.trains
  differ_only_in_trains(before, after)
    and 0 <= position < trains.size
    and after.trains == trains.with_item_at(position, Train { ..trains[position], arrival })
}

pub spec fn revises_departure(before: Visit, after: Visit, position: Int, revised: Time) -> Bool {
  departures = before.departures
  after == Visit { ..before, departures: after.departures }
    and 0 <= position < departures.size
    and after.departures
      == departures.with_item_at(position, Departure { ..departures[position], revised })
}

// The walk between the two platforms has the new time, and nothing else about the station changes.
pub spec fn revises_walk(
  before: Station,
  after: Station,
  a: Track,
  b: Track,
  seconds: u16,
) -> Bool {
  after == Station { ..before, walks: after.walks }
    and after.walks.size == before.walks.size
    and every at, walk in before.walks {
      after.walks[at]
        == if rules.links(walk, a, b) { Walk { ..walk, step_free_seconds: seconds } } else { walk }
    }
}

// A walk that isn't over takes the station's time if that's longer, and nothing else changes.
pub spec fn lengthen_walks(station: Station, before: [Change], after: [Change], now: Int) -> Bool {
  after.size == before.size and every at, change in before {
    walk_seconds = max(change.walk_seconds, rules.walk_seconds(station, change.from, change.to))
    after[at]
      == if rules.is_over(before, at, now) { change } else { Change { ..change, walk_seconds } }
  }
}

pub spec fn slows_crowd(station: Station, before: Crowd, after: Crowd, now: Int) -> Bool {
  after.platform == before.platform and lengthen_walks(station, before.changes, after.changes, now)
}

pub spec fn slow_crowds(station: Station, before: [Visit], after: [Visit], now: Int) -> Bool {
  after.size == before.size and every at, visit in after {
    visit == Visit { ..before[at], crowd: visit.crowd }
      and slows_crowd(station, before[at].crowd, visit.crowd, now)
  }
}

pub spec fn slow_attendants(
  station: Station,
  before: [Attendant],
  after: [Attendant],
  now: Int,
) -> Bool {
  after.size == before.size and every at, attendant in after {
    attendant == Attendant { ..before[at], changes: attendant.changes }
      and lengthen_walks(station, before[at].changes, attendant.changes, now)
  }
}

// It's dated no more than 600 seconds after the last advice, and no more than 3,600 before it.
pub spec fn is_plausible(time: Time, last_advice: Time?) -> Bool {
  if last_advice is some(now) { time <= now + 600 and now <= time + 3600 }
}

// A train that's outside can be let into a platform that it has a route to, if its partners are
// there, or if none of them is in and the platform is empty.
pub spec fn may_enter(
  station: Station,
  visits: [Visit],
  visit: Visit,
  position: Int,
  platform: Track,
) -> Bool {
  is_welcome = match visit.stand {
    some(stand) => stand.platform == platform
    none => every other in visits { other.stand?.platform != platform }
  }

  is_welcome
    and rules.trains_in(visit) <= position < visit.trains.size
    and rules.has_route(station, visit.trains[position].from_line, platform)
}

// The train goes behind those that are in, and the service is at rest once all of those are.
pub spec fn lets_in(
  before: Visit,
  after: Visit,
  position: Int,
  platform: Track,
  stops_at: Int,
) -> Bool {
  trains = before.trains
  count = rules.trains_in(before)
  stand = after.stand else return false
  differ_only_in_trains(Visit { ..before, stand }, after)
    and count <= position < trains.size
    and after.trains
      == trains[..count] + [trains[position]] + trains[count..position] + trains[position + 1..]
    and stand.platform == platform
    and stand.train_count == count + 1
    and stand.last_stops_at == max(stops_at, before.stand?.last_stops_at else stops_at)
}

// All of the service is in, and the train at `position` has a route out.
pub spec fn may_depart(station: Station, visit: Visit, position: Int) -> Bool {
  visit.stand is some(stand)
    and stand.train_count == rules.inbound_count(visit)
    and visit.departures.get(rules.departure_for(visit, position)) is some(departure)
    and rules.has_route(station, departure.to_line, stand.platform)
}

// The rest keep their order, and all that's known of them.
pub spec fn loses_portion(before: Visit, after: Visit, position: Int) -> Bool {
  0 <= position < min(before.trains.size, before.departures.size)
    and after == Visit {
      ..before,
      trains: after.trains,
      departures: after.departures,
      had_boarders: before.had_boarders or before.trains[position].boarders > 0,
    }
    and after.trains == before.trains.without(position)
    and after.departures == before.departures.without(position)
}

// Just the tracks of the route are added, each until the margin after the movement has passed.
pub spec fn keeps_tracks(
  station: Station,
  before: [Closure],
  after: [Closure],
  route: Int,
  starts: Time,
) -> Bool {
  way = station.routes.get(route) else return false
  until = starts + max(1, way.seconds + station.margin_seconds)
  before.is_prefix_of(after)
    and (every closure in after[before.size..] {
      rules.is_on(way, closure.track) and closure.until == until
    })
    and every track: Track {
      if rules.is_on(way, track) {
        any closure in after { closure.track == track and closure.until == until }
      }
    }
}

// It lasts no longer than a movement that starts ten minutes from now would need.
pub spec fn clears_soon(station: Station, closure: Closure, now: Time) -> Bool {
  closure.until is some(until) and any route in station.routes {
    until <= now + 600 + max(1, route.seconds + station.margin_seconds)
  }
}

pub spec fn parts(before: Visit, rest: Visit, alone: Visit, position: Int) -> Bool {
  trains = before.trains
  differ_only_in_trains(before, rest)
    and differ_only_in_trains(Visit { ..before, stand: none }, alone)
    and 0 <= position < trains.size
    and rest.trains == trains.without(position)
    and alone.trains == [trains[position]]
}

// A job is named after its service's first train, which a report can change. Whoever had one of
// these duties for the service still has it. Nobody else is affected, unless their job is left over
// from an earlier service of the new name.
pub spec fn keep_jobs(
  before: [Attendant],
  after: [Attendant],
  duties: [Duty],
  from: TrainId,
  to: TrainId,
) -> Bool {
  after.size == before.size and every at, attendant in before {
    kept = match attendant.job {
      some(job) if duties.has(job.duty) and job.train == from => some(Job { ..job, train: to })
      some(job) if duties.has(job.duty) and job.train == to => none
      else => attendant.job
    }

    after[at] == Attendant { ..attendant, job: kept }
  }
}
