// Chooses platforms for late trains, and tells station staff what to announce.
//
// The simulator reports what happens to a Desk, and asks it for advice every few seconds. A report
// that's refused changes nothing.

import ./src/dispatch { Traffic }
import ./src/policy { Policy }
import ./src/schedule { Assignment, Closure }
import ./src/station { BadStation, Station, Track }
import ./src/visit { Service, Time, TrainId, Visit }

pub type Desk {
  station: Station,
  policy: Policy,
  // The services that have been added and haven't left, in the order that they were added.
  visits: List<Visit> = [],
  blocks: List<Closure> = [],
  // The time of the last advice.
  now: Time = 0,
}

pub type Refusal =
  | no_trains
  | repeated_train
  | unknown_train
  | unknown_platform
  | unknown_track
  | no_platform_suits
  | clock_went_back

pub data Advice {
  // One for each service that hasn't left, in the order that they were added.
  assignments: List<Assignment>,
}

export fn default_policy() -> Policy { Policy {} }

export fn Desk.new(station: Station, policy: Policy) -> Desk fails BadStation {
  station.check()
  Desk { station, policy }
}

// Adds a service from the timetable. If its own platform doesn't suit it, it will be moved.
export fn Desk.add(edit self, service: Service) fails Refusal {
  if service.trains.is_empty() { fail :no_trains }
  for at, train in service.trains {
    is_repeated = service.trains[..at].any(other => other.id == train.id)
    if is_repeated or @find(train.id) is not none { fail :repeated_train }
  }

  if not @station.has_platform(service.platform) { fail :unknown_platform }
  visit = Visit.new(service)
  if visit.berths(@station).is_empty() { fail :no_platform_suits }
  @visits.push(visit)
}

// Says when a train is now expected at the home signal.
export fn Desk.revise_arrival(edit self, train: TrainId, arrival: Time) fails Refusal {
  (at, position) = @find(train) else fail :unknown_train
  @visits[at].service.trains[position].arrival = arrival
}

// Says when a train's service will be ready to leave. It never leaves before its timetabled time.
export fn Desk.revise_departure(edit self, train: TrainId, departure: Time) fails Refusal {
  (at, _) = @find(train) else fail :unknown_train
  @visits[at].revised_departure = departure
}

// Blocks a track until a time, or until further notice. This replaces any earlier block of it.
export fn Desk.block(edit self, track: Track, until: Time?) fails Refusal {
  @unblock(track)
  @blocks.push(Closure { track, until: until.map(time => Int(time)) })
}

export fn Desk.unblock(edit self, track: Track) fails Refusal {
  if not @station.has_track(track) { fail :unknown_track }
  @blocks.retain(block => block.track != track)
}

// Plans every service from `now` on.
export fn Desk.advise(edit self, now: Time) -> Advice fails Refusal {
  if now < @now { fail :clock_went_back }
  @now = now
  assignments = Traffic.new(@station, @policy, @visits, @blocks, now).dispatch().assignments
  Advice { assignments }
}

// Returns the position of a train's visit, and its position in that service.
fn Desk.find(self, train: TrainId) -> (Size, Size)? {
  for at, visit in @visits {
    if visit.service.trains.find_where(each => each.id == train) is some(position) {
      return (at, position)
    }
  }

  none
}
