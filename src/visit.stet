// A service as the timetable has it, and what has become of it since.

import ./crowd { Crowd }
import ./delays { DelayClocks, Delays }
import ./reports
import ./rules
import ./station { Station, Track }

// Seconds on the caller's clock. Times that the library works out are Ints, on the same clock.
pub type Time = u32

pub type TrainId = u32

pub data Train {
  id: TrainId,
  // What announcements call it.
  japanese_name: Text,
  english_name: Text,
  metres: u16,
  from_line: Track,
  // When it reaches the home signal, where it can be held outside the station.
  arrival: Time,
  // The people on board as it comes in.
  riders: u16,
  // The people who wait for it at the station.
  boarders: u16,
}

// One train, or several that come in one after another, couple and leave as one.
pub data Service {
  // In the order that they have to come in.
  trains: List<Train>,
  // The platform in the timetable, where passengers wait until they're told otherwise.
  platform: Track,
  to_line: Track,
  departure: Time,
  // The shortest stop after the last train is in, including the time to couple.
  dwell_seconds: u16,
}

// Part of a train that divides. It leaves as a train of its own.
pub data Portion {
  id: TrainId,
  // What announcements call it.
  japanese_name: Text,
  english_name: Text,
  metres: u16,
  // The people on board as it comes in.
  riders: u16,
  // The people who wait for it at the station.
  boarders: u16,
  to_line: Track,
  departure: Time,
}

// One train that comes in, divides, and leaves as two or more.
pub data DividingService {
  // In the order that they have to leave.
  portions: List<Portion>,
  from_line: Track,
  // When it reaches the home signal, where it can be held outside the station.
  arrival: Time,
  // The platform in the timetable, where passengers wait until they're told otherwise.
  platform: Track,
  // The shortest stop before any portion leaves, including the time to divide.
  dwell_seconds: u16,
}

// The first `train_count` of a service's inbound trains have been signalled into a platform.
pub data Stand { platform: Track, train_count: Size, last_stops_at: Int }

// The platform that the plan has given a service ever since a certain time.
pub data Proposal { platform: Track, since: Int }

pub data Departure {
  to_line: Track,
  timetabled: Time,
  // As the simulator last revised it.
  revised: Time,
  clocks: DelayClocks = DelayClocks {},
}

pub fn Departure.new(to_line: Track, timetabled: Time) -> Departure {
  Departure { to_line, timetabled, revised: timetabled }
}

pub fn Departure.earliest(self) -> Time { max(@timetabled, @revised) }

// How a service was added: after `trains_before` other trains, and with these of its own. A train
// keeps this if it's uncoupled, and with it its place on its line.
pub data Listing { trains_before: Size, ids: List<TrainId> }

pub data Visit {
  // The trains that couple, or the portions that haven't left.
  trains: List<Train>,
  // One for all of the trains, or else one for each portion.
  departures: List<Departure>,
  dwell_seconds: u16,
  listing: Listing,
  stand: Stand? = none,
  crowd: Crowd,
  proposal: Proposal,
  delays: Delays = Delays.new(),
  // Whether a portion that has left had any boarders. The jobs for a moved crowd outlast it.
  had_boarders: Bool = false,
}

pub fn Visit.new(take service: Service, trains_before: Size = 0) -> Visit {
  claim reports.is_fresh(result, old service.platform, trains_before)
  claim reports.runs_as(result, old service)

  departures: List<Departure> = [Departure.new(service.to_line, service.departure)]
  fresh(service.trains, departures, service.platform, service.dwell_seconds, trains_before)
}

pub fn Visit.dividing(service: DividingService, trains_before: Size = 0) -> Visit {
  claim reports.is_fresh(result, service.platform, trains_before)
  claim reports.divides_as(result, service)

  trains = service.portions.map(portion => Train {
    id: portion.id,
    japanese_name: portion.japanese_name,
    english_name: portion.english_name,
    metres: portion.metres,
    from_line: service.from_line,
    arrival: service.arrival,
    riders: portion.riders,
    boarders: portion.boarders,
  })

  departures = service.portions.map(portion => Departure.new(portion.to_line, portion.departure))
  fresh(trains, departures, service.platform, service.dwell_seconds, trains_before)
}

fn fresh(
  take trains: List<Train>,
  take departures: List<Departure>,
  platform: Track,
  dwell_seconds: u16,
  trains_before: Size,
) -> Visit {
  listing = Listing { trains_before, ids: trains.map(train => train.id) }
  proposal = Proposal { platform, since: 0 }
  Visit { trains, departures, dwell_seconds, listing, crowd: Crowd.new(platform), proposal }
}

// Whether a new service has a train of this cancelled one, whose passengers were told something.
pub fn Visit.hands_over_to(self, added: Visit) -> Bool {
  was_told = not @crowd.changes.is_empty() or not @delays.announced.is_empty()
  was_told and added.trains.any(train => @carries(train.id))
}

// Takes out of a cancelled service the trains that have been added again.
pub fn Visit.remove_trains_of(edit self, added: Visit) {
  proved require reports.has_its_departures(self)
  claim reports.is_rest_of(old self, self, added)

  for position in reverse 0..@trains.size {
    invariant @trains
      == (old @trains)[..position]
        + (old @trains)[position..].filter(train => not added.carries(train.id))
    invariant reports.keeps_departures(old self, self)

    if added.carries(@trains[position].id) { @remove_train(position) }
  }
}

// Takes over what a cancelled service's passengers were told. Further news has to settle afresh.
pub fn Visit.take_over(edit self, former: Visit) {
  claim reports.keeps_reports(old self, self)
  claim @crowd == former.crowd
    and @delays == former.delays
    and @proposal.platform == former.crowd.platform

  @crowd = former.crowd
  @proposal.platform = former.crowd.platform
  @delays = former.delays
  for position, edit departure in @departures {
    departure.clocks.forecast.minutes = former.delays.last_for(@trains[position].id)
  }
}

// A service goes by the id of its first train.
pub fn Visit.id(self) -> TrainId { @trains[0].id }

pub fn Visit.carries(self, id: TrainId) -> Bool { @trains.any(train => train.id == id) }

// Returns how many trains were added before the one at `position`.
pub fn Visit.rank(self, position: Size) -> Int {
  place = @listing.ids.find(@trains[position].id) else panic("each train was listed")
  @listing.trains_before + place
}

pub fn Visit.entered_count(self) -> Size { @stand?.train_count else 0 }

// Once only one portion remains, it's a train like any other.
pub fn Visit.divides(self) -> Bool { @departures.size > 1 }

// Returns the trains that each have an entry. The first portion stands for the rest on the way in.
pub fn Visit.inbound(self) -> [Train] {
  if @divides() { @trains[..1] } else { @trains }
}

// Returns the trains that leave by one of the departures.
pub fn Visit.outbound(self, position: Size) -> [Train] {
  if @divides() { @trains[position..=position] } else { @trains }
}

// Returns the position of the inbound train that brings in the train at `position`.
pub fn Visit.entry_for(self, position: Size) -> Size {
  if @divides() { 0 } else { position }
}

// Returns the position of the departure that takes out the train at `position`.
pub fn Visit.departure_for(self, position: Size) -> Size {
  if @divides() { position } else { 0 }
}

// A portion's departure goes with it.
pub fn Visit.remove_train(edit self, position: Size) {
  if @divides() { _ = @departures.remove(position) }
  _ = @trains.remove(position)
}

// Returns the inbound trains that are still outside the station.
pub fn Visit.awaited(self) -> [Train] { @inbound()[@entered_count()..] }

// Any of its trains counts, since one that's waiting for a partner holds up its line.
pub fn Visit.arrives_by(self, time: Int) -> Bool {
  @stand is not none or @inbound().any(train => train.arrival <= time)
}

pub fn Visit.boarders(self) -> Int { @trains.sum(train => Int(train.boarders)) }

// Counts the riders and the boarders who leave by one of the departures.
pub fn Visit.people_leaving(self, position: Size) -> Int {
  @outbound(position).sum(train => Int(train.riders) + train.boarders)
}

// Of several trains that could leave in the same second, the one with the lowest rank goes first.
pub type LeavingRank = (Int, Time, Track)

// That's the one with the most people, then the one that's timetabled first, and then the one at
// the lower-numbered platform.
pub fn Visit.leaving_rank(self, position: Size, platform: Track) -> LeavingRank {
  (-@people_leaving(position), @departures[position].timetabled, platform)
}

// A platform that a service can use, with the routes that it would take.
pub data Berth {
  platform: Track,
  // A position in the station's routes for each train that's still outside.
  ways_in: List<Size>,
  // And one for each departure. The first is kept apart, so that most berths need no second list.
  way_out: Size,
  rear_ways_out: List<Size>,
  // The step-free walk from where the passengers are waiting.
  walk_seconds: u16,
  crosses_bridge: Bool,
}

// Takes a position in the visit's departures.
pub fn Berth.way_out_at(self, position: Size) -> Size {
  claim result == rules.way_out_of(self, position)

  if position == 0 { @way_out } else { @rear_ways_out[position - 1] }
}

pub spec fn Visit.can_use(self, station: Station, berth: Berth) -> Bool {
  rules.suits(station, self, berth.platform)
    and berth.rear_ways_out.size + 1 == @departures.size
    and (every position, departure in @departures {
      rules.joins(station, rules.way_out_of(berth, position), departure.to_line, berth.platform)
    })
    and rules.trains_in(self) + berth.ways_in.size == rules.inbound_count(self)
    and berth.walk_seconds == rules.walk_seconds(station, @crowd.platform, berth.platform)
    and every at, route in berth.ways_in {
      rules.joins(station, route, @trains[rules.trains_in(self) + at].from_line, berth.platform)
    }
}

pub spec fn Visit.has_every_berth(self, station: Station, berths: [Berth]) -> Bool {
  every platform in station.platforms {
    if rules.suits(station, self, platform.number)
        and (@stand?.platform else platform.number) == platform.number {
      any berth in berths { berth.platform == platform.number }
    }
  }
}

// Returns the platforms that are long enough for the whole service, and that have routes in and
// out for it. Once a train is in, its platform is the only candidate.
pub fn Visit.berths(self, station: Station) -> List<Berth> {
  claim every berth in result { @can_use(station, berth) }
  claim @has_every_berth(station, result)

  metres = @trains.sum(train => Int(train.metres))
  station.platforms.filter_map(platform => {
    if platform.metres < metres { return none }
    if @stand is some(stand) and stand.platform != platform.number { return none }
    @berth_at(station, platform.number)
  })
}

// Whether the service was signalled into a platform that doesn't suit it.
pub fn Visit.is_misplaced(self, station: Station) -> Bool {
  claim result == rules.is_misplaced(station, self)

  @stand is not none and @berths(station).is_empty()
}

fn Visit.berth_at(self, station: Station, platform: Track) -> Berth? {
  claim if rules.suits(station, self, platform) { result is not none }
  claim if result is some(berth) {
    berth.platform == platform
      and if rules.is_long_enough(station, self, platform) { @can_use(station, berth) }
  }

  var ways_in = List<Size>()
  for train in @awaited() {
    ways_in.push(try station.find_route(train.from_line, platform))
  }

  way_out = try station.find_route(@departures[0].to_line, platform)
  var rear_ways_out = List<Size>()
  for departure in @departures[1..] {
    rear_ways_out.push(try station.find_route(departure.to_line, platform))
  }

  walk = station.walk(@crowd.platform, platform)
  Berth {
    platform,
    ways_in,
    way_out,
    rear_ways_out,
    walk_seconds: walk.step_free_seconds,
    crosses_bridge: walk.crosses_bridge,
  }
}
