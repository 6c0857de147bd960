// Builds a plan one movement at a time, each at the earliest moment that's safe. A movement only
// ever goes after those already on its tracks, so one time for each track is enough to keep them
// apart. Which movement comes next is for the dispatcher to say.

import ./policy { Policy }
import ./rules
import ./station { Route, Station, Track }
import ./visit { Berth, Departure, TrainId, Visit }

// A train's run over one of the station's routes, which is given by its position.
pub data Movement { train: TrainId, route: Size, starts: Int, ends: Int }

// The plan for a portion that leaves after another. It has no exit if the one ahead has none.
pub data RearPortion { train: TrainId, exit: Movement? }

// The plan for one service. It occupies its platform from its first entry until its last exit ends.
pub data Assignment {
  // The service's first train, or its first remaining portion.
  train: TrainId,
  // None if it has to wait outside until further notice.
  platform: Track?,
  // Whether a train of the service has already been signalled in.
  is_standing: Bool,
  // When to signal in each train that's still outside. One that has no way in is left out.
  entries: List<Movement>,
  // Its start is the departure. None if the service can't leave until further notice. If the
  // service divides, this is for its first remaining portion.
  exit: Movement?,
  // The other remaining portions, in leaving order. It's empty unless the service divides.
  rear_portions: List<RearPortion>,
}

// Takes a position in the visit's departures.
pub fn Assignment.exit_at(self, position: Size) -> Movement? {
  claim result == rules.exit_of(self, position)

  if position == 0 { @exit } else { @rear_portions[position - 1].exit }
}

// Returns the position of the first departure that has no exit.
pub fn Assignment.next_out(self) -> Size? {
  claim (result is none) == rules.vacates(self)
  claim if result is some(position) { position == rules.next_out(self) }

  if @exit is none { return 0 }
  (try @rear_portions.find_where(portion => portion.exit is none)) + 1
}

pub fn Assignment.last_planned_exit(self) -> Movement? {
  claim result == rules.exit_of(self, rules.next_out(self) - 1)

  count = @next_out() else (@rear_portions.size + 1)
  if count == 0 { none } else { @exit_at(count - 1) }
}

// Returns when the last of the visit's trains stops, of those that are in or have an entry.
pub fn Assignment.last_stops_at(self, visit: Visit) -> Int {
  claim result == rules.last_stops_at(visit, @entries)

  var time = visit.stand?.last_stops_at else 0
  for entry in @entries { time = max(time, entry.ends) }

  time
}

// Returns when its last planned movement starts. It has to have an entry.
pub fn Assignment.last_moves_at(self) -> Int {
  (@last_planned_exit() else @entries[@entries.size - 1]).starts
}

// A track that can't be used before `until`, or at all if that's none.
pub data Closure { track: Track, until: Int? }

pub type Schedule {
  pub readonly now: Int,
  pub readonly closures: List<Closure>,
  policy: Policy,
  // One for each visit, in the same order.
  pub readonly assignments: List<Assignment>,
  // For each track, when the next movement may start on it. None if it's closed for good.
  free_at: List<Int?>,
  // For each platform's track, the visit that's there and doesn't have all its exits yet.
  holders: List<Size?>,
}
  claim every free_at in @free_at { (free_at else @now) >= @now }

// Whether a track can't be given to another movement before `time`.
spec fn Schedule.is_busy_until(self, track: Track, time: Int) -> Bool {
  track < @free_at.size and if @free_at[track] is some(free) { time <= free }
}

// Each service has its platform held for it until it has all its exits, and then reserved until
// those end.
pub spec fn Schedule.keeps_platforms(self, station: Station) -> Bool {
  rules.share_no_platform(station, @assignments) and every assignment in @assignments {
    if assignment.platform is some(platform) {
      (rules.vacates(assignment) or (platform < @holders.size and @holders[platform] is not none))
        and every position in 0..=assignment.rear_portions.size {
          if rules.exit_of(assignment, position) is some(exit) {
            @is_busy_until(platform, exit.ends + station.margin_seconds)
          }
        }
    }
  }
}

pub spec fn Schedule.keeps_routes(self, station: Station) -> Bool {
  rules.never_cross(station, @assignments) and every assignment in @assignments {
    every movement: Movement, track: Track {
      if rules.has_movement(assignment, movement) and rules.touches(station, movement, track) {
        @is_busy_until(track, rules.clears_at(station, movement))
      }
    }
  }
}

pub spec fn Schedule.keeps_closures(self, station: Station) -> Bool {
  rules.avoid(station, @assignments, @closures) and @is_shut_by_closures()
}

pub spec fn Schedule.is_shut_by_closures(self) -> Bool {
  every closure in @closures {
    closure.track < @free_at.size and is_closed(@free_at[closure.track], closure)
  }
}

// A track is only closed for good by a closure that has no end, and a platform is only held by the
// service that's there.
pub spec fn Schedule.withholds_nothing(self) -> Bool {
  is_closed_with_cause(@free_at, @closures)
    and (every platform, holder in @holders {
      if holder is some(at) {
        at < @assignments.size
          and @assignments[at].platform == platform
          and not rules.vacates(@assignments[at])
      }
    })
    and every at, assignment in @assignments {
      if assignment.platform is some(platform) and not rules.vacates(assignment) {
        platform < @holders.size and @holders[platform] == at
      }
    }
}

spec fn is_closed_with_cause(free_at: [Int?], closures: [Closure]) -> Bool {
  every track, free in free_at {
    if free is none {
      any closure in closures { closure.track == track and closure.until is none }
    }
  }
}

spec fn is_closed(free_at: Int?, closure: Closure) -> Bool {
  if free_at is some(free) { closure.until is some(until) and until <= free }
}

pub fn Schedule.new(
  station: Station,
  policy: Policy,
  visits: [Visit],
  closures: [Closure],
  now: Int,
) -> Schedule {
  claim result.now == now and result.closures == closures and result.assignments.size == visits.size
  claim every at, visit in visits { rules.serves(station, visit, result.assignments[at], now) }
  claim every assignment in result.assignments {
    assignment.entries == []
      and assignment.exit is none
      and every portion in assignment.rear_portions { portion.exit is none }
  }

  claim if rules.stand_apart(visits) {
    result.keeps_platforms(station) and result.withholds_nothing()
  }

  claim result.keeps_routes(station) and result.keeps_closures(station)

  track_count = station.track_count()
  var free_at = List<Int?>.filled(track_count, now)
  for closure in closures {
    free_at[closure.track] = later(free_at[closure.track], closure.until)
  }

  var holders = List<Size?>.filled(track_count, none), assignments = List<Assignment>()
  for at, visit in visits {
    platform = visit.stand?.platform
    if platform is some(track) { holders[track] = at }
    is_standing = platform is not none
    rear = visit.trains[1..visit.departures.size]
    assignments.push(Assignment {
      train: visit.id(),
      platform,
      is_standing,
      entries: [],
      exit: none,
      rear_portions: rear.map(train => RearPortion { train: train.id, exit: none }),
    })
  }

  Schedule { now, closures, policy, assignments, free_at, holders }
}

fn later(a: Int?, b: Int?) -> Int? { max(try a, try b) }

pub fn Schedule.holder(self, platform: Track) -> Size? {
  claim if @withholds_nothing() {
    (result is not none) == rules.is_taken(@assignments, platform)
      and every at, assignment in @assignments {
        (result == at) == (assignment.platform == platform and not rules.vacates(assignment))
      }
  }

  @holders[platform]
}

pub fn Schedule.is_free_before(self, track: Track, time: Int) -> Bool {
  @free_at[track] is some(free) and free < time
}

// Returns when every track of a route is free of movements and closures.
pub fn Schedule.clear_at(self, route: Route) -> Int? {
  claim if @withholds_nothing() and @is_shut_by_closures() {
    (result is not none) == rules.is_open(route, @closures)
  }

  claim if result is some(time) {
    every track: Track {
      if rules.is_on(route, track) {
        track < @free_at.size and @free_at[track] is some(free) and free <= time
      }
    }
  }

  var time = try later(@free_at[route.line], @free_at[route.platform])
  for track in route.via { time = max(time, try @free_at[track]) }
  time
}

// Returns how many of a visit's trains are in, or are planned to come in.
pub fn Schedule.trains_in(self, at: Size, visit: Visit) -> Size {
  visit.entered_count() + @assignments[at].entries.size
}

// Returns the earliest entry for the visit's next train, or none if it can't be planned yet.
pub fn Schedule.next_entry(
  self,
  station: Station,
  at: Size,
  visit: Visit,
  berth: Berth,
) -> Movement? {
  is_welcome = match @assignments[at].platform {
    some(platform) => platform == berth.platform
    none => @holders[berth.platform] is none
  }

  position = @assignments[at].entries.size
  if not is_welcome or position >= berth.ways_in.size { return none }
  train = visit.awaited()[position]
  route = berth.ways_in[position]
  starts = max(Int(train.arrival), try @clear_at(station.routes[route]))
  movement_on(station, train.id, route, starts)
}

// Returns the earliest exit for the visit's next departure, or none if it can't be planned yet.
pub fn Schedule.next_exit(
  self,
  station: Station,
  at: Size,
  visit: Visit,
  berth: Berth,
) -> Movement? {
  claim if result is some(exit) {
    station.routes.get(exit.route) is some(route)
      and exit.ends == exit.starts + route.seconds
      and every track: Track {
        if rules.is_on(route, track) {
          track < @free_at.size and @free_at[track] is some(free) and free <= exit.starts
        }
      }
  }

  claim if result is some(exit)
      and visit.can_use(station, berth)
      and rules.serves(station, visit, @assignments[at], @now) {
    next = rules.next_out(@assignments[at])
    visit.departures.get(next) is some(departure)
      and visit.trains.get(next)?.id == exit.train
      and rules.may_leave(station, visit, departure, @assignments[at], exit, @now)
  }

  assignment = @assignments[at]
  if assignment.platform != berth.platform { return none }
  position = try assignment.next_out()
  if assignment.entries.size < berth.ways_in.size { return none }

  ready_at = @ready_as_planned(visit, berth, assignment)
  route = berth.way_out_at(position)
  starts = try @earliest_exit(visit.departures[position], station.routes[route], ready_at)
  movement_on(station, visit.trains[position].id, route, starts)
}

// This and `ready_at` are the only places that say when a service can leave. Their callers differ
// in just two ways: whether the entries are planned or supposed, and whether the schedule has the
// movements so far or, like `Traffic.start`, only the closures.
//
// Returns when a departure could start by a route, or none if that's closed for good. `not_before`
// is when the service is ready, or when the portion ahead has cleared the platform.
pub fn Schedule.earliest_exit(self, departure: Departure, route: Route, not_before: Int) -> Int? {
  max(max(not_before, Int(departure.earliest())), try @clear_at(route))
}

// Returns when a service has stood for the dwell and its passengers have reached the berth, if its
// next train is signalled in at `enters_at` and its last stops at `stops_at`.
pub fn Schedule.ready_at(self, visit: Visit, berth: Berth, enters_at: Int, stops_at: Int) -> Int {
  announced_at = @policy.announces_at(visit, berth, enters_at, @now)
  max(stops_at + visit.dwell_seconds, visit.crowd.gathers_at(announced_at, berth.walk_seconds))
}

// Returns the same for a service's planned entries.
pub fn Schedule.ready_as_planned(self, visit: Visit, berth: Berth, assignment: Assignment) -> Int {
  enters_at = assignment.entries.first()?.starts else @now
  @ready_at(visit, berth, enters_at, assignment.last_stops_at(visit))
}

fn movement_on(station: Station, train: TrainId, route: Size, starts: Int) -> Movement {
  Movement { train, route, starts, ends: starts + station.routes[route].seconds }
}

// Plans the visit's next entry, and returns false if there's none to plan.
pub fn Schedule.enter(edit self, station: Station, at: Size, visit: Visit, berth: Berth) -> Bool {
  spec is_usable = visit.can_use(station, berth)
  spec was_served =
    at < (old @assignments).size and rules.serves(station, visit, (old @assignments)[at], old @now)

  claim @now == old @now
    and @closures == old @closures
    and @assignments.size == (old @assignments).size
  claim every other in 0..@assignments.size {
    other == at or @assignments[other] == (old @assignments)[other]
  }

  claim if is_usable and was_served { rules.serves(station, visit, @assignments[at], @now) }

  claim if is_usable and was_served and (old self).keeps_platforms(station) {
    @keeps_platforms(station)
  }

  claim if is_usable
      and was_served
      and (old self).keeps_routes(station)
      and rules.takes_turns(station, (old @assignments)[at], @now) {
    rules.takes_turns(station, @assignments[at], @now)
  }

  claim if is_usable and was_served and (old self).withholds_nothing() { @withholds_nothing() }
  claim if (old self).keeps_routes(station) { @keeps_routes(station) }
  claim if (old self).keeps_closures(station) { @keeps_closures(station) }

  // The entry goes after every other that's been planned from its line.
  claim if result { adds_entry((old @assignments)[at], @assignments[at]) }
  claim if result
      and (old self).keeps_routes(station)
      and @assignments[at].entries.last() is some(entry) {
    every assignment in old @assignments {
      every earlier in assignment.entries {
        if station.routes.get(earlier.route)?.line == station.routes[entry.route].line {
          earlier.starts < entry.starts
        }
      }
    }
  }

  entry = @next_entry(station, at, visit, berth) else return false
  reserve(edit @free_at, station.routes[entry.route], station.cleared_at(entry.route, entry.starts))
  @holders[berth.platform] = at
  @assignments[at].platform = berth.platform
  @assignments[at].entries.push(entry)
  true
}

spec fn adds_entry(before: Assignment, after: Assignment) -> Bool {
  after.entries.size == before.entries.size + 1 and before.entries.is_prefix_of(after.entries)
}

// Plans the visit's next exit, and returns false if there's none to plan.
pub fn Schedule.leave(edit self, station: Station, at: Size, visit: Visit, berth: Berth) -> Bool {
  spec is_usable = visit.can_use(station, berth)
  spec was_served =
    at < (old @assignments).size and rules.serves(station, visit, (old @assignments)[at], old @now)

  claim @now == old @now
    and @closures == old @closures
    and @assignments.size == (old @assignments).size
  claim every other in 0..@assignments.size {
    other == at or @assignments[other] == (old @assignments)[other]
  }

  claim if is_usable and was_served { rules.serves(station, visit, @assignments[at], @now) }

  claim if is_usable and was_served and (old self).keeps_platforms(station) {
    @keeps_platforms(station)
  }

  claim if is_usable
      and was_served
      and (old self).keeps_routes(station)
      and rules.takes_turns(station, (old @assignments)[at], @now) {
    rules.takes_turns(station, @assignments[at], @now)
  }

  claim if is_usable and was_served and (old self).withholds_nothing() { @withholds_nothing() }
  claim if (old self).keeps_routes(station) { @keeps_routes(station) }
  claim if (old self).keeps_closures(station) { @keeps_closures(station) }

  claim if result { @assignments[at].entries == (old @assignments)[at].entries }

  exit = @next_exit(station, at, visit, berth) else return false
  spec before = @assignments[at]
  prove if is_usable and was_served and @keeps_routes(station) {
    every movement: Movement {
      if rules.has_movement(before, movement) {
        rules.touches(station, movement, berth.platform)
          and rules.clears_at(station, movement) <= exit.starts
      }
    }
  }

  reserve(edit @free_at, station.routes[exit.route], station.cleared_at(exit.route, exit.starts))
  prove if is_closed_with_cause(old @free_at, @closures) {
    is_closed_with_cause(@free_at, @closures)
  }

  @assignments[at].add_exit(exit)
  prove every movement: Movement {
    rules.has_movement(@assignments[at], movement)
      == (movement == exit or rules.has_movement(before, movement))
  }

  if @assignments[at].next_out() is none { @holders[berth.platform] = none }
  true
}

fn Assignment.add_exit(edit self, exit: Movement) {
  spec next = rules.next_out(old self)

  claim self == Assignment { ..old self, exit: @exit, rear_portions: @rear_portions }
  claim @rear_portions.size == (old @rear_portions).size
    and every at, portion in @rear_portions { portion.train == (old @rear_portions)[at].train }
  claim next < rules.next_out(self) and every other: Int {
    rules.exit_of(self, other)
      == if other == next { some(exit) } else { rules.exit_of(old self, other) }
  }

  position = @next_out() else panic("a departure has no exit")
  if position == 0 { @exit = exit } else { @rear_portions[position - 1].exit = exit }
}

fn reserve(edit free_at: List<Int?>, route: Route, until: Int) {
  claim free_at.size == (old free_at).size
  claim every track: Track {
    if track < free_at.size {
      free_at[track] == if rules.is_on(route, track) { some(until) } else { (old free_at)[track] }
    }
  }

  free_at[route.line] = until
  free_at[route.platform] = until
  for track in route.via { free_at[track] = until }
}
