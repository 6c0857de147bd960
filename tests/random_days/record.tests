// The Watcher makes each report to a desk, and keeps its own record of what was reported and
// announced. Neither it nor the checks that read it call any of the library's logic.

import ../../reassigner { Desk, Refusal }
import ../../src/policy { Policy }
import ../../src/schedule { Assignment, Movement }
import ../../src/staff { AttendantId, Duty, Job }
import ../../src/station { Platform, Station, Track, Walk }
import ../../src/visit { Service, Train }

pub data Watcher {
  station: Station,
  policy: Policy,
  desk: Desk,
  services: List<Watched> = [],
  // The cancelled services whose passengers are still waiting, in the order of cancelling.
  cancelled: List<Watched> = [],
  blocks: Map<Track, Int?> = Map(),
  attendants: List<Attendant> = [],
  // The movements that have been reported.
  past: List<Movement> = [],
  now: Int = 0,
  advised_at: Int = 0,
  // The id of each train that has been added, in order.
  added: List<u32> = [],
}

// The first `entered` trains of the service stand at `stands_at`. If it divides, its trains are the
// remaining portions, and count as one on the way in.
pub data Watched {
  trains: List<Train>,
  divides: Bool,
  dwell_seconds: u16,
  // By the id of each train.
  legs: Map<u32, Leg>,
  told: Track,
  // Where the passengers were before the last change that they were told of.
  told_before: Track? = none,
  entered: Int = 0,
  stands_at: Track? = none,
  stops_at: Int = 0,
  // A passenger who follows each announcement in turn, and so ends up at `told`.
  walker: Walker = Walker {},
  planned: Track,
  planned_since: Int = 0,
  has_heard: Bool = false,
  // The portions that have left.
  gone: List<Train> = [],
}

// How one train goes on from the station.
pub data Leg {
  to_line: Track,
  departure: Int,
  not_before: Int,
  // The last delay that was announced, and the one in each piece of advice since.
  told_minutes: Int? = 0,
  forecasts: List<Forecast> = [],
}

// `minutes` is none if the service had no departure. It was notable if it differed from what had
// been said of the train that was then the first of that departure.
pub data Forecast { made_at: Int, minutes: Int?, was_notable: Bool }

pub data Attendant {
  id: AttendantId,
  platform: Track,
  walker: Walker = Walker {},
  job: Job? = none,
}

// Every walk that someone has been sent on, in order.
pub data Walker { trips: List<Trip> = [] }

pub data Trip { from: Track, to: Track, starts: Int, ends: Int }

pub fn Walker.arrives(self) -> Int { @trips.last()?.ends else 0 }

pub fn Walker.send(edit self, station: Station, from: Track, to: Track, now: Int) {
  starts = max(@arrives(), now)
  @trips.push(Trip { from, to, starts, ends: starts + step_free_seconds(station, from, to) })
}

// A trip on the revised walk that wasn't over at the last advice takes the new time if that's
// longer, and the trips after it are put back.
fn Walker.allow_for_revision(edit self, revised: Walk, advised_at: Int) {
  var free_at = 0
  for edit trip in @trips {
    if trip.ends <= advised_at { continue }
    wait = max(0, free_at - trip.starts)
    (trip.starts, trip.ends) = (trip.starts + wait, trip.ends + wait)
    if is_between(revised, trip.from, trip.to) {
      trip.ends = max(trip.ends, trip.starts + revised.step_free_seconds)
    }

    free_at = trip.ends
  }
}

pub fn watched_of(service: Service) -> Watched {
  departure = service.departure
  Watched {
    trains: service.trains,
    divides: false,
    dwell_seconds: service.dwell_seconds,
    legs: Map.of(
      service.trains,
      train => (train.id, Leg { to_line: service.to_line, departure, not_before: departure }),
    ),
    told: service.platform,
    planned: service.platform,
  }
}

pub fn Watched.ids(self) -> List<u32> { @trains.map(train => train.id) }

pub fn Watched.leg(self, id: u32) -> read Leg { @legs.get(id) else panic("each train has a leg") }

// Returns the trains that each have to be signalled in.
pub fn Watched.arriving(self) -> [Train] {
  if @divides { @trains[..1] } else { @trains }
}

// Returns the ids of the trains that leave together, in leaving order.
pub fn Watched.groups(self) -> List<List<u32>> {
  if @divides { @trains.map(train => List.filled(1, train.id)) } else { [@ids()] }
}

pub fn Watched.suits(self, station: Station, platform: Platform) -> Bool {
  lines = @trains.map(train => train.from_line) + @ids().map(id => @leg(id).to_line)
  @trains.sum(train => Int(train.metres)) <= platform.metres
    and lines.all(
      line => station.routes.any(route => route.line == line and route.platform == platform.number)
    )
}

// Whether the service stands at a platform that doesn't suit it.
pub fn Watched.is_misplaced(self, station: Station) -> Bool {
  @stands_at is some(number) and not @suits(station, station.platforms[number - 1])
}

pub fn Watched.is_yet_to_couple(self) -> Bool { @arriving().size > max(1, @entered) }

// A train that has to follow a partner in from its own line counts as behind it.
pub fn Watched.due_at(self, position: Int) -> Int {
  line = @trains[position].from_line
  ahead = @trains[@entered..=position].filter(each => each.from_line == line)
  ahead.map(each => Int(each.arrival)).max() else 0
}

pub fn Watcher.add(edit self, take watched: Watched, report: fn(edit Desk) fails Refusal) {
  if not @station.platforms.any(platform => watched.suits(@station, platform)) {
    expect report(edit @desk) fails :no_platform_suits
    return
  }

  ids = watched.ids()
  for former in @cancelled {
    shared_count = former.ids().count(id => ids.has(id))
    if shared_count == 0 or not former.has_heard { continue }
    if shared_count < ids.size {
      expect report(edit @desk) fails :cancellation_unannounced
      return
    }

    for id, edit leg in watched.legs { leg.told_minutes = former.leg(id).told_minutes }
    watched = Watched {
      ..watched,
      told: former.told,
      told_before: former.told_before,
      walker: former.walker,
      planned: former.told,
      has_heard: true,
    }
  }

  report(edit @desk)
  @services.push(watched)
  @added.extend(ids)
  for edit former in @cancelled { former.trains.retain(train => not ids.has(train.id)) }
  @cancelled.retain(former => not former.trains.is_empty())
}

pub fn Watcher.revise_arrival(edit self, at: Int, id: u32, time: u32) {
  @desk.revise_arrival(id, time)
  divides = @services[at].divides
  for edit train in @services[at].trains {
    if train.id == id or divides { train.arrival = time }
  }
}

pub fn Watcher.revise_departure(edit self, at: Int, revised_id: u32, time: u32) {
  @desk.revise_departure(revised_id, time)
  divides = @services[at].divides
  for id, edit leg in @services[at].legs {
    if id == revised_id or not divides { leg.not_before = max(time, leg.departure) }
  }
}

pub fn Watcher.uncouple(edit self, at: Int, position: Int) {
  watched = copy @services[at]
  train = watched.trains[position]
  @desk.uncouple(train.id)
  _ = @services[at].trains.remove(position)
  @follow_renaming(watched.trains[0].id, at, [:couple])
  @services.push(Watched { ..watched, trains: [train], entered: 0, stands_at: none, stops_at: 0 })
}

pub fn Watcher.cancel(edit self, at: Int, id: u32) {
  @desk.cancel(id)
  @cancelled.push(@services.remove(at))
}

pub fn Watcher.block(edit self, track: Track, until: u32?) {
  @desk.block(track, until) catch :unknown_track { return }
  @blocks[track] = until.map(time => Int(time))
}

pub fn Watcher.unblock(edit self, track: Track) {
  @desk.unblock(track) catch :unknown_track { return }
  _ = @blocks.swap_remove(track)
}

// First checks that nothing is changed by a revision that's refused, or that gives the same time.
pub fn Watcher.revise_walk(edit self, from: Track, to: Track, seconds: u16) {
  before = copy @desk
  if not [from, to].all(track => @station.platforms.any(each => each.number == track)) {
    expect @desk.revise_walk(from, to, seconds) fails :unknown_platform
  } else if from == to {
    expect @desk.revise_walk(from, to, seconds) fails :same_platform
  } else {
    @desk.revise_walk(to, from, u16(step_free_seconds(@station, from, to)))
  }

  expect @desk == before
  edit walk = @station.walks.first_where(each => is_between(each, from, to)) else return
  @desk.revise_walk(from, to, seconds)
  walk.step_free_seconds = seconds
  for edit watched in @services { watched.walker.allow_for_revision(walk, @advised_at) }
  for edit watched in @cancelled { watched.walker.allow_for_revision(walk, @advised_at) }
  for edit attendant in @attendants { attendant.walker.allow_for_revision(walk, @advised_at) }
}

pub fn Watcher.place_attendant(edit self, id: AttendantId, platform: Track) {
  @desk.place_attendant(id, platform)
  @attendants.retain(attendant => attendant.id != id)
  @attendants.push(Attendant { id, platform })
}

pub fn Watcher.dismiss_attendant(edit self, id: AttendantId) {
  @desk.dismiss_attendant(id)
  @attendants.retain(attendant => attendant.id != id)
}

pub fn Watcher.enter(edit self, at: Int, position: Int, platform: Track, time: Int) {
  train = copy @services[at].trains[position]
  @desk.report_entry(train.id, platform, u32(time))
  route = @station.routes.find_where(
    each => each.line == train.from_line and each.platform == platform
  ) else panic("an entry with no route was accepted")

  ends = time + @station.routes[route].seconds
  @past.push(Movement { train: train.id, route, starts: time, ends })
  edit watched = @services[at]
  former_id = watched.trains[0].id
  if not watched.divides {
    _ = watched.trains.remove(position)
    watched.trains.insert(watched.entered, train)
  }

  watched.entered += 1
  watched.stands_at = platform
  watched.stops_at = max(watched.stops_at, ends)
  @follow_renaming(former_id, at, Duty.all)
}

pub fn Watcher.leave(edit self, at: Int, id: u32, time: Int) {
  watched = copy @services[at]
  @desk.report_departure(id, u32(time))
  route = @station.routes.find_where(
    each => each.line == watched.leg(id).to_line and each.platform == watched.stands_at
  ) else panic("a departure with no route was accepted")

  @past.push(Movement {
    train: id,
    route,
    starts: time,
    ends: time + @station.routes[route].seconds,
  })

  if watched.groups().size == 1 {
    _ = @services.remove(at)
  } else {
    @services[at].gone.extend(watched.trains.filter(train => train.id == id))
    @services[at].trains.retain(train => train.id != id)
    @follow_renaming(watched.trains[0].id, at, Duty.all)
  }
}

fn Watcher.follow_renaming(edit self, former_id: u32, at: Int, duties: [Duty]) {
  for edit attendant in @attendants {
    job = attendant.job else continue
    if not duties.has(job.duty) { continue }
    id = @services[at].trains[0].id
    if job.train == former_id {
      attendant.job = Job { ..job, train: id }
    } else if job.train == id {
      attendant.job = none  // It was for a service that has been cancelled since.
    }
  }
}

// Makes the movements, which have to be in the order of their times.
pub fn Watcher.follow(edit self, due: [Movement]) {
  for movement in due {
    at = @services.find_where(each => each.trains.any(train => train.id == movement.train))
      else panic("the train is watched")

    watched = copy @services[at]
    if watched.arriving().get(watched.entered) is some(next) {
      expect next.id == movement.train
      platform = @station.routes[movement.route].platform
      @enter(at, watched.entered, platform, movement.starts)
    } else {
      expect watched.trains[0].id == movement.train
      @leave(at, movement.train, movement.starts)
    }
  }
}

pub fn exits(assignment: Assignment) -> List<Movement?> {
  [assignment.exit] + assignment.rear_portions.map(portion => portion.exit)
}

pub fn movements(assignment: Assignment) -> List<Movement> {
  assignment.entries + exits(assignment).filter_map(exit => exit)
}

pub fn step_free_seconds(station: Station, a: Track, b: Track) -> Int {
  station.walks.filter(walk => is_between(walk, a, b)).sum(walk => Int(walk.step_free_seconds))
}

fn is_between(walk: Walk, a: Track, b: Track) -> Bool {
  [walk.from, walk.to].sorted() == [a, b].sorted()
}
