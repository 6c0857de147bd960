// Draws a station, its services and all that goes wrong, and plays them through a Watcher.

import random
import ../../reassigner { Advice, Desk }
import ../../src/policy { Policy }
import ../../src/staff { AttendantId }
import ../../src/station { Platform, Route, Station, Track, Walk }
import ../../src/visit { DividingService, Portion, Service, Train }
import ./news_checks { check_news }
import ./plan_checks { check_changes, check_plan }
import ./record { Leg, Watcher, exits, movements, watched_of }
import ./staff_checks { check_staff }

pub data Day {
  watcher: Watcher,
  rng: random.Rng,
  may_divide: Bool,
  // The id of the last train that was drawn.
  last_id: u32 = 0,
}

pub fn Day.new(seed: u32, policy: Policy, may_divide: Bool = false) -> Day {
  var rng = random.new(seed)
  station = random_station(edit rng)
  Day { watcher: Watcher { desk: Desk.new(station, policy), station, policy }, rng, may_divide }
}

// Platforms are 1 to 4, lines 10 to 13 and crossings 20 to 22.
const tracks: List<Track> = [1, 2, 3, 4, 10, 11, 12, 13, 20, 21, 22]

fn random_station(edit rng: random.Rng) -> Station {
  var station = Station {
    platforms: [],
    routes: [],
    walks: [],
    margin_seconds: u16(rng.below(3) * 10),
  }

  for number in 1..=4 {
    platform = Track(number)
    station.platforms.push(Platform { number: platform, metres: u16(100 + rng.below(4) * 50) })
    for line in 10..=13 {
      if rng.below(4) == 0 { continue }
      var via = List<Track>()
      for _ in 0..rng.below(3) { via.push(Track(20 + rng.below(3))) }
      station.routes.push(Route { line: Track(line), platform, via, seconds: u16(rng.below(60)) })
    }

    for other in 1..number {
      step_free_seconds = u16(rng.below(400))
      crosses_bridge = step_free_seconds > 150
      station.walks.push(Walk {
        from: Track(other),
        to: platform,
        step_free_seconds,
        crosses_bridge,
      })
    }
  }

  station
}

pub fn random_policy(seed: u32) -> Policy {
  var rng = random.new(Int(seed) + (1 << 32))
  Policy {
    change_seconds: random_seconds(edit rng),
    bridge_seconds: random_seconds(edit rng),
    lookahead_seconds: random_seconds(edit rng),
    settle_seconds: random_seconds(edit rng),
    notice_seconds: random_seconds(edit rng),
  }
}

fn random_seconds(edit rng: random.Rng) -> u16 {
  match rng.below(6) {
    0 => 0
    1 => u16.max_value()
    2 | 3 => u16(rng.below(100))
    else => u16(rng.below(900))
  }
}

pub fn Day.new_id(edit self) -> u32 {
  @last_id += 1
  @last_id
}

pub fn Day.add_service(edit self, may_couple: Bool) {
  var ids = List<u32>()
  for _ in 0..(if may_couple { max(1, @rng.below(4)) } else { 1 }) { ids.push(@new_id()) }
  @add_random(ids)
}

// Adds some of a cancelled service's trains again, with everything else drawn afresh. Now and then
// they get a partner that's new, or that's from any cancelled service.
pub fn Day.amend(edit self) {
  former = copy (@rng.choice(@watcher.cancelled) else return)
  var ids = former.ids()
  @rng.shuffle(edit ids)
  ids.truncate(1 + @rng.below(3))
  if @rng.below(4) == 0 {
    partners = @watcher.cancelled.flat_map(each => each.ids()) + [@new_id()]
    ids.push_unique(partners[@rng.below(partners.size)])
    @rng.shuffle(edit ids)
  }

  @add_random(ids)
}

pub fn Day.random_service(edit self, ids: [u32]) -> Service {
  var trains = List<Train>()
  for id in ids {
    trains.push(Train {
      id,
      japanese_name: "{id}",
      english_name: "{id}",
      metres: u16(50 + @rng.below(3) * 50),
      from_line: Track(10 + @rng.below(3)),
      arrival: u32(@watcher.now + @rng.below(20) * 30),
      riders: u16(@rng.below(300)),
      boarders: u16(@rng.below(300)),
    })
  }

  platform = Track(1 + @rng.below(4))
  departure = u32(@watcher.now + @rng.below(900))
  to_line = Track(12 + @rng.below(2))
  Service { trains, platform, to_line, departure, dwell_seconds: u16(@rng.below(120)) }
}

// Half of the services of several trains divide, if any may.
fn Day.add_random(edit self, ids: [u32]) {
  service = @random_service(ids)
  var watched = watched_of(service)
  watched.divides = @may_divide and ids.size > 1 and @rng.below(2) == 0
  if not watched.divides {
    @watcher.add(watched, (edit desk) => desk.add(service))
    return
  }

  (from_line, arrival) = (service.trains[0].from_line, service.trains[0].arrival)
  var portions = List<Portion>()
  for edit train in watched.trains {
    train = Train { ..train, from_line, arrival, metres: train.metres / 2 }
    (to_line, leaves) = (Track(11 + @rng.below(3)), u32(@watcher.now + @rng.below(900)))
    watched.legs[train.id] = Leg { to_line, departure: leaves, not_before: leaves }
    Train { id, japanese_name, english_name, metres, riders, boarders, .. } = train
    portions.push(Portion {
      id,
      japanese_name,
      english_name,
      metres,
      riders,
      boarders,
      to_line,
      departure: leaves,
    })
  }

  (platform, dwell_seconds) = (service.platform, service.dwell_seconds)
  dividing = DividingService { portions, from_line, arrival, platform, dwell_seconds }
  @watcher.add(watched, (edit desk) => desk.add_dividing(dividing))
}

pub fn Day.disturb(edit self) {
  track = @rng.choice(tracks) else return
  until: u32? = if @rng.below(3) == 0 { none } else { u32(@watcher.now + @rng.below(600)) }
  match @rng.below(6) {
    0 => @watcher.block(track, until)
    1 | 2 => @watcher.unblock(track)
    else => if not @watcher.services.is_empty() {
      @disturb_service(@rng.below(@watcher.services.size))
    }
  }
}

fn Day.disturb_service(edit self, at: Int) {
  watched = copy @watcher.services[at]
  position = @rng.below(watched.trains.size)
  train = watched.trains[position]
  time = u32(@watcher.now + @rng.below(600))
  match @rng.below(8) {
    0 => @watcher.revise_departure(at, train.id, time)
    1 if watched.divides and watched.entered == 0 =>
      expect @watcher.desk.uncouple(train.id) fails :no_partner
    1 | 5 | 6 if watched.divides and watched.entered > 0 => {
      expect @watcher.desk.uncouple(train.id) fails :already_in
      @watcher.leave(at, train.id, @watcher.now) catch :no_route {}  // It may be out of turn.
    }
    1 => @watcher.uncouple(at, position) catch :already_in | :no_partner {}
    2 | 4 => @watcher.cancel(at, train.id)
    // A trainee's whim.
    3 => @watcher.enter(at, position, Track(1 + @rng.below(4)), @watcher.now) catch _ {}
    else => @watcher.revise_arrival(at, train.id, time)
  }
}

// A lift fails or is mended. Now and then the report names a line, or one platform twice.
pub fn Day.disturb_walk(edit self) {
  (from, to) = (tracks[@rng.below(5)], tracks[@rng.below(5)])
  @watcher.revise_walk(from, to, random_seconds(edit @rng))
}

fn Day.block_for_a_time(edit self) {
  track = @rng.choice(tracks) else return
  until = u32(@watcher.now + @rng.below(600))
  @watcher.block(track, until)
}

// Puts one of three attendants on duty, corrects where they are, or sends them home.
pub fn Day.change_shift(edit self) {
  id = AttendantId(@rng.below(3))
  if @rng.below(4) == 0 {
    @watcher.dismiss_attendant(id)
  } else {
    @watcher.place_attendant(id, Track(1 + @rng.below(4)))
  }
}

// Asks for advice, checks it, and follows it for a while.
pub fn Day.tick(edit self) -> Advice {
  advice = @watcher.desk.advise(u32(@watcher.now))
  @watcher.advised_at = @watcher.now
  expect advice.assignments.size == @watcher.services.size

  // This needs to know where the passengers were before the news.
  check_changes(@watcher, advice)
  check_news(edit @watcher, advice)
  check_plan(@watcher, advice.assignments)
  check_staff(edit @watcher, advice)

  @watcher.now += 1 + @rng.below(60)
  due = advice.assignments
    .flat_map(each => movements(each))
    .filter(each => each.starts < @watcher.now)
  @watcher.follow(due.sorted_by(each => each.starts))
  advice
}

// Follows the advice until every service has left, while tracks are blocked for a time. Returns how
// many couplings had to be called off, which is only done when the advice has no movement left.
pub fn Day.play_to_the_end(edit self) -> Int {
  var called_off = 0
  while not @watcher.services.is_empty() {
    expect @watcher.now < 14_400
    if @watcher.now < 1200 and @rng.below(4) == 0 { @block_for_a_time() }
    may_jam = @watcher.services.any(each => each.is_yet_to_couple())
    assignments = @tick().assignments
    expect may_jam or assignments.all(each => exits(each).all(exit => exit is not none))
    if assignments.all(each => movements(each).is_empty()) {
      at = @watcher.services.find_where(each => each.is_yet_to_couple()) else panic("it's jammed")
      @watcher.uncouple(at, @watcher.services[at].trains.size - 1)
      called_off += 1
    }
  }

  called_off
}
