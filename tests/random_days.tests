// Plays random days at random stations, and holds each piece of advice to the rules in NOTES.md.

import random
import ../reassigner { Advice, Desk, default_policy }
import ../src/policy { Policy }
import ../src/staff { AttendantId }
import ../src/station { Platform, Route, Station, Track, Walk }
import ../src/visit { DividingService, Portion, Service, Train }
import ./random_days/jams { could_all_get_through }
import ./random_days/news_checks { check_delay_news, check_news }
import ./random_days/plan_checks { check_changes, check_plan }
import ./random_days/record { Leg, Watcher, exits, movements, step_free_seconds, watched_of }
import ./random_days/staff_checks { check_staff }

// Platforms are 1 to 4, lines 10 to 13 and crossings 20 to 22.
const tracks: List<Track> = [1, 2, 3, 4, 10, 11, 12, 13, 20, 21, 22]

fn random_station(edit rng: random.Rng) -> Station {
  var station = Station {
    platforms: [],
    routes: [],
    walks: [],
    margin_seconds: u16(rng.below(3) * 10),
  }

  for number in 1..=4 {
    platform = Track(number)
    station.platforms.push(Platform { number: platform, metres: u16(100 + rng.below(4) * 50) })
    for line in 10..=13 {
      if rng.below(4) == 0 { continue }
      var via = List<Track>()
      for _ in 0..rng.below(3) { via.push(Track(20 + rng.below(3))) }
      station.routes.push(Route { line: Track(line), platform, via, seconds: u16(rng.below(60)) })
    }

    for other in 1..number {
      step_free_seconds = u16(rng.below(400))
      crosses_bridge = step_free_seconds > 150
      station.walks.push(Walk {
        from: Track(other),
        to: platform,
        step_free_seconds,
        crosses_bridge,
      })
    }
  }

  station
}

fn random_policy(seed: u32) -> Policy {
  var rng = random.new(Int(seed) + (1 << 32))
  Policy {
    change_seconds: random_seconds(edit rng),
    bridge_seconds: random_seconds(edit rng),
    lookahead_seconds: random_seconds(edit rng),
    settle_seconds: random_seconds(edit rng),
    notice_seconds: random_seconds(edit rng),
  }
}

fn random_seconds(edit rng: random.Rng) -> u16 {
  match rng.below(6) {
    0 => 0
    1 => u16.max_value()
    2 | 3 => u16(rng.below(100))
    else => u16(rng.below(900))
  }
}

fn Watcher.new_id(edit self) -> u32 {
  @next_id += 1
  @next_id
}

fn Watcher.add_service(edit self, may_couple: Bool) {
  var ids = List<u32>()
  for _ in 0..(if may_couple { max(1, @rng.below(4)) } else { 1 }) { ids.push(@new_id()) }
  @add_random(ids)
}

// Adds some of a cancelled service's trains again, with everything else drawn afresh. Now and then
// they get a partner that's new, or that's from any cancelled service.
fn Watcher.amend(edit self) {
  former = copy (@rng.choice(@cancelled) else return)
  var ids = former.ids()
  @rng.shuffle(edit ids)
  ids.truncate(1 + @rng.below(3))
  if @rng.below(4) == 0 {
    partners = @cancelled.flat_map(each => each.ids()) + [@new_id()]
    ids.push_unique(partners[@rng.below(partners.size)])
    @rng.shuffle(edit ids)
  }

  @add_random(ids)
}

fn Watcher.random_service(edit self, ids: [u32]) -> Service {
  var trains = List<Train>()
  for id in ids {
    trains.push(Train {
      id,
      japanese_name: "{id}",
      english_name: "{id}",
      metres: u16(50 + @rng.below(3) * 50),
      from_line: Track(10 + @rng.below(3)),
      arrival: u32(@now + @rng.below(20) * 30),
      riders: u16(@rng.below(300)),
      boarders: u16(@rng.below(300)),
    })
  }

  platform = Track(1 + @rng.below(4))
  departure = u32(@now + @rng.below(900))
  to_line = Track(12 + @rng.below(2))
  Service { trains, platform, to_line, departure, dwell_seconds: u16(@rng.below(120)) }
}

// Half of the services of several trains divide, if any may.
fn Watcher.add_random(edit self, ids: [u32]) {
  service = @random_service(ids)
  var watched = watched_of(service)
  watched.divides = @may_divide and ids.size > 1 and @rng.below(2) == 0
  if not watched.divides {
    @add(watched, (edit desk) => desk.add(service))
    return
  }

  (from_line, arrival) = (service.trains[0].from_line, service.trains[0].arrival)
  var portions = List<Portion>()
  for edit train in watched.trains {
    train = Train { ..train, from_line, arrival, metres: train.metres / 2 }
    (to_line, leaves) = (Track(11 + @rng.below(3)), u32(@now + @rng.below(900)))
    watched.legs[train.id] = Leg { to_line, departure: leaves, not_before: leaves }
    Train { id, japanese_name, english_name, metres, riders, boarders, .. } = train
    portions.push(Portion {
      id,
      japanese_name,
      english_name,
      metres,
      riders,
      boarders,
      to_line,
      departure: leaves,
    })
  }

  (platform, dwell_seconds) = (service.platform, service.dwell_seconds)
  dividing = DividingService { portions, from_line, arrival, platform, dwell_seconds }
  @add(watched, (edit desk) => desk.add_dividing(dividing))
}

fn Watcher.disturb(edit self) {
  track = @rng.choice(tracks) else return
  until: u32? = if @rng.below(3) == 0 { none } else { u32(@now + @rng.below(600)) }
  match @rng.below(6) {
    0 => @block(track, until)
    1 | 2 => @unblock(track)
    else => if not @services.is_empty() { @disturb_service(@rng.below(@services.size)) }
  }
}

// Puts one of three attendants on duty, corrects where they are, or sends them home.
fn Watcher.change_shift(edit self) {
  id = AttendantId(@rng.below(3))
  if @rng.below(4) == 0 {
    @dismiss_attendant(id)
  } else {
    @place_attendant(id, Track(1 + @rng.below(4)))
  }
}

// A lift fails or is mended. Now and then the report names a line, or one platform twice.
fn Watcher.disturb_walk(edit self) {
  (from, to) = (tracks[@rng.below(5)], tracks[@rng.below(5)])
  @revise_walk(from, to, random_seconds(edit @rng))
}

fn Watcher.disturb_service(edit self, at: Int) {
  watched = copy @services[at]
  position = @rng.below(watched.trains.size)
  train = watched.trains[position]
  time = u32(@now + @rng.below(600))
  match @rng.below(8) {
    0 => @revise_departure(at, train.id, time)
    1 if watched.divides and watched.entered == 0 =>
      expect @desk.uncouple(train.id) fails :no_partner
    1 | 5 | 6 if watched.divides and watched.entered > 0 => {
      expect @desk.uncouple(train.id) fails :already_in
      @leave(at, train.id, @now) catch :no_route {}  // It may be out of turn.
    }
    1 => @uncouple(at, position) catch :already_in | :no_partner {}
    2 | 4 => @cancel(at, train.id)
    3 => @enter(at, position, Track(1 + @rng.below(4)), @now) catch _ {}  // A trainee's whim.
    else => @revise_arrival(at, train.id, time)
  }
}

// Asks for advice, checks it, and follows it for a while.
fn Watcher.tick(edit self) -> Advice {
  advice = @desk.advise(u32(@now))
  @advised_at = @now
  expect advice.assignments.size == @services.size

  // This needs to know where the passengers were before the news.
  check_changes(self, advice)
  check_news(edit self, advice)
  check_plan(self, advice.assignments)
  check_staff(edit self, advice)

  @now += 1 + @rng.below(60)
  due = advice.assignments.flat_map(each => movements(each)).filter(each => each.starts < @now)
  @follow(due.sorted_by(each => each.starts))
  advice
}

fn watcher_for(seed: u32, policy: Policy) -> Watcher {
  var rng = random.new(seed)
  station = random_station(edit rng)
  Watcher { rng, desk: Desk.new(station, policy), station, policy }
}

fn play_disrupted_day(
  seed: u32,
  policy: Policy,
  may_divide: Bool = false,
  may_revise_walks: Bool = false,
) {
  var watcher = Watcher { ..watcher_for(seed, policy), may_divide }
  for _ in 0..40 {
    if watcher.services.size < 7 { watcher.add_service(may_couple: true) }
    watcher.disturb()
    while may_revise_walks and watcher.rng.below(2) == 0 { watcher.disturb_walk() }
    while watcher.rng.below(3) > 0 { watcher.amend() }
    if watcher.rng.below(4) == 0 { watcher.change_shift() }
    _ = watcher.tick()
  }
}

test "the rules hold through a day of delays, blocks, couplings and mistakes" (seed: u32) {
  set_time_limit(120s)
  play_disrupted_day(seed, default_policy())
}

test "the rules hold through a disrupted day under any policy" (seed: u32) {
  set_time_limit(120s)
  play_disrupted_day(seed, random_policy(seed))
}

test "the rules hold through a disrupted day when trains divide" (seed: u32) {
  set_time_limit(120s)
  play_disrupted_day(seed, default_policy(), may_divide: true)
  play_disrupted_day(seed, random_policy(seed), may_divide: true)
}

test "the rules hold through a disrupted day when lifts fail and are mended" (seed: u32) {
  set_time_limit(120s)
  play_disrupted_day(seed, default_policy(), may_divide: true, may_revise_walks: true)
  play_disrupted_day(seed, random_policy(seed), may_divide: true, may_revise_walks: true)
}

test "the rules hold when a former portion is uncoupled from one that was told another delay" {
  play_disrupted_day(2217930107, default_policy(), may_divide: true)
}

test "a crowd isn't moved for nothing because the train ahead of its own was giving way" {
  play_disrupted_day(2470, default_policy())
}

// Nothing is reported, so every train becomes overdue. What its passengers last heard may be out of
// date by the time that a plan takes to settle, twice over, but it can't fall further behind.
test "passengers keep hearing of their delay while the signaller does nothing" (seed: u32) {
  set_time_limit(120s)
  policy = Policy { settle_seconds: u16(seed % 600) }
  var watcher = watcher_for(seed, policy)
  for _ in 0..3 { watcher.add_service(may_couple: false) }
  for now in 0..7200 by 30 {
    watcher.now = now
    advice = watcher.desk.advise(u32(now))
    for at, assignment in advice.assignments {
      check_delay_news(edit watcher, at, assignment, advice)
      leg = watcher.services[at].leg(assignment.train)
      expect leg.told_minutes is some(late)
        and now <= leg.departure + late * 60 + 2 * policy.settle_seconds + 300
    }
  }
}

// Times are revised and ways out are blocked faster than anything can settle, and now and then a
// service is amended.
test "passengers are kept informed however the estimates wobble" (seed: u32) {
  set_time_limit(120s)
  policy = Policy { settle_seconds: u16(seed % 150), lookahead_seconds: u16(seed % 1900) }
  var watcher = Watcher { ..watcher_for(seed, policy), may_divide: true }
  for _ in 0..4 { watcher.add_service(may_couple: true) }
  for _ in 0..40 {
    for at in 0..watcher.services.size {
      id = watcher.services[at].trains[0].id
      watcher.revise_departure(at, id, u32(watcher.now + 600 + watcher.rng.below(900)))
    }

    watcher.disturb()
    watcher.amend()
    _ = watcher.tick()
  }
}

// Every train has one of two crowds and one of two departures, so that ties are common.
test "trains that wait for a blocked way out leave in the right order" (seed: u32) {
  set_time_limit(120s)
  var watcher = watcher_for(seed, default_policy())
  for line in 12..=13 { watcher.block(Track(line), 1200) }
  for _ in 0..7 {
    var service = watcher.random_service([watcher.new_id()])
    service.departure = u32(600 + watcher.rng.below(2) * 60)
    service.trains[0].riders = u16(watcher.rng.below(2) * 100)
    service.trains[0].boarders = u16(watcher.rng.below(2) * 100)
    watcher.add(watched_of(service), (edit desk) => desk.add(service))
  }

  _ = watcher.play_to_the_end()
}

fn expect_all_get_through(seed: u32) {
  var watcher = watcher_for(seed, default_policy())
  for _ in 0..7 { watcher.add_service(may_couple: false) }
  while not watcher.services.is_empty() {
    expect watcher.now < 7200
    expect watcher.tick().assignments.all(assignment => assignment.exit is not none)
  }
}

test "with nothing blocked and nothing to couple, every train gets through" (seed: u32) {
  set_time_limit(120s)
  expect_all_get_through(seed)
}

test "trains get through a station that has no margin, and a route that takes no time" {
  expect_all_get_through(2553453317)
}

test "a train isn't passed by a lesser one in the second that a third comes in" {
  expect_all_get_through(1638148558)
}

// The search leaves out distant services, which is only sound if they make no difference.
test "services that are hours away don't change the plan for those that are near" (seed: u32) {
  set_time_limit(120s)
  var watcher = watcher_for(seed, default_policy())
  watcher.now = 20_000
  for _ in 0..3 { watcher.add_service(may_couple: false) }
  distant_count = watcher.services.size
  watcher.now = 0
  for _ in 0..7 { watcher.add_service(may_couple: false) }

  var without = copy watcher.desk
  for distant in watcher.services[..distant_count] { without.cancel(distant.trains[0].id) }
  expect watcher.tick().assignments[distant_count..] == without.advise(0).assignments
}

// The others are due within an hour, and may be beyond the lookahead. A day that goes wrong is
// rare, so this plays many short ones.
test "distant services don't change the near plan with blocks, couplings, portions or any policy" {
  set_time_limit(120s)
  for seed in 0..1500 {
    policy = if seed % 2 == 0 { default_policy() } else { random_policy(u32(seed)) }
    var without = Watcher { ..watcher_for(u32(seed), policy), may_divide: true }
    for count in 0..8 {
      without.now = if count < 6 { 0 } else { without.rng.below(3000) }
      without.add_service(may_couple: seed % 3 > 0)
    }

    for _ in 0..without.rng.below(3) { without.block(Track(11 + without.rng.below(3)), none) }
    var watcher = Watcher { ..without, now: 30_000 }
    for _ in 0..3 { watcher.add_service(may_couple: true) }
    (watcher.now, without.now, watcher.rng) = (0, 0, without.rng)
    for _ in 0..3 {
      (advice, expected) = (watcher.tick(), without.tick())
      expect advice.assignments[..expected.assignments.size] == expected.assignments
      expect advice.announcements.filter(each => each.train <= without.next_id)
        == expected.announcements
    }
  }
}

// Follows the advice until every service has left, while tracks are blocked for a time. Returns how
// many couplings had to be called off, which is only done when the advice has no movement left.
fn Watcher.play_to_the_end(edit self) -> Int {
  var called_off = 0
  while not @services.is_empty() {
    expect @now < 14_400
    if @now < 1200 and @rng.below(4) == 0 { @block_for_a_time() }
    may_jam = @services.any(each => each.is_yet_to_couple())
    assignments = @tick().assignments
    expect may_jam or assignments.all(each => exits(each).all(exit => exit is not none))
    if assignments.all(each => movements(each).is_empty()) {
      at = @services.find_where(each => each.is_yet_to_couple()) else panic("it's jammed")
      @uncouple(at, @services[at].trains.size - 1)
      called_off += 1
    }
  }

  called_off
}

fn Watcher.block_for_a_time(edit self) {
  track = @rng.choice(tracks) else return
  until = u32(@now + @rng.below(600))
  @block(track, until)
}

fn watcher_with_couplings(seed: u32, policy: Policy) -> Watcher {
  var watcher = watcher_for(seed, policy)
  for _ in 0..10 { watcher.add_service(may_couple: true) }
  watcher
}

test "every train gets through blocks that lift, if couplings that jam are called off" (seed: u32) {
  set_time_limit(120s)
  var watcher = watcher_with_couplings(seed, random_policy(seed))
  has_way = could_all_get_through(watcher)
  expect watcher.play_to_the_end() > 0 or has_way
}

test "every portion gets through blocks that lift, if couplings that jam are called off" (
  seed: u32,
) {
  set_time_limit(120s)
  var watcher = Watcher { ..watcher_for(seed, random_policy(seed)), may_divide: true }
  for _ in 0..10 { watcher.add_service(may_couple: true) }
  _ = watcher.play_to_the_end()
}

// The search isn't exhaustive. Over 5,000 seeds, it jammed on 9 of the 4,161 days that had a way.
test "couplings nearly always get through whole if there's any way that they could" {
  set_time_limit(120s)
  var possible_count = 0, jammed_count = 0
  for seed in 0..500 {
    var watcher = watcher_with_couplings(u32(seed), default_policy())
    if not could_all_get_through(watcher) { continue }
    possible_count += 1
    if watcher.play_to_the_end() > 0 { jammed_count += 1 }
  }

  expect possible_count >= 400 and jammed_count * 100 <= possible_count
}
