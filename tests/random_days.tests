// Plays random days at random stations, and holds each piece of advice to the rules in NOTES.md.
// random_days/ has the parts: `day` draws what happens, `record` keeps its own account of it, and
// the checks compare the advice with that.

import ../reassigner { default_policy }
import ../src/policy { Policy }
import ../src/station { Track }
import ./random_days/day { Day, random_policy }
import ./random_days/jams { could_all_get_through }
import ./random_days/news_checks { check_delay_news }
import ./random_days/record { watched_of }

fn play_disrupted_day(
  seed: u32,
  policy: Policy,
  may_divide: Bool = false,
  may_revise_walks: Bool = false,
) {
  var day = Day(seed, policy, may_divide)
  for _ in 0..40 {
    if day.watcher.services.size < 7 { day.add_service(may_couple: true) }
    day.disturb()
    while may_revise_walks and day.rng.below(2) == 0 { day.disturb_walk() }
    while day.rng.below(3) > 0 { day.amend() }
    if day.rng.below(4) == 0 { day.change_shift() }
    _ = day.tick()
  }
}

test "the rules hold through a day of delays, blocks, couplings and mistakes" (seed: u32) {
  set_time_limit(120s)
  play_disrupted_day(seed, default_policy())
}

test "the rules hold through a disrupted day under any policy" (seed: u32) {
  set_time_limit(120s)
  play_disrupted_day(seed, random_policy(seed))
}

test "the rules hold through a disrupted day when trains divide" (seed: u32) {
  set_time_limit(120s)
  play_disrupted_day(seed, default_policy(), may_divide: true)
  play_disrupted_day(seed, random_policy(seed), may_divide: true)
}

test "the rules hold through a disrupted day when lifts fail and are mended" (seed: u32) {
  set_time_limit(120s)
  play_disrupted_day(seed, default_policy(), may_divide: true, may_revise_walks: true)
  play_disrupted_day(seed, random_policy(seed), may_divide: true, may_revise_walks: true)
}

test "the rules hold when a former portion is uncoupled from one that was told another delay" {
  play_disrupted_day(2217930107, default_policy(), may_divide: true)
}

test "a crowd isn't moved for nothing because the train ahead of its own was giving way" {
  play_disrupted_day(2470, default_policy())
}

// Nothing is reported, so every train becomes overdue. What its passengers last heard may be out of
// date by the time that a plan takes to settle, twice over, but it can't fall further behind.
test "passengers keep hearing of their delay while the signaller does nothing" (seed: u32) {
  set_time_limit(120s)
  policy = Policy { settle_seconds: u16(seed % 600) }
  var day = Day(seed, policy)
  for _ in 0..3 { day.add_service(may_couple: false) }
  for now in 0..7200 by 30 {
    day.watcher.now = now
    advice = day.watcher.desk.advise(u32(now))
    for at, assignment in advice.assignments {
      check_delay_news(edit day.watcher, at, assignment, advice)
      leg = day.watcher.services[at].leg(assignment.train)
      expect leg.told_minutes is some(late)
        and now <= leg.departure + late * 60 + 2 * policy.settle_seconds + 300
    }
  }
}

// Times are revised and ways out are blocked faster than anything can settle, and now and then a
// service is amended.
test "passengers are kept informed however the estimates wobble" (seed: u32) {
  set_time_limit(120s)
  policy = Policy { settle_seconds: u16(seed % 150), lookahead_seconds: u16(seed % 1900) }
  var day = Day(seed, policy, may_divide: true)
  for _ in 0..4 { day.add_service(may_couple: true) }
  for _ in 0..40 {
    for at in 0..day.watcher.services.size {
      id = day.watcher.services[at].trains[0].id
      day.watcher.revise_departure(at, id, u32(day.watcher.now + 600 + day.rng.below(900)))
    }

    day.disturb()
    day.amend()
    _ = day.tick()
  }
}

// Every train has one of two crowds and one of two departures, so that ties are common.
test "trains that wait for a blocked way out leave in the right order" (seed: u32) {
  set_time_limit(120s)
  var day = Day(seed, default_policy())
  for line in 12..=13 { day.watcher.block(Track(line), 1200) }
  for _ in 0..7 {
    var service = day.random_service([day.new_id()])
    service.departure = u32(600 + day.rng.below(2) * 60)
    service.trains[0].riders = u16(day.rng.below(2) * 100)
    service.trains[0].boarders = u16(day.rng.below(2) * 100)
    day.watcher.add(watched_of(service), (edit desk) => desk.add(service))
  }

  _ = day.play_to_the_end()
}

fn expect_all_get_through(seed: u32) {
  var day = Day(seed, default_policy())
  for _ in 0..7 { day.add_service(may_couple: false) }
  while not day.watcher.services.is_empty() {
    expect day.watcher.now < 7200
    expect day.tick().assignments.all(assignment => assignment.exit is not none)
  }
}

test "with nothing blocked and nothing to couple, every train gets through" (seed: u32) {
  set_time_limit(120s)
  expect_all_get_through(seed)
}

test "trains get through a station that has no margin, and a route that takes no time" {
  expect_all_get_through(2553453317)
}

test "a train isn't passed by a lesser one in the second that a third comes in" {
  expect_all_get_through(1638148558)
}

// The search leaves out distant services, which is only sound if they make no difference.
test "services that are hours away don't change the plan for those that are near" (seed: u32) {
  set_time_limit(120s)
  var day = Day(seed, default_policy())
  day.watcher.now = 20_000
  for _ in 0..3 { day.add_service(may_couple: false) }
  distant_count = day.watcher.services.size
  day.watcher.now = 0
  for _ in 0..7 { day.add_service(may_couple: false) }

  var without = copy day.watcher.desk
  for distant in day.watcher.services[..distant_count] { without.cancel(distant.trains[0].id) }
  expect day.tick().assignments[distant_count..] == without.advise(0).assignments
}

// The others are due within an hour, and may be beyond the lookahead. A day that goes wrong is
// rare, so this plays many short ones.
test "distant services don't change the near plan with blocks, couplings, portions or any policy" {
  set_time_limit(120s)
  for seed in 0..1500 {
    policy = if seed % 2 == 0 { default_policy() } else { random_policy(u32(seed)) }
    var without = Day(u32(seed), policy, may_divide: true)
    for count in 0..8 {
      without.watcher.now = if count < 6 { 0 } else { without.rng.below(3000) }
      without.add_service(may_couple: seed % 3 > 0)
    }

    for _ in 0..without.rng.below(3) {
      without.watcher.block(Track(11 + without.rng.below(3)), none)
    }

    var day = copy without
    day.watcher.now = 30_000
    for _ in 0..3 { day.add_service(may_couple: true) }
    (day.watcher.now, without.watcher.now, day.rng) = (0, 0, without.rng)
    for _ in 0..3 {
      (advice, expected) = (day.tick(), without.tick())
      expect advice.assignments[..expected.assignments.size] == expected.assignments
      expect advice.announcements.filter(each => each.train <= without.last_id)
        == expected.announcements
    }
  }
}

fn day_with_couplings(seed: u32, policy: Policy) -> Day {
  var day = Day(seed, policy)
  for _ in 0..10 { day.add_service(may_couple: true) }
  day
}

test "every train gets through blocks that lift, if couplings that jam are called off" (seed: u32) {
  set_time_limit(120s)
  var day = day_with_couplings(seed, random_policy(seed))
  has_way = could_all_get_through(day.watcher)
  expect day.play_to_the_end() > 0 or has_way
}

test "every portion gets through blocks that lift, if couplings that jam are called off" (
  seed: u32,
) {
  set_time_limit(120s)
  var day = Day(seed, random_policy(seed), may_divide: true)
  for _ in 0..10 { day.add_service(may_couple: true) }
  _ = day.play_to_the_end()
}

// The search isn't exhaustive. Over 5,000 seeds, it jammed on 9 of the 4,161 days that had a way.
test "couplings nearly always get through whole if there's any way that they could" {
  set_time_limit(120s)
  var possible_count = 0, jammed_count = 0
  for seed in 0..500 {
    var day = day_with_couplings(u32(seed), default_policy())
    if not could_all_get_through(day.watcher) { continue }
    possible_count += 1
    if day.play_to_the_end() > 0 { jammed_count += 1 }
  }

  expect possible_count >= 400 and jammed_count * 100 <= possible_count
}
