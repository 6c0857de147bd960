import random
import ./fixtures { branch_in, dividing, junction, main_in, main_out, portion, service, train }
import ./schedule { Schedule }
import ./visit { DividingService, Portion, Service, Train }

// Searches and then plans, as `Desk.advise` does.
fn advised(traffic: Traffic, previous: Progress = Progress {}) -> List<Assignment> {
  planning.plan(traffic, search(traffic, previous).strategy, :drop_tactics).schedule.assignments
}

fn search(traffic: Traffic, previous: Progress = Progress {}) -> Progress {
  closures = traffic.start.closures
  continue_search(traffic.station, traffic.policy, traffic.visits, closures, 0, previous)
}

fn plan(services: [Service], closures: [Closure] = []) -> List<Assignment> {
  station = junction()
  visits = services.map(each => Visit.new(each))
  advised(Traffic.new(station, Policy {}, visits, closures, 0))
}

test "a quiet train is moved to make room for a busy one that comes after it" {
  quiet = Train { ..train(1, branch_in, 100), boarders: 5 }
  [a, b] = plan([service([quiet], 2, 600), service([train(2, branch_in, 200, 200)], 2, 400)])
    else panic("two")

  expect a.platform == 3 and b.platform == 2 and b.entries[0].starts == 200
}

test "a late train is held for a full one that's just behind it on another line" {
  late = Train { ..train(1, branch_in, 100, 200), riders: 10, boarders: 10 }
  full = Train { ..train(2, main_in, 110), riders: 900 }
  blocked = [Closure { track: 1, until: none }, Closure { track: 3, until: none }]
  [a, b] = plan([service([late], 2, 0), service([full], 2, 200)], blocked) else panic("two")
  expect b.entries[0].starts == 110 and a.entries[0].starts == 230
}

test "the size of the crowd decides between the bridge and a wait" {
  (boarders, platform) = each((u16(5), u16(2)), (u16(500), u16(3)))
  second = Train { ..train(2, branch_in, 200), riders: 200, boarders }
  first = Train { ..train(1, branch_in, 100), boarders: 900 }
  expect plan([service([first], 3, 400), service([second], 3, 500)])[1].platform == platform
}

test "two trains swap platforms when each is in the other's way" {
  long = train(2, main_in, 200, 200)
  [a, b] = plan(
    [service([train(1, main_in, 100)], 2, 900), service([long], 3, 900)],
    [Closure { track: 1, until: none }],
  ) else panic("two")

  expect a.platform == 3 and b.platform == 2
}

test "a train doesn't wait for its partner on the platform that a train in between needs" {
  services = [
    service([train(1, main_in, 100), train(2, branch_in, 2500)], 2, 2600),
    service([train(3, branch_in, 2000, 200)], 2, 2100),
  ]

  expect plan(services).all(assignment => assignment.exit is not none)
}

test "a coupling gives way to one whose first train is distant, if the other is blocking its line" {
  // Train 4 is stuck behind train 2 until train 1 has come in, and only platform 2 suits them.
  services = [
    service([train(1, main_in, 5000), train(2, branch_in, 100)], 2, 300),
    service([train(3, main_out, 200), train(4, branch_in, 300)], 2, 500),
  ]

  expect plan(services).all(assignment => assignment.exit is not none)
}

test "a train that can't leave gives way to one that can" {
  through = Service { ..service([train(2, branch_in, 200, 200)], 2, 400), to_line: main_in }
  blocked = [Closure { track: main_out, until: none }, Closure { track: 1, until: none }]
  [a, b] =
    plan([service([train(1, main_in, 100, 200)], 2, 300), through], blocked) else panic("two")

  expect b.exit?.starts == 400 and a.platform == 2 and a.exit is none
}

test "a train that can't leave gives way even if it has to change platform too" {
  // Train 1 is too long for its own platform, and platform 2 is the only one for it or train 2.
  through = Service { ..service([train(2, main_in, 200, 200)], 2, 400), to_line: branch_in }
  behind = Service { ..service([train(3, branch_in, 150)], 3, 400), to_line: branch_in }
  blocked = [Closure { track: main_out, until: none }]
  [a, b, c] = plan([service([train(1, branch_in, 100, 200)], 3, 300), through, behind], blocked)
    else panic("three")

  expect a.platform == 2 and b.exit is not none and c.exit is not none
}

test "a train that can't leave is brought in once others have finished with the platform" {
  through = Service { ..service([train(2, main_in, 200, 200)], 2, 400), to_line: branch_in }
  blocked = [Closure { track: main_out, until: none }]
  [a, b] =
    plan([service([train(1, branch_in, 100, 200)], 3, 300), through], blocked) else panic("two")

  expect b.exit?.starts == 400 and a.entries.map(entry => entry.starts) == [440]
}

test "a train that gives way isn't held until after a distant service" {
  // Giving way to train 2, which is behind it, would keep train 1 out until nothing else can move.
  near = [
    service([train(1, main_in, 0, 200)], 2, 300),
    service([Train { ..train(2, main_in, 100, 200), riders: 10 }], 2, 0),
    service([Train { ..train(3, branch_in, 100, 200), riders: 900 }], 2, 0),
  ]

  distant = service([train(4, branch_in, 9000)], 2, 9100)
  assignments = plan(near + [distant], [Closure { track: 1, until: none }])
  expect assignments.map(each => each.entries[0].starts) == [220, 340, 100, 9000]
}

test "a distant service doesn't change which of two held trains goes first" {
  // Both wait for platform 2, and could come in at the same second.
  (main_riders, branch_riders) = each((u16(900), u16(10)), (u16(10), u16(900)))
  near = [
    service([train(1, main_in, 0, 200)], 2, 300),
    service([Train { ..train(2, main_in, 100, 200), riders: main_riders }], 2, 0),
    service([Train { ..train(3, branch_in, 100, 200), riders: branch_riders }], 2, 0),
  ]

  distant = service([train(4, each(main_in, branch_in), 9000)], 2, 9100)
  blocked = [Closure { track: 1, until: none }]
  expect plan([distant] + near, blocked)[1..] == plan(near, blocked)
}

fn random_service(edit rng: random.Rng, id: TrainId, arrival: Int) -> Service {
  line = if rng.below(2) == 0 { main_in } else { branch_in }
  plain = train(id, line, u32(arrival), u16(100 + rng.below(60)))
  crowded = Train { ..plain, riders: u16(rng.below(500)), boarders: u16(rng.below(500)) }
  service([crowded], u16(2 + rng.below(2)), u32(arrival - 100 + rng.below(500)))
}

// Its portions leave by the main line or the branch, up to five minutes apart.
fn random_dividing(edit rng: random.Rng, id: TrainId, arrival: Int) -> DividingService {
  var portions = List<Portion>(), departure = arrival - 100
  for number in [id, id + 100] {
    departure += rng.below(300)
    plain =
      portion(number, if rng.below(2) == 0 { main_out } else { branch_in }, u32(departure), 60)
    portions.push(Portion { ..plain, riders: u16(rng.below(500)), boarders: u16(rng.below(500)) })
  }

  DividingService { ..dividing(portions, u32(arrival)), platform: u16(2 + rng.below(2)) }
}

// Reports can change anything between two searches, so the last one may have left any tactics.
test "whatever tactics are left over, near services get the plan that the search judged" {
  set_time_limit(120s)
  var rng = random.new(1)
  station = junction()
  for _ in 0..2000 {
    var visits = List<Visit>(), previous = Progress {}
    for id in 0..7 {
      arrival = (if id < 5 { 100 } else { 20_000 }) + rng.below(300)
      visits.push(Visit.new(random_service(edit rng, u32(id), arrival)))
      if rng.below(3) > 0 { continue }
      previous.strategy.tactics[u32(id)] = Tactic {
        platform: u16(1 + rng.below(3)),
        gives_way_to: u32(rng.below(8)),
      }
    }

    traffic = Traffic.new(station, Policy {}, visits, [], 0)
    near = Traffic.new(station, Policy {}, visits[..5], [], 0)
    judged = try_out(near, search(traffic, previous).strategy).assignments
    expect advised(traffic, previous)[..5] == judged
  }
}

test "a search that runs out of effort is carried on by the next" {
  var visits = List<Visit>()
  for id in 0..150 {
    visits.push(Visit.new(service([train(u32(id), main_in, u32(id))], 1, 100)))
  }

  first = continue_search(junction(), Policy {}, visits, [], 0, Progress {})
  second = continue_search(junction(), Policy {}, visits, [], 0, first)
  expect first.resume_at is some(earlier) and second.resume_at is some(later) and earlier < later
}

// Tries every platform and every order of movements, for single trains in order of arrival.
fn best_possible(traffic: Traffic, schedule: Schedule) -> Score {
  var best = score_of(traffic, schedule.assignments)
  for at, visit in traffic.visits {
    line = visit.trains[0].from_line
    is_next = every ahead in 0..at {
      traffic.visits[ahead].trains[0].from_line != line
        or schedule.assignments[ahead].platform is not none
    }

    for berth in traffic.berths[at] {
      var next = copy schedule
      has_moved = next.leave(traffic.station, at, visit, berth)
        or (is_next and next.enter(traffic.station, at, visit, berth))
      if has_moved { best = min(best, best_possible(traffic, next)) }
    }
  }

  best
}

test "the search nearly always finds the best plan for three trains" {
  expect_mostly_best([], best_of_200: 180)
}

// The order of exits is fixed by a rule, and isn't always the one that would cost least.
test "the search usually finds the best plan for three trains that wait for a way out to open" {
  set_time_limit(120s)
  expect_mostly_best([Closure { track: main_out, until: 1200 }], best_of_200: 150)
}

// Over 3,000 rounds it found 2,775.
test "the search usually finds the best plan for three trains when one divides" {
  set_time_limit(120s)
  expect_mostly_best([], best_of_200: 170, one_divides: true)
}

fn expect_mostly_best(closures: [Closure], best_of_200: Int, one_divides: Bool = false) {
  var rng = random.new(1), best_count = 0, found_total: Cost = 0, best_total: Cost = 0
  station = junction()
  for round in 0..200 {
    var visits = List<Visit>(), arrival = 300
    for id in 0..3 {
      arrival += 1 + rng.below(150)
      if one_divides and id == round % 3 {
        visits.push(Visit.dividing(random_dividing(edit rng, u32(id), arrival)))
      } else {
        visits.push(Visit.new(random_service(edit rng, u32(id), arrival)))
      }
    }

    traffic = Traffic.new(station, Policy {}, visits, closures, 0)
    found = try_out(traffic, search(traffic).strategy).score
    best = best_possible(traffic, traffic.start)
    expect found.departures_stuck == 0 and best <= found
    if found == best { best_count += 1 }
    found_total += found.cost
    best_total += best.cost
  }

  expect best_count >= best_of_200
  expect found_total * 100 <= best_total * 101
}

// The main line out is blocked until further notice, and so is a platform half of the time.
test "with a way out blocked, the search nearly always gets as many trains out and in as can be" {
  set_time_limit(120s)
  var rng = random.new(1), stranded_count = 0, left_outside_count = 0
  station = junction()
  for _ in 0..1500 {
    var visits = List<Visit>(), arrival = 300
    for id in 0..3 {
      arrival += 1 + rng.below(150)
      to_line = if rng.below(2) == 0 { main_out } else { branch_in }
      visits.push(Visit.new(Service { ..random_service(edit rng, u32(id), arrival), to_line }))
    }

    var closures: List<Closure> = [Closure { track: main_out, until: none }]
    if rng.below(2) == 0 {
      closures.push(Closure { track: u16(1 + rng.below(3)), until: none })
    }

    traffic = Traffic.new(station, Policy {}, visits, closures, 0)
    found = score_of(traffic, advised(traffic))
    best = best_possible(traffic, traffic.start)
    if found.departures_stuck > best.departures_stuck {
      stranded_count += 1
    } else if found.trains_outside > best.trains_outside {
      left_outside_count += 1
    }
  }

  expect left_outside_count <= 30 and stranded_count <= 3
}
