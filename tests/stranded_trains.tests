// Who is left waiting until further notice, when somebody has to be.

import random
import ../src/fixtures { plain_station, single, without_route }
import ../src/station { Route, Station }
import ../src/visit { Service, Time }
import ./signaller { Signaller }

test "the only platform goes to the fuller train, or else to the one that's waiting" {
  (first_riders, second_riders, entries) = each<(u16, u16, (Int?, Int?))>(
    (900, 0, (110, none)),
    (100, 100, (110, none)),
    (0, 900, (none, 1500)),
  )

  services = [
    single(1, (10, 100, 12, 300), first_riders),
    single(2, (11, 1500, 12, 1700), second_riders),
  ]

  var signaller = Signaller(plain_station([1]), services)
  signaller.desk.block(1, 110)
  signaller.desk.block(12, none)
  [first, second] = signaller.tick().assignments else panic("two")
  expect (first.entries.first()?.starts, second.entries.first()?.starts) == entries
  expect (first.platform is none) != (second.platform is none)
}

// Line 13 only reaches platform 1, and line 14 only platform 2.
fn split_station() -> Station {
  without_route(without_route(plain_station([1, 2]), 13, 2), 14, 1)
}

test "a train that can't leave strands neither a full train nor an empty one, if it needn't" {
  full_id = each(u32(2), u32(3))
  (second, third) = if full_id == 2 { (u16(1), u16(0)) } else { (u16(0), u16(1)) }
  services = [
    single(1, (10, 100, 12, 300)),
    single(2, (10, 200, 13, 400), riders: second * 900, boarders: second * 100),
    single(3, (11, 200, 14, 400), riders: third * 900, boarders: third * 100, platform: 2),
  ]

  var signaller = Signaller(split_station(), services)
  signaller.desk.block(12, none)
  signaller.desk.block(11, 600)

  // Both can leave, if train 1 waits for train 3 to go and then takes platform 2.
  while signaller.left.size < 2 {
    expect signaller.now < 1800
    expect signaller.tick().assignments[1..].all(each => each.exit is not none)
  }

  suspensions = signaller.said.filter(said => said.1.contains("further notice"))
  expect suspensions == [(90, "Train 1 will not leave until further notice.")]
}

// Each has a line of its own, and none can leave. Ties in the number of riders are common.
test "of several trains for one platform, the fullest comes in, and then the soonest" (seed: u32) {
  var rng = random.new(seed), services = List<Service>()
  for id in 0..2 + rng.below(4) {
    arrival = Time(rng.below(1800))
    times = (u16(10 + id), arrival, u16(15), arrival + Time(rng.below(200_000)))
    services.push(single(u32(id), times, u16(rng.below(4) * 300), u16(rng.below(900))))
  }

  var station = plain_station([1])
  station.routes.push(Route { line: 15, platform: 1, via: [], seconds: 30 })
  var signaller = Signaller(station, services)
  signaller.desk.block(15, none)
  assignments = signaller.tick().assignments
  chosen = assignments.find_where(each => each.platform is not none) else panic("one comes in")
  ranks = services.map(each => (-Int(each.trains[0].riders), each.trains[0].arrival))
  expect ranks[chosen] == ranks.min()
}

// Train 1 can't leave, and is ahead of train 2 on its line. Each of the others has only one
// platform.
test "of two trains that could be stranded, the one with more people leaves" (seed: u32) {
  var rng = random.new(seed)
  crowd = (u16(rng.below(900)), u16(rng.below(900)))
  extra = u16(1 + rng.below(100))
  larger = if rng.below(2) == 0 { (crowd.0 + extra, crowd.1) } else { (crowd.0, crowd.1 + extra) }
  fuller = 1 + rng.below(2)
  var services: List<Service> = [single(1, (10, 100, 12, 300), platform: u16(1 + rng.below(2)))]
  for at in 1..=2 {
    (riders, boarders) = if at == fuller { larger } else { crowd }
    times = (u16(9 + at), Time(200 + rng.below(1500)), u16(12 + at), Time(rng.below(200_000)))
    services.push(single(u32(at + 1), times, riders, boarders, platform: u16(at)))
  }

  var signaller = Signaller(split_station(), services)
  signaller.desk.block(12, none)
  expect signaller.tick().assignments[fuller].exit is not none
}
