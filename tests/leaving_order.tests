// Which train goes first, of several that wait for the same tracks.

import ../src/fixtures { dividing, plain_station, portion, service, single, train }
import ../src/station { Track }
import ../src/visit { DividingService, Portion, Service, Time }
import ./signaller { Signaller }

test "the train with more people leaves first, however the platforms are listed" {
  platforms = each<List<Track>>([1, 2], [2, 1])
  (first, second) = each((u16(0), u16(1)), (u16(1), u16(0)))
  services = [
    single(1, (10, 0, 12, 1000), riders: first * 900, boarders: first * 100),
    single(2, (11, 0, 12, 200), riders: second * 900, boarders: second * 100, platform: 2),
  ]

  var signaller = Signaller(plain_station(platforms), services)
  signaller.desk.block(12, 1000)
  signaller.play_through(1100)
  (full_id, empty_id) = if first == 1 { (u32(1), u32(2)) } else { (u32(2), u32(1)) }
  expect signaller.left.get(full_id) == 1000 and signaller.left.get(empty_id) == 1045
}

test "a train that's ready isn't passed by forty later ones" {
  set_time_limit(120s)
  platforms = each<List<Track>>([1, 2, 3, 4], [4, 3, 2, 1])
  var services: List<Service> = [single(1, (11, 0, 12, 120), platform: 4)]
  for count in 1..=40 {
    arrival = Time(count * 60)
    platform = Track((count + 1) % 3 + 1)
    services.push(single(u32(count + 1), (10, arrival, 12, arrival + 120), platform: platform))
  }

  var signaller = Signaller(plain_station(platforms), services)
  signaller.desk.block(12, 900)
  signaller.play_through(900)
  expect signaller.left.keys() == [1] and signaller.left.get(1) == 900
}

test "in the order of leaving, a coupling counts all its trains, and a portion only itself" {
  (riders, first_out) = each((u16(250), u32(1)), (u16(350), u32(5)))
  coupling = service([train(1, 10, 0), train(2, 10, 0)], 1, 300)
  lone = single(5, (13, 0, 12, 300), riders, platform: 3)
  var signaller = Signaller(plain_station([1, 2, 3]), [coupling, lone])
  portions = [portion(3, 12, 200), Portion { ..portion(4, 12, 200), riders: 900 }]
  signaller.desk.add_dividing(DividingService {
    ..dividing(portions, 0),
    from_line: 11,
    platform: 2,
  })

  signaller.desk.block(12, 1000)
  signaller.play_through(1200)
  expect signaller.left.keys() == [first_out, 6 - first_out, 3, 4]
}

test "equal crowds leave in the order of the timetable, and then of their platforms' numbers" {
  platforms = each<List<Track>>([1, 2], [2, 1])
  (departure, leaves) = each((Time(200), (1045, 1000)), (Time(199), (1000, 1045)))
  services = [single(1, (10, 0, 12, departure), platform: 2), single(2, (11, 0, 12, 200))]
  var signaller = Signaller(plain_station(platforms), services)
  signaller.desk.block(12, 1000)
  signaller.play_through(1100)
  expect signaller.left.get(1) == leaves.0 and signaller.left.get(2) == leaves.1
}

test "of two trains that are alike, the one from the lower-numbered line comes in first" {
  services = [single(1, (11, 100, 12, 600)), single(2, (10, 100, 12, 600))]
  var signaller = Signaller(plain_station([1]), services)
  expect signaller.tick().assignments.map(each => (each.entries[0].starts, each.exit?.starts))
    == [(645, 735), (100, 600)]
}
