// Which train goes first, of several that wait for the same way out.

import ../src/fixtures { plain_station }
import ../src/station { Track }
import ../src/visit { Service, Time }
import ./signaller { Signaller, single }

test "the train with more people leaves first, however the platforms are listed" {
  platforms = each<List<Track>>([1, 2], [2, 1])
  (first, second) = each((u16(0), u16(1)), (u16(1), u16(0)))
  services = [
    single(1, (10, 0, 12, 1000), riders: first * 900, boarders: first * 100),
    single(2, (11, 0, 12, 200), riders: second * 900, boarders: second * 100, platform: 2),
  ]

  var signaller = Signaller(plain_station(platforms), services)
  signaller.desk.block(12, 1000)
  signaller.play_through(1100)
  (full_id, empty_id) = if first == 1 { (u32(1), u32(2)) } else { (u32(2), u32(1)) }
  expect signaller.left.get(full_id) == 1000 and signaller.left.get(empty_id) == 1045
}

test "a train that's ready isn't passed by forty later ones" {
  set_time_limit(120s)
  platforms = each<List<Track>>([1, 2, 3, 4], [4, 3, 2, 1])
  var services: List<Service> = [single(1, (11, 0, 12, 120), platform: 4)]
  for count in 1..=40 {
    arrival = Time(count * 60)
    platform = Track((count + 1) % 3 + 1)
    services.push(single(u32(count + 1), (10, arrival, 12, arrival + 120), platform: platform))
  }

  var signaller = Signaller(plain_station(platforms), services)
  signaller.desk.block(12, 900)
  signaller.play_through(900)
  expect signaller.left.keys() == [1] and signaller.left.get(1) == 900
}
