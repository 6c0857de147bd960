// Who is left waiting until further notice, when somebody has to be.

import ../src/fixtures { plain_station }
import ../src/station { Station }
import ./signaller { Signaller, single }

test "the only platform goes to the fuller train, or else to the one that's waiting" {
  (first_riders, second_riders, entries) = each<(u16, u16, (Int?, Int?))>(
    (900, 0, (110, none)),
    (100, 100, (110, none)),
    (0, 900, (none, 1500)),
  )

  services = [
    single(1, (10, 100, 12, 300), first_riders),
    single(2, (11, 1500, 12, 1700), second_riders),
  ]

  var signaller = Signaller(plain_station([1]), services)
  signaller.desk.block(1, 110)
  signaller.desk.block(12, none)
  [first, second] = signaller.tick().assignments else panic("two")
  expect (first.entries.first()?.starts, second.entries.first()?.starts) == entries
  expect (first.platform is none) != (second.platform is none)
}

// Line 13 only reaches platform 1, and line 14 only platform 2.
fn split_station() -> Station {
  var station = plain_station([1, 2])
  station.routes.retain(route => (route.line, route.platform) is not (13, 2) | (14, 1))
  station
}

test "a train that can't leave doesn't strand the fuller of two others" {
  full_id = each(u32(2), u32(3))
  (second, third) = if full_id == 2 { (u16(1), u16(0)) } else { (u16(0), u16(1)) }
  services = [
    single(1, (10, 100, 12, 300)),
    single(2, (10, 200, 13, 400), riders: second * 900, boarders: second * 100),
    single(3, (11, 200, 14, 400), riders: third * 900, boarders: third * 100, platform: 2),
  ]

  var signaller = Signaller(split_station(), services)
  signaller.desk.block(12, none)
  signaller.desk.block(11, 600)
  while not signaller.left.has(full_id) {
    expect signaller.now < 1800
    expect signaller.tick().assignments.any(each => each.exit?.train == full_id)
  }

  suspension = "Train {full_id} will not leave until further notice."
  expect signaller.said.all(said => said.1 != suspension)
}
