// A crowd isn't moved when holding its train would give every train the same times.

import ../src/fixtures { plain_station, single }
import ../src/visit { Time }
import ./signaller { Signaller }

// Train 2 is due a second before the full train 1 leaves by the same line.
fn crossing_trains(departure: Time = 900) -> Signaller {
  services = [
    single(1, (10, 0, 11, 600), riders: 900),
    single(2, (11, 599, 12, departure), riders: 20, boarders: 50, platform: 2),
  ]

  var signaller = Signaller(plain_station([1, 2]), services)
  signaller.desk.report_entry(1, 1, 0)
  signaller
}

test "a train that waits for another to leave is held for its own platform" {
  departure = each(Time(900), Time(740))
  var signaller = crossing_trains(departure)
  signaller.play_through(1000)
  expect signaller.entered.get(2) == (2, 645) and signaller.said.is_empty()
  expect signaller.left.get(1) == 600 and signaller.left.get(2) == departure
}

test "a train that waits for another to leave is held for its own platform even if it can't leave" {
  var signaller = crossing_trains()
  signaller.desk.block(12, none)
  signaller.play_through(1000)
  expect signaller.entered.get(2) == (2, 645) and signaller.left.get(1) == 600
  expect signaller.said == [(90, "Train 2 will not leave until further notice.")]
}
