// A service that's hours away makes no difference to those that are near.

import ../reassigner { Desk }
import ../src/fixtures { plain_station, single }
import ../src/policy { Policy }
import ../src/station { Track }
import ../src/visit { Service, Time }
import ./signaller { Signaller }

fn distant() -> Service { single(5, (10, 30_000, 12, 30_200)) }

fn expect_no_difference(near: List<Service>, blocked: Track, train_2_leaves_by: Int) {
  var without = Signaller(plain_station([1]), near)
  without.desk.block(blocked, none)
  var signaller = copy without
  signaller.desk.add(distant())
  while signaller.now <= 1400 {
    assignments = signaller.tick().assignments.filter(each => each.train != 5)
    expect assignments == without.tick().assignments and signaller.said == without.said
    if assignments.first_where(each => each.train == 2) is some(second) {
      expect second.exit is some(exit) and exit.starts <= train_2_leaves_by
    }
  }
}

test "a near train isn't held until a distant one has gone" {
  near = [
    single(1, (10, 600, 12, 1000), riders: 10),
    single(2, (11, 100, 12, 200), riders: 500),
    single(3, (10, 400, 12, 700), riders: 500),
    single(4, (11, 100, 13, 300)),
  ]

  expect_no_difference(near, blocked: 13, train_2_leaves_by: 1135)
}

test "a near train isn't suspended on account of a distant one" {
  near = [
    single(1, (10, 700, 13, 1100), riders: 500),
    single(2, (11, 100, 13, 200), riders: 500),
    single(3, (11, 200, 12, 400), riders: 500),
    single(4, (10, 600, 13, 800), riders: 500),
  ]

  expect_no_difference(near, blocked: 12, train_2_leaves_by: 1235)
}

test "a train that can't leave isn't held for a distant one, however long the lookahead" {
  var desk = Desk.new(plain_station([1]), Policy { lookahead_seconds: each(1800, 65_535) })
  desk.block(13, none)
  desk.add(single(1, (11, 100, 13, 300)))
  desk.add(distant())
  [near, far] = desk.advise(0).assignments else panic("two")
  expect near.entries[0].starts == 100 and far.platform is none
}

test "a train is held for a service that's due in under two hours, and for none that's later" {
  (arrival, near_enters, far_enters, far_leaves) =
    each<(Time, Int, Int?, Int?)>((7199, 7445, 7199, 7400), (7200, 100, none, none))

  var desk = Desk.new(plain_station([1]), Policy { lookahead_seconds: 65_535 })
  desk.block(13, none)
  desk.add(single(1, (11, 100, 13, 300)))
  desk.add(single(2, (10, arrival, 12, 7400)))
  [near, far] = desk.advise(0).assignments else panic("two")
  expect near.entries[0].starts == near_enters
  expect far.entries.first()?.starts == far_enters and far.exit?.starts == far_leaves
  expect (far.platform is none) == (far_enters is none)
}
