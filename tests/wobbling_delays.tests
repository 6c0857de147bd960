// What's announced while the estimate of a delay won't settle.

import ../src/fixtures { dividing, plain_station, portion, single }
import ../src/visit { Time }
import ./signaller { Signaller }

// Revises train 1's arrival every minute until it's in, to each of two times in turn.
fn Signaller.wobble(edit self, arrivals: [Time], last: Time) {
  began = @now
  while @now <= last {
    if (@now - began) % 60 == 0 and not @entered.has(1) {
      @desk.revise_arrival(1, arrivals[(@now - began) / 60 % 2])
    }

    _ = @tick()
  }
}

test "a delay whose estimate wobbles is announced after three settling times" {
  var signaller = Signaller(plain_station([1]), [single(1, (10, 100, 12, 200))])
  signaller.wobble([1300, 1480], last: 1500)
  expect signaller.said == [(270, "Train 1 will leave about 19 minutes late.")]
  expect signaller.left.get(1) == 1410
}

test "a suspension stands for only three settling times once the line is open" {
  var signaller = Signaller(plain_station([1]), [single(1, (10, 1300, 12, 200))])
  signaller.desk.block(12, none)
  signaller.play_through(110)
  signaller.desk.unblock(12)
  signaller.wobble([1300, 1480], last: 1190)
  expect signaller.said == [
    (90, "Train 1 will not leave until further notice."),
    (390, "Train 1 will leave about 19 minutes late."),
  ]
}

test "an estimate that keeps coming back to what was said isn't announced" {
  var signaller = Signaller(plain_station([1]), [single(1, (10, 1300, 12, 200))])
  signaller.play_through(110)
  signaller.wobble([1480, 1300], last: 1190)
  expect signaller.said == [(90, "Train 1 will leave about 19 minutes late.")]
}

test "the three settling times for a wobbling delay start again when its service is amended" {
  service = single(1, (10, 1300, 12, 200))
  var signaller = Signaller(plain_station([1]), [service])
  signaller.wobble([1300, 1480], last: 230)
  signaller.desk.cancel(1)
  signaller.desk.add(service)
  signaller.wobble([1300, 1480], last: 600)
  expect signaller.said == [(510, "Train 1 will leave about 19 minutes late.")]
}

test "a wobbling delay isn't announced until the departure is within the lookahead" {
  var signaller = Signaller(plain_station([1]), [single(1, (10, 100, 12, 2400))])
  signaller.wobble([3500, 3680], last: 900)
  expect signaller.said == [(600, "Train 1 will leave about 19 minutes late.")]
}

test "a rear portion's wobbling delay is announced alone, after three settling times" {
  var signaller = Signaller(plain_station([1]), [])
  signaller.desk.add_dividing(dividing([portion(1, 11, 500), portion(2, 12, 600)]))
  for minute in 0..20 {
    signaller.desk.revise_departure(2, if minute % 2 == 0 { 1800 } else { 1980 })
    signaller.play_through(Time(minute * 60 + 50))
  }

  expect signaller.said == [(270, "Train 2 will leave about 20 minutes late.")]
  expect signaller.left.get(1) == 500
}
