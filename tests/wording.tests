// The words of each kind of announcement.

import ../src/fixtures { plain_station, single }
import ./signaller { Signaller }

test "a suspension, its end and a delay each settle, and are announced in both languages" {
  var signaller = Signaller(plain_station([1]), [single(1, (10, 100, 12, 800))])
  signaller.desk.block(12, none)
  var japanese = List<Text>()
  while signaller.now <= 800 {
    if signaller.now == 200 { signaller.desk.unblock(12) }
    if signaller.now == 400 { signaller.desk.revise_departure(1, 1100) }
    japanese += signaller.tick().announcements.map(each => each.japanese)
  }

  expect signaller.said == [
    (90, "Train 1 will not leave until further notice."),
    (290, "Train 1 will now leave on time."),
    (490, "Train 1 will leave about 5 minutes late."),
  ]

  expect japanese == [
    "1号は、発車の見込みが立っておりません。",
    "1号は、定刻どおり発車する見込みです。",
    "1号は、約5分遅れて発車する見込みです。",
  ]
}

test "a walk over the bridge is announced in whole minutes, rounded up" {
  (seconds, words) = each<(u16, Text)>((60, "1 minute"), (61, "2 minutes"), (0, "0 minutes"))
  var station = plain_station([1, 2])
  station.walks[0].step_free_seconds = seconds
  var signaller = Signaller(station, [single(1, (10, 100, 12, 200))])
  signaller.desk.block(1, none)
  signaller.play_through(200)
  [(time, change)] = signaller.said else panic("one")
  expect time == 90 and change.ends_with("The step-free route takes about {words}.")
  expect signaller.entered.get(1) == (2, 100) and signaller.left.get(1) == 200
}
