// What passengers hear when their service is cancelled, and when it's added again to amend it.

import ../reassigner { Desk }
import ../src/fixtures { plain_station, service, single, train }
import ../src/visit { Service, Time }
import ./desks { Plan, desk_with, plans_in, said_at }
import ./signaller { Signaller }

test "a cancellation is announced once it's near, without the trains that were added again" {
  var desk = desk_with(plain_station([1, 2]), [
    service([train(1, 10, 400), train(2, 10, 460)], 1, 600),
    single(3, (10, 2900, 12, 3000)),
  ])
  expect said_at(edit desk, 0).is_empty()
  desk.cancel(1)
  desk.cancel(3)
  desk.add(single(1, (10, 400, 12, 600)))
  expect said_at(edit desk, 5) == [(2, "Train 2 will not run.")]
  expect said_at(edit desk, 10).is_empty()
  desk.report_entry(1, 1, 400)
  desk.report_departure(1, 600)
  expect said_at(edit desk, 1199).is_empty()
  expect said_at(edit desk, 1200) == [(3, "Train 3 will not run.")]
}

test "cancellations come before other news, in the order that they were made" {
  var desk = desk_with(plain_station([1, 2]), [
    single(1, (10, 0, 12, 500)),
    single(2, (10, 400, 12, 600)),
    service([train(3, 10, 700), train(4, 10, 760)], 1, 900),
  ])

  desk.report_entry(1, 2, 0)
  desk.cancel(4)
  desk.cancel(2)
  [pair, lone, change] = desk.advise(0).announcements else panic("three")
  expect pair.train == 3 and pair.english == "Train 3 and Train 4 will not run."
  expect pair.japanese == "3号・4号は、運休となります。" and pair.news == :cancelled
  expect lone.train == 2 and change.train == 1
}

test "nothing is said of a cancelled service whose trains were all added again" {
  var desk =
    desk_with(plain_station([1, 2]), [service([train(1, 10, 400), train(2, 10, 460)], 1, 600)])
  desk.cancel(1)
  desk.add(single(2, (10, 400, 12, 600)))
  desk.add(service([train(9, 10, 700), train(1, 10, 760)], 1, 900))
  expect said_at(edit desk, 0).is_empty()
}

// Its passengers were sent to platform 2 at 90, and are all there at 330.
fn moved_and_cancelled(added: Service = single(1, (10, 400, 12, 500))) -> Desk {
  var desk = desk_with(plain_station([1, 2]), [added])
  desk.block(1, none)
  expect said_at(edit desk, 0).is_empty() and said_at(edit desk, 90).size == 1
  desk.unblock(1)
  desk.cancel(1)
  desk
}

// Nothing may be announced.
fn Desk.quiet_plans_at(edit self, now: Time) -> List<Plan> {
  advice = @advise(now)
  expect advice.announcements.is_empty()
  plans_in(advice)
}

test "a service that's added again comes to where its passengers were sent" {
  var desk = moved_and_cancelled()
  desk.add(single(1, (10, 400, 12, 500)))
  expect desk.quiet_plans_at(400) == [Plan { platform: 2, entries: [400], exits: [(1, 500)] }]
}

test "an amended service waits for its passengers, however often it's amended" {
  var desk = moved_and_cancelled()
  for _ in 0..each(0, 2) {
    desk.add(single(1, (10, 300, 12, 400)))
    desk.cancel(1)
  }

  desk.add(single(1, (10, 100, 12, 200)))
  expect desk.quiet_plans_at(95) == [Plan { platform: 2, entries: [100], exits: [(1, 330)] }]
}

test "trains that are added again one by one each keep the passengers" {
  var desk = moved_and_cancelled(service([train(1, 10, 400), train(2, 10, 460)], 1, 600))
  desk.add(single(2, (10, 100, 12, 300)))
  desk.add(single(1, (10, 400, 12, 600)))
  expect desk.quiet_plans_at(95) == [
    Plan { platform: 2, entries: [100], exits: [(2, 330)] },
    Plan { platform: 2, entries: [400], exits: [(1, 600)] },
  ]
}

test "a new partner is refused until the cancellation has been announced" {
  var desk = moved_and_cancelled()
  pair = service([train(1, 10, 400), train(9, 10, 460)], 1, 600)
  expect desk.add(pair) fails :cancellation_unannounced
  advice = desk.advise(95)
  expect advice.assignments.is_empty()
  expect advice.announcements.map(each => (each.english, each.japanese))
    == [("Train 1 will not run.", "1号は、運休となります。")]
  desk.add(pair)
  expect desk.quiet_plans_at(100) == [Plan { platform: 1, entries: [400, 460], exits: [(1, 600)] }]
}

test "a train from another cancelled service counts as a new partner" {
  var desk = moved_and_cancelled()
  desk.add(single(2, (10, 460, 12, 600)))
  desk.cancel(2)
  expect desk.add(
    service([train(2, 10, 400), train(1, 10, 460)], 1, 600)
  ) fails :cancellation_unannounced
}

// Its passengers were told at 90 that it's five minutes late.
fn late_desk() -> Desk {
  var desk = desk_with(plain_station([1, 2]), [single(1, (10, 710, 12, 500))])
  expect said_at(edit desk, 0).is_empty() and said_at(edit desk, 90).size == 1
  desk
}

test "an amended service's delay isn't announced again, but its end is" {
  var desk = late_desk()
  desk.cancel(1)
  desk.add(single(1, (10, 710, 12, 500)))
  expect said_at(edit desk, 100).is_empty() and said_at(edit desk, 200).is_empty()
  desk.cancel(1)
  desk.add(single(1, (10, 410, 12, 500)))
  expect said_at(edit desk, 410) == [(1, "Train 1 will now leave on time.")]
}

test "a delay counts as announced even once the service is back on time" {
  var desk = late_desk()
  desk.revise_arrival(1, 410)
  expect said_at(edit desk, 410) == [(1, "Train 1 will now leave on time.")]
  desk.cancel(1)
  expect desk.add(
    service([train(1, 10, 410), train(9, 10, 460)], 1, 600)
  ) fails :cancellation_unannounced
}

test "a change that was never announced doesn't outlast a cancellation" {
  var desk = desk_with(plain_station([1, 2]), [single(1, (10, 400, 12, 500))])
  desk.block(1, none)
  expect said_at(edit desk, 0).is_empty()
  desk.cancel(1)
  desk.add(service([train(1, 10, 400), train(9, 10, 460)], 1, 600))
  expect said_at(edit desk, 90).is_empty() and said_at(edit desk, 180).size == 1
}

// At 100, train 1 is amended from platform 1 to platform 2.
fn play_amended_platform(arrival: Time) -> Signaller {
  var signaller = Signaller(plain_station([1, 2]), [single(1, (10, arrival, 12, 200))])
  signaller.play_through(90)
  signaller.desk.cancel(1)
  signaller.desk.add(single(1, (10, arrival, 12, 200), platform: 2))
  signaller.play_through(800)
  signaller
}

test "an amended platform is used, and isn't announced" {
  signaller = play_amended_platform(arrival: 100)
  expect signaller.entered.get(1) == (2, 100) and signaller.left.get(1) == 200
  expect signaller.said.is_empty()
}

test "an amended platform is ignored once there has been news of the service" {
  signaller = play_amended_platform(arrival: 600)
  expect signaller.entered.get(1) == (1, 600) and signaller.left.get(1) == 690
  expect signaller.said == [(90, "Train 1 will leave about 8 minutes late.")]
}
