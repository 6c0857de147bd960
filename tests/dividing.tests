// Trains that come in as one and leave as several, at a station whose two platforms are four
// minutes apart.

import ../reassigner { Desk }
import ../src/fixtures {
  dividing, plain_station, portion, service, single, station_of_lengths, train, without_route,
}
import ../src/policy { Policy }
import ../src/station { Station, Track }
import ../src/visit { DividingService, Portion, Time, Train, TrainId }
import ./desks { Plan, desk_with, plans_in, said_at }

// It's due from line 10, and timetabled at platform 1. Train 1 leaves by line 11, and 2 by line 12.
fn pair(front: Time = 500, rear: Time = 600, arrival: Time = 400) -> DividingService {
  dividing([portion(1, 11, front), portion(2, 12, rear)], arrival)
}

fn trio() -> DividingService {
  dividing([portion(1, 11, 500, 80), portion(2, 12, 600, 80), portion(3, 11, 520, 80)])
}

test "a dividing train comes in once, and each portion leaves at its own time by its own line" {
  var desk = desk_with(plain_station([1, 2]), dividing: pair())
  advice = desk.advise(0)
  expect plans_in(advice) == [Plan { platform: 1, entries: [400], exits: [(1, 500), (2, 600)] }]
  expect advice.announcements.is_empty()
  [plan] = advice.assignments else panic("one")
  movements = [plan.entries.first(), plan.exit, plan.rear_portions[0].exit].filter_map(each => each)
  expect movements.map(each => (each.train, plain_station([1, 2]).routes[each.route].line))
    == [(1, 10), (1, 11), (2, 12)]
}

test "a portion waits for the one ahead to clear the platform" {
  var desk = desk_with(plain_station([1, 2]), dividing: pair(rear: each(500, 0)))
  expect plans_in(desk.advise(0))[0].exits == [(1, 500), (2, 545)]
}

test "a dividing train is moved from too short a platform, and waits for its passengers" {
  var desk = desk_with(station_of_lengths(150, 250), dividing: pair(200, 400, arrival: 100))
  expect plans_in(desk.advise(0))
    == [Plan { platform: 2, entries: [100], exits: [(1, 330), (2, 400)] }]
}

test "a dividing train is moved from a platform that one portion has no route out of" {
  var desk = desk_with(without_route(plain_station([1, 2]), 12, 1), dividing: pair())
  expect plans_in(desk.advise(0))
    == [Plan { platform: 2, entries: [400], exits: [(1, 500), (2, 600)] }]
}

test "too few portions is only given as the reason if no other applies" {
  var desk = desk_with(station_of_lengths(150, 150), [single(9, (10, 0, 11, 100))])
  before = copy desk
  alone = dividing([portion(1, 11, 500)])
  expect desk.add_dividing(pair()) fails :no_platform_suits
  expect desk.add_dividing(alone) fails :too_few_portions
  expect desk.add_dividing(dividing([])) fails :no_trains
  expect desk.add_dividing(dividing([portion(9, 11, 500)])) fails :repeated_train
  expect desk.add_dividing(dividing([
    portion(1, 11, 0, 9),
    portion(1, 12, 0, 9),
  ])) fails :repeated_train
  expect desk.add_dividing(DividingService { ..alone, platform: 3 }) fails :unknown_platform
  expect desk.add_dividing(dividing([portion(1, 99, 500)])) fails :no_platform_suits
  expect desk == before
}

test "a portion that can't leave keeps in those behind it, and holds the platform" {
  var desk = desk_with(station_of_lengths(250, 80), dividing: trio())
  desk.add(single(4, (10, 900, 11, 1000)))
  desk.block(12, none)
  expect plans_in(desk.advise(0)) == [
    Plan { platform: 1, entries: [400], exits: [(1, 500), (2, none), (3, none)] },
    Plan { platform: none, entries: [], exits: [(4, none)] },
  ]
}

test "another train is moved if the last portion will keep it waiting too long" {
  (rear, platform, enters) = each((Time(600), Track(1), 645), (Time(5000), Track(2), 450))

  // With no lookahead, it's for the dispatcher alone to see that.
  var desk = Desk.new(plain_station([1, 2]), Policy { lookahead_seconds: each(0, 1800) })
  desk.add_dividing(pair(rear: rear))
  desk.add(single(3, (10, 450, 11, 900)))
  plan = plans_in(desk.advise(0))[1]
  expect plan.platform == platform and plan.entries == [enters]
}

// Platform 1 is blocked until 1,000, which would make train 1 late and not train 2.
test "each portion's people are weighed by its own lateness" {
  (front, rear, platform) = each((u16(900), u16(0), Track(2)), (u16(0), u16(900), Track(1)))
  var desk = Desk.new(plain_station([1, 2]), Policy { lookahead_seconds: each(0, 1800) })
  desk.add_dividing(dividing([
    Portion { ..portion(1, 11, 500), riders: 0, boarders: front },
    Portion { ..portion(2, 12, 2000), riders: 0, boarders: rear },
  ]))

  desk.block(1, 1000)
  expect plans_in(desk.advise(0))[0].platform == platform
}

test "the riders of every portion count while a dividing train is held outside" {
  (riders, platform) = each((u16(900), Track(2)), (u16(0), Track(1)))
  var desk = desk_with(plain_station([1, 2]), dividing: dividing([
    Portion { ..portion(1, 11, 2000), riders: 0 },
    Portion { ..portion(2, 12, 2100), riders },
  ]))

  desk.block(1, 1000)
  expect plans_in(desk.advise(0))[0].platform == platform
}

// The ways from platform 1 to lines 11 and 12 go over tracks 21 and 22.
fn station_with_points() -> Station {
  var station = plain_station([1, 2])
  for edit route in station.routes {
    if route.platform == 1 and route.line != 10 { route.via = [route.line + 10] }
  }

  station
}

test "a dividing train changes platform to get every portion out, or as many as it can" {
  var desk = Desk.new(station_with_points(), Policy { lookahead_seconds: each(0, 1800) })
  desk.add_dividing(pair())
  desk.block(each(21, 22), none)
  expect plans_in(desk.advise(0))
    == [Plan { platform: 2, entries: [400], exits: [(1, 500), (2, 600)] }]
  desk.block(21, none)
  desk.block(12, none)
  expect plans_in(desk.advise(0))
    == [Plan { platform: 2, entries: [400], exits: [(1, 500), (2, none)] }]
}

test "any portion's id revises the arrival, and reports the entry" {
  var desk = desk_with(plain_station([1, 2]), dividing: pair())
  named = each(TrainId(1), TrainId(2))
  desk.revise_arrival(named, 700)
  expect plans_in(desk.advise(0))
    == [Plan { platform: 1, entries: [700], exits: [(1, 790), (2, 835)] }]
  expect desk.report_departure(named, 500) fails :still_outside
  desk.report_entry(named, 1, 600)
  expect desk.report_entry(each(1, 2), 1, 600) fails :already_in
  expect plans_in(desk.advise(600))
    == [Plan { platform: 1, entries: [], exits: [(1, 690), (2, 735)] }]
}

test "a dividing train is one train on its line, however early its other portions were due" {
  var desk = desk_with(plain_station([1, 2]), dividing: pair())
  desk.add(single(3, (10, 1000, 11, 1100)))
  desk.revise_arrival(each(1, 2), 1500)
  expect plans_in(desk.advise(0)).map(plan => plan.entries) == [[1500], [1000]]
}

test "uncoupling a dividing train is refused, as for a train with no partner" {
  var desk = desk_with(without_route(plain_station([1, 2]), 12, 1), dividing: pair())
  expect desk.uncouple(each(1, 2)) fails :no_partner
  desk.report_entry(1, 2, 400)
  expect desk.uncouple(each(1, 2)) fails :already_in
}

test "a departure is revised for the named portion alone" {
  var desk = desk_with(plain_station([1, 2]), dividing: pair())
  desk.revise_departure(2, 900)
  expect plans_in(desk.advise(0))[0].exits == [(1, 500), (2, 900)]
  desk.revise_departure(2, 0)
  desk.revise_departure(1, 520)
  expect plans_in(desk.advise(0))[0].exits == [(1, 520), (2, 600)]
}

test "the platform is held until the last portion has left" {
  var desk = desk_with(station_of_lengths(250, 80), dividing: pair())
  desk.add(single(3, (10, 560, 11, 700)))
  desk.report_entry(1, 1, 400)
  desk.report_departure(1, 500)
  advice = desk.advise(550)
  expect advice.assignments[0].is_standing
    and plans_in(advice) == [
      Plan { platform: 1, entries: [], exits: [(2, 600)] },
      Plan { platform: 1, entries: [645], exits: [(3, 735)] },
    ]

  expect desk.report_entry(3, 1, 560) fails :platform_taken
  expect desk.revise_departure(1, 600) fails :unknown_train
  desk.report_departure(2, 600)
  desk.report_entry(3, 1, 645)
}

test "a portion that leaves out of turn is believed, and the rest keep their order" {
  var desk = desk_with(plain_station([1, 2]), dividing: trio())
  desk.report_entry(3, 1, 400)
  desk.report_departure(2, 490)
  expect plans_in(desk.advise(490))[0].exits == [(1, 535), (3, 580)]
}

test "a portion can only be reported out by a route of its own" {
  var desk = desk_with(without_route(plain_station([1, 2]), 12, 1), dividing: pair())
  desk.report_entry(1, 1, 400)
  expect plans_in(desk.advise(400))[0].exits == [(1, none), (2, none)]
  expect desk.report_departure(2, 500) fails :no_route
  expect desk.report_departure(1, 1001) fails :implausible_time
  desk.report_departure(1, 500)
}

test "each portion's delay is announced alone, against its own timetable" {
  var desk = desk_with(plain_station([1, 2]), dividing: pair())
  desk.revise_arrival(2, 700)
  expect said_at(edit desk, 0).is_empty()
    and said_at(edit desk, 90) == [
      (1, "Train 1 will leave about 4 minutes late."),
      (2, "Train 2 will leave about 3 minutes late."),
    ]

  desk.revise_departure(2, 1200)
  expect said_at(edit desk, 100).is_empty() and said_at(edit desk, 189).is_empty()
  expect said_at(edit desk, 190) == [(2, "Train 2 will leave about 10 minutes late.")]
}

test "a portion's delay waits until its own departure is near, and outlasts the portion ahead" {
  var desk = desk_with(plain_station([1, 2]), dividing: pair(rear: 3000))
  desk.revise_departure(2, 3300)
  expect said_at(edit desk, 0).is_empty()
  desk.report_entry(1, 1, 400)
  desk.report_departure(1, 500)
  expect said_at(edit desk, 1199).is_empty()
  expect said_at(edit desk, 1200) == [(2, "Train 2 will leave about 5 minutes late.")]
}

const moved_over_bridge =
  " will now leave from platform 2, not platform 1. Please cross the bridge. "
    + "The step-free route takes about 4 minutes."

test "a platform change is announced once for all the portions, before their delays" {
  var desk = desk_with(station_of_lengths(150, 250), dividing: pair(200, 400, arrival: 100))
  expect said_at(edit desk, 0).is_empty()
    and said_at(edit desk, 90) == [
      (1, "Train 1 and Train 2" + moved_over_bridge),
      (1, "Train 1 will leave about 2 minutes late."),
    ]

  expect said_at(edit desk, 95).is_empty()
}

test "a platform change is announced once a portion's leaving makes the platform suit the rest" {
  var desk = desk_with(each(station_of_lengths(250, 150), plain_station([1, 2])), dividing: pair())
  desk.report_entry(1, 2, 400)
  desk.report_departure(1, 450)
  var advised = copy desk
  expect said_at(edit desk, 460) == [(2, "Train 2" + moved_over_bridge)]
  expect plans_in(advised.advise(460))[0].exits == [(2, 700)]
}

test "nobody is sent to a platform while it's too short for the remaining portions" {
  var desk = desk_with(station_of_lengths(250, 150), dividing: trio())
  desk.report_entry(1, 2, 400)
  expect said_at(edit desk, 400).is_empty()
  desk.report_departure(1, 410)
  expect said_at(edit desk, 410).is_empty()
  desk.report_departure(3, 460)
  expect said_at(edit desk, 460) == [(2, "Train 2" + moved_over_bridge)]
}

fn standing_with_block(line: Track) -> Desk {
  var desk = desk_with(plain_station([1, 2]), dividing: pair())
  desk.report_entry(1, 1, 400)
  desk.block(line, none)
  desk
}

test "a portion is suspended with the one ahead, and isn't let go without a word" {
  var desk = standing_with_block(11)
  expect plans_in(desk.advise(400))[0].exits == [(1, none), (2, none)]
  expect said_at(edit desk, 490) == [
    (1, "Train 1 will not leave until further notice."),
    (2, "Train 2 will not leave until further notice."),
  ]

  desk.report_departure(2, 600)
  desk.unblock(11)
  var advised = copy desk
  expect plans_in(advised.advise(610))[0].exits == [(1, 645)]
  expect said_at(edit desk, 610) == [(1, "Train 1 will leave about 2 minutes late.")]
}

test "a portion isn't suspended with the one behind" {
  var desk = standing_with_block(12)
  expect plans_in(desk.advise(400))[0].exits == [(1, 500), (2, none)]
  expect said_at(edit desk, 490) == [(2, "Train 2 will not leave until further notice.")]
  desk.report_departure(1, 500)
  expect said_at(edit desk, 500).is_empty() and said_at(edit desk, 600).is_empty()
}

test "cancelling any portion calls off them all" {
  var desk = desk_with(plain_station([1, 2]), dividing: pair())
  desk.cancel(2)
  advice = desk.advise(0)
  expect advice.assignments.is_empty()
  expect advice.announcements.map(each => (each.train, each.english, each.japanese))
    == [(1, "Train 1 and Train 2 will not run.", "1号・2号は、運休となります。")]
}

test "a portion that has left isn't cancelled" {
  var desk = desk_with(plain_station([1, 2]), dividing: pair())
  desk.report_entry(1, 1, 400)
  desk.report_departure(1, 500)
  desk.cancel(2)
  advice = desk.advise(510)
  expect advice.assignments.is_empty()
  expect advice.announcements.map(each => each.english) == ["Train 2 will not run."]
}

test "a cancellation goes by the earliest departure of the portions that it names" {
  var desk = desk_with(plain_station([1, 2]), dividing: dividing([
    portion(1, 11, 4000, 80),
    portion(2, 12, 2000, 80),
    portion(3, 11, 3000, 80),
  ]))
  desk.cancel(1)
  var amended = copy desk
  expect said_at(edit desk, 199).is_empty()
  expect said_at(edit desk, 200) == [(1, "Train 1 and Train 2 and Train 3 will not run.")]
  amended.add(single(2, (10, 1900, 12, 2000)))
  expect said_at(edit amended, 1199).is_empty()
  expect said_at(edit amended, 1200) == [(1, "Train 1 and Train 3 will not run.")]
}

// Train 1 was announced as 4 minutes late, and train 2 as 10.
fn late_and_cancelled() -> Desk {
  var desk = desk_with(plain_station([1, 2]), dividing: pair())
  desk.revise_arrival(1, 700)
  desk.revise_departure(2, 1200)
  expect said_at(edit desk, 0).is_empty()
  expect desk.advise(90).announcements.map(each => each.news) == [:delay(4), :delay(10)]
  desk.cancel(1)
  desk
}

test "a portion that's added alone takes over its own delay" {
  var desk = late_and_cancelled()
  desk.add(single(2, (10, 700, 12, 600)))
  desk.revise_departure(2, 1200)
  expect said_at(edit desk, 95) == [(1, "Train 1 will not run.")]
  advice = desk.advise(300)
  expect advice.announcements.is_empty() and plans_in(advice)[0].exits == [(2, 1200)]
}

test "portions that are added in another order each take over their own delay" {
  var desk = late_and_cancelled()
  desk.add_dividing(dividing([portion(2, 12, 600), portion(1, 11, 1000)], 700))
  desk.revise_departure(2, 1200)
  expect plans_in(desk.advise(95))[0].exits == [(2, 1200), (1, 1245)]
  expect said_at(edit desk, 300).is_empty()
}

test "a coupling that's amended to divide leaves each portion its delay and its passengers" {
  var desk = desk_with(plain_station([1, 2]))
  desk.add(service([train(1, 10, 400), train(2, 10, 400)], 1, 600))
  desk.revise_departure(1, 900)
  desk.block(1, none)
  expect said_at(edit desk, 0).is_empty() and said_at(edit desk, 90).size == 2
  desk.unblock(1)
  desk.cancel(1)
  expect desk.add_dividing(trio()) fails :cancellation_unannounced
  desk.add_dividing(pair())
  desk.revise_departure(1, 800)
  expect plans_in(desk.advise(95))
    == [Plan { platform: 2, entries: [400], exits: [(1, 800), (2, 845)] }]
  expect said_at(edit desk, 300).is_empty()
}

test "news of one portion counts for the others, even once it has left or been added again" {
  var desk = desk_with(plain_station([1, 2]), dividing: pair(rear: 1000))
  desk.revise_departure(1, 650)
  expect said_at(edit desk, 0).is_empty() and said_at(edit desk, 90).map(said => said.0) == [1]
  if each(true, false) {
    desk.cancel(1)
    desk.add(single(1, (10, 400, 11, 500)))
  } else {
    desk.report_entry(1, 1, 400)
    desk.report_departure(1, 650)
    desk.cancel(2)
  }

  expect desk.add(
    service([train(2, 10, 700), train(9, 10, 700)], 1, 1000)
  ) fails :cancellation_unannounced
}

// Both come in by 775, and leave at 835, which is 4 minutes late.
fn late_and_coupled(ids: [TrainId]) -> Desk {
  var desk = late_and_cancelled()
  desk.add(service(ids.map(id => train(id, 10, 700)), 1, 595))
  desk
}

test "portions that are amended to couple take over the first one's delay" {
  var desk = late_and_coupled([1, 2]), swapped = late_and_coupled([2, 1])
  desk.revise_departure(1, 1200)
  swapped.revise_departure(1, 1200)
  expect said_at(edit desk, 95).is_empty() and said_at(edit swapped, 95).is_empty()
  expect said_at(edit desk, 185) == [(1, "Train 1 and Train 2 will leave about 10 minutes late.")]
  expect said_at(edit swapped, 185).is_empty()
}

test "a train that was said to be later than its new partner doesn't leave without a word" {
  var desk = late_and_coupled([1, 2])
  desk.report_entry(1, 1, 690)
  desk.report_entry(2, 1, 690)
  desk.revise_departure(1, 835)
  expect said_at(edit desk, 690).is_empty() and said_at(edit desk, 744).is_empty()
  expect said_at(edit desk, 745) == [(1, "Train 1 and Train 2 will leave about 4 minutes late.")]
  expect said_at(edit desk, 835).is_empty()
}

test "a train that was said to be later than its new partner is corrected in three settling times" {
  var desk = late_and_coupled([1, 2])
  expect said_at(edit desk, 95).is_empty() and said_at(edit desk, 364).is_empty()
  expect said_at(edit desk, 365) == [(1, "Train 1 and Train 2 will leave about 4 minutes late.")]
  expect said_at(edit desk, 700).is_empty()
}

test "a former portion still has its own delay if its coupling is amended to divide again" {
  var desk = late_and_coupled([1, 2])
  desk.cancel(1)
  desk.add_dividing(pair(arrival: 700))
  desk.revise_departure(2, 1200)
  expect said_at(edit desk, 95).is_empty() and said_at(edit desk, 300).is_empty()
}
