import ./src/fixtures { branch_in, junction, main_in, main_out, service, train }
import ./src/visit { Train }
import ./tests/desks { changes_in, desk_with, said_at }

test "a station that fails its check gets no desk" {
  expect Desk.new(Station { ..junction(), walks: [] }, Policy {}) fails :missing_walk(1, 2)
}

test "a service that makes no sense is refused" {
  var desk = desk_with(junction(), [service([train(1, main_in, 100)], 1, 300)])
  expect desk.add(service([], 1, 300)) fails :no_trains
  expect desk.add(service([train(1, main_in, 0)], 1, 300)) fails :repeated_train
  twins = [train(2, main_in, 0), train(2, main_in, 0)]
  expect desk.add(service(twins, 1, 300)) fails :repeated_train
  expect desk.add(service([train(2, main_in, 0)], main_in, 300)) fails :unknown_platform
  expect desk.add(service([train(2, 99, 0)], 1, 300)) fails :no_platform_suits
  expect desk.add(service([train(2, main_in, 0, 251)], 1, 300)) fails :no_platform_suits
  expect desk.advise(0).assignments.size == 1
}

test "a report about something unknown is refused, as is a clock that goes back" {
  var desk = desk_with(junction())
  expect desk.revise_arrival(1, 0) fails :unknown_train
  expect desk.revise_departure(1, 0) fails :unknown_train
  expect desk.block(each(5, 99), none) fails :unknown_track
  expect desk.advise(10).assignments.is_empty()
  expect desk.advise(9) fails :clock_went_back
}

test "a train that's too long for its own platform is moved" {
  var desk = desk_with(junction(), [service([train(1, branch_in, 100, 200)], 3, 900)])
  expect desk.advise(0).assignments[0].platform == 2
}

test "revisions move the plan, but never ahead of the timetable" {
  var desk = desk_with(junction(), [service([train(1, main_in, 100)], 1, 300)])
  desk.revise_arrival(1, 500)
  expect desk.advise(0).assignments[0].exit?.starts == 590
  desk.revise_departure(1, 800)
  expect desk.advise(0).assignments[0].exit?.starts == 800
  desk.revise_arrival(1, 0)
  desk.revise_departure(1, 100)
  expect desk.advise(0).assignments[0].exit?.starts == 300
}

test "an overdue train is taken to be waiting at the signal" {
  var desk = desk_with(junction(), [service([train(1, main_in, 100)], 1, 300)])
  expect desk.advise(150).assignments[0].entries[0].starts == 150
}

test "a train stops giving way to one that turns out to be hours late" {
  var desk = desk_with(junction(), [
    service([Train { ..train(1, branch_in, 280, 200), riders: 10, boarders: 900 }], 1, 100),
    service([Train { ..train(2, main_in, 230, 200), riders: 10, boarders: 10 }], 2, 0),
    service([Train { ..train(3, branch_in, 100), riders: 900, boarders: 10 }], 2, 300),
    service([Train { ..train(4, branch_in, 180, 200), riders: 900, boarders: 900 }], 1, 200),
  ])

  before = desk.advise(0).assignments
  expect before[0].entries[0].starts < before[1].entries[0].starts
  desk.revise_arrival(1, 9000)
  expect desk.advise(5).assignments[1].entries[0].starts == 300
}

test "a block can be shortened and lifted" {
  var desk = desk_with(junction(), [service([train(1, main_in, 100)], 1, 300)])
  desk.block(1, none)
  expect desk.advise(0).assignments[0].platform == 2
  desk.block(1, 110)
  expect desk.advise(0).assignments[0].entries[0].starts == 110
  desk.unblock(1)
  expect desk.advise(0).assignments[0].entries[0].starts == 100
}

test "a train that's in stays there, and its tracks are busy until it has cleared them" {
  var desk = desk_with(junction(), [
    service([train(1, main_in, 100)], 1, 300),
    service([train(2, branch_in, 110, 200)], 2, 400),
  ])

  desk.report_entry(1, 2, 100)
  [first, second] = desk.advise(105).assignments else panic("two")
  expect first.platform == 2 and first.is_standing and first.entries.is_empty()
  expect second.entries[0].starts == 330
  desk.report_departure(1, 320)
  expect desk.advise(325).assignments.map(each => each.entries[0].starts) == [350]
}

test "a movement that can't have happened is refused" {
  var desk = desk_with(junction(), [
    service([train(1, main_in, 100), train(2, main_in, 200)], 1, 400),
    service([train(3, branch_in, 100)], 2, 400),
  ])

  expect desk.report_entry(9, 1, 100) fails :unknown_train
  expect desk.report_entry(3, 1, 100) fails :no_route
  expect desk.report_departure(3, 100) fails :still_outside
  desk.report_entry(1, 2, 100)
  expect desk.report_entry(1, 2, 100) fails :already_in
  expect desk.report_entry(3, 2, 200) fails :platform_taken
  expect desk.report_entry(2, 1, 200) fails :partner_elsewhere
  expect desk.report_departure(1, 200) fails :still_outside
  desk.report_entry(2, 2, 200)
  desk.report_departure(2, 400)
  expect desk.advise(400).assignments.map(each => each.train) == [3]
}

test "a movement is only believed from an hour before the last advice to ten minutes after" {
  var desk = desk_with(junction(), [service([train(1, main_in, 400)], 1, 500)])
  _ = desk.advise(4000)
  before = copy desk
  expect desk.report_entry(1, 1, each(399, 4601, 86_500)) fails :implausible_time
  expect desk == before
  expect desk.report_departure(1, 4601) fails :still_outside
  expect desk.report_entry(1, 9, 4601) fails :no_route
  desk.report_entry(1, 1, 400)
  expect desk.report_departure(1, each(399, 4601)) fails :implausible_time
  desk.report_departure(1, 4600)
}

test "any time is believed before the first advice, and not after it" {
  var desk = desk_with(junction(), [service([train(1, main_in, 400)], 1, 500)])
  var advised = copy desk
  desk.report_entry(1, 1, 86_500)
  desk.report_departure(1, 0)
  _ = advised.advise(0)
  expect advised.report_entry(1, 1, 601) fails :implausible_time
}

test "a partner that's let in out of turn goes to the front" {
  var desk =
    desk_with(junction(), [service([train(1, main_in, 200), train(2, branch_in, 100)], 2, 400)])
  desk.report_entry(2, 2, 100)
  [pair] = desk.advise(100).assignments else panic("one")
  expect pair.train == 2 and pair.entries.map(entry => entry.train) == [1]
}

test "the dwell counts from the last train to stop, which needn't be the last one reported" {
  // The first stops at 130. The second has a shorter route, or its report was held up.
  (line, enters) = each((main_out, u32(105)), (main_in, u32(50)))
  var desk = desk_with(junction(), [service([train(1, main_in, 100), train(2, line, 50)], 1, 0)])
  desk.report_entry(1, 1, 100)
  desk.report_entry(2, 1, enters)
  expect desk.advise(105).assignments[0].exit?.starts == 190
}

test "no partner is sent after a train that was put on too short a platform" {
  var desk = desk_with(junction(), [
    service([train(1, main_in, 100), train(2, main_in, 200)], 1, 400),
    service([train(3, branch_in, 300)], 3, 500),
  ])

  desk.report_entry(1, 3, 100)
  [pair, other] = desk.advise(100).assignments else panic("two")
  expect pair.platform == 3 and pair.entries.is_empty() and pair.exit is none
  expect other.platform == 2

  // Once they're uncoupled, each can go on alone.
  desk.uncouple(2)
  expect desk.advise(100).assignments.all(each => each.exit is not none)
}

test "uncoupling frees a train from a very late partner" {
  var desk =
    desk_with(junction(), [service([train(1, main_in, 100), train(2, branch_in, 2000)], 2, 400)])
  desk.report_entry(1, 2, 100)
  expect desk.advise(100).assignments[0].exit?.starts == 2090
  expect desk.uncouple(1) fails :already_in
  desk.uncouple(2)
  expect desk.uncouple(2) fails :no_partner
  expect desk.advise(100).assignments.map(each => each.exit?.starts) == [400, 2090]
}

test "an uncoupled train keeps its place among those that are due at the same time" {
  trains = [train(1, main_in, 100, 60), train(2, main_in, 100, 60), train(3, main_in, 100, 60)]
  var desk =
    desk_with(junction(), [service(trains, 1, 400), service([train(4, main_in, 100)], 2, 400)])
  desk.uncouple(each(1, 2, 3))
  entries = desk.advise(0).assignments.flat_map(each => each.entries)
  expect entries.sorted_by(entry => entry.starts).map(entry => entry.train) == [1, 2, 3, 4]
}

test "cancelling a standing service frees its platform" {
  var desk = desk_with(junction(), [
    service([train(1, main_in, 0)], 1, 900),
    service([train(2, main_in, 100)], 1, 300),
  ])

  desk.report_entry(1, 1, 0)
  desk.cancel(1)
  expect desk.cancel(1) fails :unknown_train
  expect desk.advise(50).assignments.map(each => each.platform) == [1]
}

test "a change is announced once, when it has settled" {
  var desk = desk_with(junction(), [service([train(1, branch_in, 400)], 2, 500)])
  desk.block(2, none)
  expect changes_in(desk.advise(0)).is_empty() and changes_in(desk.advise(89)).is_empty()
  [announcement] =
    desk.advise(90).announcements.filter(each => each.news is :platform_change(_)) else panic("one")
  expect announcement.japanese
    == "1号は、発車番線を2番線から3番線に変更いたします。跨線橋をお渡りください。段差のない経路では約4分かかります。"
  expect announcement.english
    == "Train 1 will now leave from platform 3, not platform 2. Please cross the bridge. "
      + "The step-free route takes about 4 minutes."
  expect changes_in(desk.advise(100)).is_empty()
}

test "a change that's dropped before it settles is never heard of, and starts again" {
  var desk = desk_with(junction(), [service([train(1, main_in, 300)], 1, 500)])
  desk.block(1, none)
  expect changes_in(desk.advise(0)).is_empty()
  desk.unblock(1)
  expect changes_in(desk.advise(80)).is_empty()
  desk.block(1, none)
  expect changes_in(desk.advise(100)).is_empty() and changes_in(desk.advise(189)).is_empty()
  expect changes_in(desk.advise(190)) == [(1, 1, 2)]
}

test "a change to a distant train is kept back until passengers need it" {
  var desk = desk_with(junction(), [service([train(1, branch_in, 5000)], 2, 5100)])
  desk.block(2, none)
  expect changes_in(desk.advise(0)).is_empty() and changes_in(desk.advise(4459)).is_empty()
  expect changes_in(desk.advise(4460)) == [(1, 2, 3)]
}

test "a change is announced at once when the train is signalled in, and the train waits" {
  var desk = desk_with(junction(), [service([train(1, main_in, 100)], 1, 200)])
  desk.report_entry(1, 3, 100)
  expect changes_in(desk.advise(105)) == [(1, 1, 3)]
  desk.revise_departure(1, 0)
  expect desk.advise(200).assignments[0].exit?.starts == 345
}

test "the departure allows for the time that a change takes to settle" {
  var desk = desk_with(junction(), [service([train(1, branch_in, 120)], 2, 210)])
  desk.block(2, none)
  expect desk.advise(0).assignments[0].exit?.starts == 330
  expect desk.advise(90).assignments[0].exit?.starts == 330
}

test "a train that's moved twice waits for both walks, even once it's uncoupled" {
  var desk = desk_with(junction(), [
    service([train(1, main_in, 100, 60), train(2, main_in, 150, 60)], 1, 200),
  ])
  desk.block(1, none)
  desk.block(2, none)
  expect changes_in(desk.advise(0)).is_empty() and changes_in(desk.advise(90)) == [(1, 1, 3)]
  desk.unblock(2)
  desk.report_entry(1, 2, 100)
  expect changes_in(desk.advise(100)) == [(1, 3, 2)]
  desk.uncouple(2)
  expect desk.advise(110).assignments.all(each => (each.exit?.starts else 0) >= 570)
}

test "a delay is announced when it has settled, and again only if it changes by two minutes" {
  var desk = desk_with(junction(), [service([train(1, main_in, 1000)], 1, 1090)])
  desk.revise_arrival(1, 1300)
  expect said_at(edit desk, 0).is_empty() and said_at(edit desk, 89).is_empty()
  expect said_at(edit desk, 90) == [(1, "Train 1 will leave about 5 minutes late.")]
  desk.revise_arrival(1, 1360)
  expect said_at(edit desk, 100).is_empty() and said_at(edit desk, 200).is_empty()
  desk.revise_arrival(1, 1420)
  expect said_at(edit desk, 210).is_empty()
  desk.revise_arrival(1, 1000)
  expect said_at(edit desk, 220).is_empty() and said_at(edit desk, 300).is_empty()
  expect said_at(edit desk, 310) == [(1, "Train 1 will now leave on time.")]
}

test "a delay that creeps up to two minutes has to settle like any other" {
  var desk = desk_with(junction(), [service([train(1, main_in, 100)], 1, 1000)])
  desk.revise_departure(1, 1060)
  expect said_at(edit desk, 0).is_empty()
  desk.revise_departure(1, 1120)
  expect said_at(edit desk, 90).is_empty() and said_at(edit desk, 179).is_empty()
  expect said_at(edit desk, 180) == [(1, "Train 1 will leave about 2 minutes late.")]
}

test "an overdue train's delay is announced, although it grows with the clock" {
  var desk = Desk.new(junction(), Policy { settle_seconds: 120 })
  desk.add(service([train(1, main_in, 0)], 1, 90))
  for now in 0..240 by 5 { expect said_at(edit desk, Time(now)).is_empty() }
  expect said_at(edit desk, 240) == [(1, "Train 1 will leave about 4 minutes late.")]
}

test "a service with no way out is announced as suspended, once it's near" {
  var desk =
    desk_with(junction(), [service([train(1, main_in, 3000), train(2, main_in, 3100)], 1, 3300)])
  desk.block(main_out, none)
  expect said_at(edit desk, 0).is_empty() and said_at(edit desk, 1499).is_empty()
  expect said_at(edit desk, 1500)
    == [(1, "Train 1 and Train 2 will not leave until further notice.")]
  expect said_at(edit desk, 1600).is_empty()
}

test "a train that's suddenly free to go doesn't leave without a word" {
  var desk = desk_with(junction(), [service([train(1, main_in, 0)], 1, 100)])
  desk.report_entry(1, 1, 0)
  desk.block(main_out, each(none, some(Time(2000))))
  expect said_at(edit desk, 0).is_empty() and said_at(edit desk, 90).size == 1
  desk.unblock(main_out)
  advice = desk.advise(600)
  expect advice.assignments[0].exit?.starts == 600
  expect advice.announcements.map(each => each.news) == [:delay(8)]
}

test "the nearest attendants guide a moved crowd and help it board, once it has been told" {
  var desk = desk_with(junction(), [service([train(1, branch_in, 400)], 2, 500)])
  desk.place_attendant(7, 3)
  desk.place_attendant(8, 1)
  expect desk.place_attendant(9, main_in) fails :unknown_platform
  desk.block(2, none)
  expect desk.advise(0).staff_moves.is_empty()
  expect desk.advise(90).staff_moves == [
    StaffMove {
      attendant: 8,
      from: 1,
      job: Job { duty: :guide, train: 1, platform: 2 },
      arrives: 110,
    },
    StaffMove {
      attendant: 7,
      from: 3,
      job: Job { duty: :board, train: 1, platform: 3 },
      arrives: 90,
    },
  ]

  expect desk.advise(100).staff_moves.is_empty()
  desk.dismiss_attendant(7)
  expect desk.advise(110).unstaffed == [Job { duty: :board, train: 1, platform: 3 }]

  // The guide is free once the crowd has crossed, and the train is late enough to be reached.
  desk.revise_departure(1, 600)
  expect desk.advise(330).staff_moves.map(move => (move.attendant, move.arrives)) == [(8, 570)]
}

test "an attendant is sent to a coupling shortly before it, and ahead of other jobs" {
  var desk =
    desk_with(junction(), [service([train(1, main_in, 900), train(2, main_in, 1000)], 1, 1200)])
  desk.place_attendant(7, 3)
  expect desk.advise(699).staff_moves.is_empty()
  desk.report_entry(1, 2, 700)
  advice = desk.advise(700)
  expect advice.staff_moves.map(move => move.job) == [Job { duty: :couple, train: 1, platform: 2 }]
  expect advice.unstaffed.map(job => job.duty) == [:guide, :board]
}
