// A lift fails or is mended, at a station whose two platforms are four minutes apart.

import ../reassigner { Advice, Desk }
import ../src/fixtures { dividing, plain_station, portion, single }
import ../src/staff { Job, StaffMove }
import ../src/station { Station, Track }
import ../src/visit { DividingService, Service, Time, TrainId }
import ./desks { Plan, desk_with, only_plan_in }

// Platform 1 is blocked until further notice.
fn blocked_desk(
  station: Station = plain_station([1, 2]),
  added: Service = single(1, (10, 100, 11, 200)),
) -> Desk {
  var desk = desk_with(station, [added])
  desk.block(1, none)
  desk
}

// Platform 3 is 300 seconds from platform 1, and 240 from platform 2.
fn three_platforms() -> Station {
  var station = plain_station([1, 2, 3])
  station.walks[1].step_free_seconds = 300
  station
}

fn Advice.english(self) -> List<Text> { @announcements.map(each => each.english) }

fn change_to(platform: Track, minutes: Int) -> Text {
  "Train 1 will now leave from platform {platform}, not platform 1. Please cross the bridge."
    + " The step-free route takes about {minutes} minutes."
}

test "a train waits for a walk that's revised to be longer, and its change gives the new time" {
  var desk = blocked_desk()
  (from, to): (Track, Track) = each((2, 1), (1, 2))
  desk.revise_walk(from, to, 400)
  first = desk.advise(0)
  expect only_plan_in(first) == Plan { platform: 2, entries: [100], exits: [(1, 490)] }
  expect first.announcements.is_empty()
  settled = desk.advise(90)
  expect settled.english() == [change_to(2, minutes: 7), "Train 1 will leave about 4 minutes late."]
  expect settled.announcements[0].japanese.ends_with("段差のない経路では約7分かかります。")
}

test "a lift that's mended before the change is announced costs nothing" {
  var desk = blocked_desk()
  desk.revise_walk(2, 1, 400)
  _ = desk.advise(0)
  desk.revise_walk(2, 1, 240)
  advice = desk.advise(90)
  expect only_plan_in(advice).exits == [(1, 330)]
    and advice.english()[0] == change_to(2, minutes: 4)
}

test "a longer walk has a train held that would have been moved" {
  var desk = blocked_desk()
  desk.block(1, 500)
  expect only_plan_in(desk.advise(0)) == Plan { platform: 2, entries: [100], exits: [(1, 330)] }
  desk.revise_walk(1, 2, 600)
  expect only_plan_in(desk.advise(30)) == Plan { platform: 1, entries: [500], exits: [(1, 590)] }
  expect desk.advise(90).announcements.is_empty()
  expect desk.advise(120).english() == ["Train 1 will leave about 6 minutes late."]
}

test "a platform change falls due by a revised walk's new time" {
  var desk = blocked_desk(added: single(1, (10, 1000, 11, 1100)))
  desk.revise_walk(1, 2, 400)
  expect desk.advise(0).announcements.is_empty()
  expect desk.advise(299).announcements.is_empty()
  advice = desk.advise(300)
  expect advice.english() == [change_to(2, minutes: 7)]
    and only_plan_in(advice).exits == [(1, 1100)]
}

test "revising one walk leaves the others, so another platform may now be nearer" {
  var desk = blocked_desk(three_platforms())
  desk.revise_walk(1, 2, 400)
  expect only_plan_in(desk.advise(0)) == Plan { platform: 3, entries: [100], exits: [(1, 390)] }
  expect desk.advise(90).english()[0] == change_to(3, minutes: 5)
}

test "an attendant is only sent if they'd be in time by the revised walk" {
  var near = desk_with(plain_station([1, 2]), attendants: [2])
  near.add_dividing(dividing([portion(1, 11, 500), portion(2, 11, 600)]))
  var far = copy near
  job = Job { duty: :divide, train: 1, platform: 1 }

  near.revise_walk(1, 2, 389)
  in_time = near.advise(100)
  expect in_time.staff_moves == [StaffMove { attendant: 1, from: 2, job, arrives: 489 }]
  expect in_time.unstaffed.is_empty()

  far.revise_walk(1, 2, 390)
  too_late = far.advise(100)
  expect too_late.staff_moves.is_empty() and too_late.unstaffed == [job]
}

test "a revision needs two different platforms, and changes nothing if it's refused" {
  var desk = desk_with(plain_station([1, 2]), [single(1, (10, 100, 11, 200))])
  expect desk.revise_walk(1, 9, 400) fails :unknown_platform
  expect desk.revise_walk(10, 1, 400) fails :unknown_platform
  expect desk.revise_walk(9, 9, 400) fails :unknown_platform
  expect desk.revise_walk(1, 1, 400) fails :same_platform
  desk.block(1, none)
  expect only_plan_in(desk.advise(0)) == Plan { platform: 2, entries: [100], exits: [(1, 330)] }
}

test "a walk may take no time, or the longest that there is" {
  var desk = blocked_desk()
  (seconds, leaves): (u16, Int) = each((0, 200), (65_535, 65_625))
  desk.revise_walk(1, 2, seconds)
  expect only_plan_in(desk.advise(0)).exits == [(1, leaves)]
}

test "a walk that doesn't cross the bridge still doesn't, however long it takes" {
  var station = plain_station([1, 2])
  station.walks[0].crosses_bridge = false
  var desk = blocked_desk(station)
  desk.revise_walk(1, 2, 400)
  _ = desk.advise(0)
  expect desk.advise(90).english()[0] == "Train 1 will now leave from platform 2, not platform 1."
}

// The passengers are sent from platform 1 to platform 2 at 90, and should all be there at 330.
fn moved_crowd(
  station: Station = plain_station([1, 2]),
  added: Service = single(1, (10, 100, 11, 200)),
) -> Desk {
  var desk = blocked_desk(station, added)
  _ = desk.advise(0)
  expect desk.advise(90).english()[0] == change_to(2, minutes: 4)
  desk
}

test "a train waits for passengers whose lift fails on the way, and only its delay is announced" {
  var desk = moved_crowd()
  desk.revise_walk(1, 2, 400)
  advice = desk.advise(100)
  expect only_plan_in(advice).exits == [(1, 490)] and advice.announcements.is_empty()
  desk.report_entry(1, 2, 100)
  expect desk.advise(190).english() == ["Train 1 will leave about 4 minutes late."]
  expect desk.advise(489).unstaffed.has(Job { duty: :guide, train: 1, platform: 1 })
}

test "a lift that fails once the passengers have arrived doesn't hold their train" {
  var desk = moved_crowd(added: single(1, (10, 100, 11, 400)))
  desk.report_entry(1, 2, 100)
  (last_advice, leaves): (Time, Int) = each((329, 690), (330, 400))
  _ = desk.advise(last_advice)
  desk.revise_walk(1, 2, 600)
  expect only_plan_in(desk.advise(340)).exits == [(1, leaves)]
}

test "a lift that's mended doesn't hurry passengers who may be on the ramp" {
  var desk = moved_crowd()
  desk.revise_walk(1, 2, 60)
  expect only_plan_in(desk.advise(95)).exits == [(1, 330)]
  desk.revise_walk(1, 2, 400)
  desk.revise_walk(1, 2, 240)
  expect only_plan_in(desk.advise(100)).exits == [(1, 490)]
}

test "passengers who are on their way aren't affected by another walk" {
  var desk = moved_crowd(three_platforms())
  desk.revise_walk(each(1, 2), 3, 900)
  expect only_plan_in(desk.advise(100)) == Plan { platform: 2, entries: [100], exits: [(1, 330)] }
}

test "an amended service waits for passengers whose lift failed while it was cancelled" {
  var desk = moved_crowd()
  desk.cancel(1)
  desk.revise_walk(1, 2, 400)
  desk.add(single(1, (10, 100, 11, 200)))
  expect only_plan_in(desk.advise(100)) == Plan { platform: 2, entries: [100], exits: [(1, 490)] }
}

test "revising a walk to the time that it already has changes nothing" {
  var desk = moved_crowd()
  seconds: u16 = each(60, 240, 400)
  desk.revise_walk(1, 2, seconds)
  _ = desk.advise(each(100, 330, 600))
  var again = copy desk
  again.revise_walk(2, 1, seconds)
  expect again == desk
}

// At 100 an attendant leaves platform 2 to divide a train at platform 1, and should arrive at 340.
fn walking_attendant() -> Desk {
  var desk = desk_with(plain_station([1, 2]), attendants: [2])
  desk.add_dividing(dividing([portion(1, 11, 500), portion(2, 11, 600)]))
  expect desk.advise(100).staff_moves.map(move => move.arrives) == [340]
  desk
}

// Swaps a dividing train for another, whose dividing ends 390 seconds from now. Returns when the
// attendant will get there, if they're sent.
fn Desk.divide_another(edit self, platform: Track, now: Time, former: TrainId = 1) -> Int? {
  @cancel(former)
  portions = [portion(former + 2, 11, 2000), portion(former + 3, 11, 2100)]
  another = dividing(portions, arrival: now + 300)
  @add_dividing(DividingService { ..another, platform })
  @advise(now).staff_moves.first()?.arrives
}

test "an attendant whose lift fails on the way keeps their job" {
  var desk = walking_attendant()
  desk.revise_walk(1, 2, 600)
  advice = desk.advise(110)
  expect advice.staff_moves.is_empty() and advice.unstaffed.is_empty()
}

test "an attendant whose lift fails on the way is only sent on if they'd still be in time" {
  var desk = walking_attendant()
  (seconds, arrives): (u16, Int?) = each((60, 340), (399, 499), (400, none))
  desk.revise_walk(1, 2, seconds)
  expect desk.divide_another(1, now: 110) == arrives
}

test "a lift that fails once an attendant has arrived doesn't hold them up" {
  var desk = walking_attendant()
  _ = desk.advise(340)
  desk.revise_walk(1, 2, 600)
  expect desk.divide_another(1, now: 350) == 350
}

test "an attendant who's sent back before they arrive takes the new time both ways" {
  var desk = walking_attendant()
  expect desk.divide_another(2, now: 200) == 580
  desk.revise_walk(1, 2, 244)
  expect desk.divide_another(2, now: 200, former: 3) == 588
}
