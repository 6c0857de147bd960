// Whether an attendant is sent to a job, at a station whose two platforms are four minutes apart.

import ../reassigner { Desk }
import ../src/fixtures {
  branch_in, dividing, main_in, main_out, plain_station, portion, service, train,
}
import ../src/staff { AttendantId, Job, StaffMove }
import ../src/station { Track }
import ../src/visit { DividingService, Time }
import ./desks { desk_with }
import ./signaller { Signaller }

const couple = Job { duty: :couple, train: 1, platform: 1 }
const guide = Job { duty: :guide, train: 1, platform: 1 }
const board = Job { duty: :board, train: 1, platform: 2 }

// Advice at 90 will move the crowd from platform 1 to platform 2. They're all there at 330, and the
// train leaves at 500.
fn moved_train(attendants: [Track]) -> Desk {
  var desk = desk_with(plain_station([1, 2]), attendants: attendants)
  desk.add(service([train(1, main_in, 400)], 1, 500))
  desk.block(1, none)
  expect desk.staff_at(0) == ([], [])
  desk
}

// Two trains couple at platform 1 by 250, and leave at 300. The attendant is on platform 2.
fn coupling() -> Desk {
  var desk = desk_with(plain_station([1, 2]), attendants: [2])
  desk.add(service([train(1, main_in, 100), train(2, main_in, 160)], 1, 300))
  desk
}

// Returns the moves, and the jobs that are unstaffed.
fn Desk.staff_at(edit self, now: Time) -> (List<StaffMove>, List<Job>) {
  advice = @advise(now)
  (advice.staff_moves, advice.unstaffed)
}

fn sent(job: Job, from: Track, arrives: Int, attendant: AttendantId = 1) -> StaffMove {
  StaffMove { attendant, from, job, arrives }
}

test "an attendant who can't reach the crowd in time stays to help it board" {
  var desk = moved_train([2])
  expect desk.staff_at(90) == ([sent(board, from: 2, arrives: 90)], [guide])
  expect desk.staff_at(330) == ([], [])
}

test "a guide isn't sent after a train that will have left, until its departure is put back" {
  var desk = moved_train([1])
  expect desk.staff_at(90) == ([sent(guide, from: 1, arrives: 90)], [board])
  expect desk.staff_at(330) == ([], [board])
  desk.revise_departure(1, 600)
  expect desk.staff_at(340) == ([sent(board, from: 1, arrives: 580)], [])
}

test "arriving to help board at the very second of departure is too late" {
  var desk = moved_train([1])
  _ = desk.advise(90)
  var later = copy desk
  desk.revise_departure(1, 570)
  expect desk.staff_at(330) == ([], [board])
  later.revise_departure(1, 571)
  expect later.staff_at(330) == ([sent(board, from: 1, arrives: 570)], [])
}

test "with an attendant on each platform, one guides and the other helps board" {
  var desk = moved_train([1, 2])
  moves = [sent(guide, from: 1, arrives: 90), sent(board, from: 2, arrives: 90, attendant: 2)]
  expect desk.staff_at(90) == (moves, [])
}

test "an attendant is only sent to couple trains before that's done" {
  var early = coupling(), late = coupling()
  expect early.staff_at(9) == ([sent(couple, from: 2, arrives: 249)], [])
  expect late.staff_at(10) == ([], [couple])
}

test "a coupling whose last train has no planned entry can't be reached too late" {
  var desk = desk_with(plain_station([1, 2]), attendants: [2])
  trains = [train(1, main_in, 100, 60), train(2, main_in, 160, 60), train(3, branch_in, 220, 60)]
  desk.add(service(trains, 1, 300))
  desk.report_entry(1, 1, 100)
  desk.report_entry(2, 1, 160)
  desk.block(branch_in, none)
  expect desk.staff_at(900) == ([sent(couple, from: 2, arrives: 1140)], [])
}

test "an attendant keeps a job that's brought forward while they walk to it" {
  var desk = moved_train([1])
  _ = desk.advise(90)
  desk.revise_departure(1, 600)
  expect desk.staff_at(330) == ([sent(board, from: 1, arrives: 570)], [])
  desk.revise_departure(1, 500)
  desk.place_attendant(2, 2)
  expect desk.staff_at(340) == ([], [])
}

test "an attendant stays with a coupling whose first train changes" {
  var desk = desk_with(plain_station([1, 2]), attendants: [1])
  desk.add(service([train(4, main_in, 500, 60), train(5, main_in, 560, 60)], 2, 900))
  trains = [train(1, main_in, 280, 60), train(2, main_in, 290, 60), train(3, main_in, 300, 60)]
  desk.add(service(trains, 1, 900))
  waiting = Job { duty: :couple, train: 4, platform: 2 }
  expect desk.staff_at(50) == ([sent(couple, from: 1, arrives: 50)], [])
  expect desk.staff_at(270) == ([], [waiting])
  if each(true, false) {
    desk.report_entry(2, 1, 275)
  } else {
    desk.uncouple(1)
    desk.cancel(1)
  }

  expect desk.staff_at(275) == ([], [waiting])
}

const second_coupling = Job { duty: :couple, train: 3, platform: 2 }

// The first coupling is done at 150, and leaves at 1200. The second is done at 750. The attendant
// comes on duty at platform 1. Returns their moves, each with its time, and the last time that the
// second coupling was listed as unstaffed.
fn play_two_couplings(on_duty_at: Time) -> (List<(Time, StaffMove)>, Time?) {
  services = [
    service([train(1, main_in, 0), train(2, main_in, 60)], 1, 1200),
    service([train(3, branch_in, 600), train(4, branch_in, 660)], 2, 800),
  ]

  var signaller = Signaller(plain_station([1, 2]), services, tick_seconds: 1)
  var moves = List<(Time, StaffMove)>(), last_unstaffed: Time? = none
  while signaller.now <= 1200 {
    now = signaller.now
    if now == on_duty_at { signaller.desk.place_attendant(1, 1) }
    advice = signaller.tick()
    expect advice.assignments.all(each => each.platform is not none)
    for move in advice.staff_moves { moves.push((now, move)) }
    if advice.unstaffed.has(second_coupling) { last_unstaffed = now }
  }

  (moves, last_unstaffed)
}

test "an attendant leaves a coupling that's done for one that isn't" {
  first = sent(couple, from: 1, arrives: 0)
  second = sent(second_coupling, from: 1, arrives: 600)
  expect play_two_couplings(on_duty_at: 0) == ([(0, first), (360, second)], none)
}

test "a coupling is neither staffed nor listed from the second that it's done" {
  just_in_time = sent(second_coupling, from: 1, arrives: 749)
  expect play_two_couplings(on_duty_at: 509) == ([(509, just_in_time)], 508)
  expect play_two_couplings(on_duty_at: 510) == ([], 749)
}

test "a coupling ends whether or not its service can leave" {
  var desk = coupling()
  desk.block(main_out, none)
  desk.report_entry(1, 1, 100)
  desk.report_entry(2, 1, 160)
  expect desk.staff_at(249) == ([], [couple])
  expect desk.staff_at(250) == ([], [])
}

const divide = Job { duty: :divide, train: 1, platform: 1 }

// It comes into platform 1 at 400, and is divided by 490.
fn two_portions() -> DividingService { dividing([portion(1, 11, 500), portion(2, 12, 600)]) }

fn three_portions() -> DividingService {
  dividing([portion(1, 11, 500, 80), portion(2, 12, 600, 80), portion(3, 11, 900, 80)])
}

fn dividing_train(attendants: [Track], added: DividingService = two_portions()) -> Desk {
  desk_with(plain_station([1, 2]), dividing: added, attendants: attendants)
}

test "an attendant is sent to divide a train once it's near, if they'll be in time" {
  var desk = dividing_train([2])
  expect desk.staff_at(99) == ([], [])
  expect desk.staff_at(100) == ([sent(divide, from: 2, arrives: 340)], [])
  desk = dividing_train([])
  desk.place_attendant(1, 2)
  expect desk.staff_at(249) == ([sent(divide, from: 2, arrives: 489)], [])
}

test "dividing is listed as unstaffed until the train has stood for the dwell" {
  var desk = dividing_train([2])
  expect desk.staff_at(250) == ([], [divide])
  desk.report_entry(1, 1, 400)
  expect desk.staff_at(489) == ([], [divide])
  expect desk.staff_at(490) == ([], [])
}

test "dividing ends once only one portion remains" {
  var desk = dividing_train([], three_portions())
  desk.report_entry(1, 1, 400)
  desk.report_departure(1, 430)
  expect desk.staff_at(430) == ([], [Job { ..divide, train: 2 }])
  desk.report_departure(each(2, 3), 475)
  expect desk.staff_at(475) == ([], [])
}

test "dividing waits for its passengers to be told, and ranks between coupling and guiding" {
  var desk = dividing_train([], DividingService { ..two_portions(), arrival: 200 })
  desk.block(1, none)
  expect desk.staff_at(0) == ([], [])
  expect desk.staff_at(90).1 == [Job { ..divide, platform: 2 }, guide, board]
  desk.report_entry(1, 2, 200)
  desk.unblock(1)
  desk.add(service([train(8, branch_in, 250), train(9, branch_in, 300)], 1, 600))
  expect desk.staff_at(200).1.map(job => job.duty) == [:couple, :divide, :guide, :board]
}

test "one boarding job lasts until the last planned exit" {
  (blocked, on_duty_at) = each((Track(1), Time(359)), (Track(12), Time(259)))
  var desk = dividing_train([], DividingService { ..two_portions(), arrival: 0 })
  desk.report_entry(1, 2, 0)
  desk.block(blocked, none)
  _ = desk.advise(0)
  desk.place_attendant(1, 1)
  var later = copy desk
  expect desk.staff_at(on_duty_at) == ([sent(board, from: 1, arrives: on_duty_at + 240)], [])
  expect later.staff_at(on_duty_at + 1) == ([], [board])
}

test "attendants keep their jobs when a portion leaves" {
  var desk = dividing_train([2, 1, 2], three_portions())
  desk.report_entry(3, 2, 400)
  expect desk.staff_at(400).0.map(move => move.job.duty) == [:divide, :guide, :board]
  desk.report_departure(each(1, 2), 430)
  expect desk.staff_at(430) == ([], [])
}

test "a moved crowd's jobs outlast its first portion, even if nobody boards the rest" {
  var added = two_portions()
  added.portions[1].boarders = 0
  var desk = dividing_train([], added)
  desk.report_entry(1, 2, 0)
  _ = desk.advise(0)
  desk.place_attendant(1, 1)
  expect desk.staff_at(300) == ([sent(board, from: 1, arrives: 540)], [])
  desk.report_departure(1, 500)
  expect desk.staff_at(500) == ([], [])
  desk.dismiss_attendant(1)
  expect desk.staff_at(540) == ([], [Job { ..board, train: 2 }])
}
