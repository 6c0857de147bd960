// What's said and done when a train is signalled into a platform that doesn't suit it.

import ../reassigner { Advice, Desk }
import ../src/fixtures {
  main_in, main_out, plain_station, service, station_of_lengths, train, without_route,
}
import ./desks { changes_in, desk_with }

fn Advice.is_quiet(self) -> Bool {
  @announcements.is_empty() and @staff_moves.is_empty() and @unstaffed.is_empty()
}

test "nobody is sent to a platform that's too short or has no way out" {
  station = each(station_of_lengths(250, 80), without_route(plain_station([1, 2]), main_out, 2))
  var desk = desk_with(station, [service([train(1, main_in, 100)], 1, 220)], attendants: [1])
  desk.report_entry(1, 2, 100)
  advice = desk.advise(100)
  [stuck] = advice.assignments else panic("one")
  expect stuck.platform == 2 and stuck.is_standing and stuck.exit is none
  expect advice.is_quiet()
  expect desk.advise(190).announcements.map(each => each.news) == [:suspended]
}

// The first of two trains stands at platform 2, which is too short for both.
fn half_coupled() -> Desk {
  trains = [train(1, main_in, 100), train(2, main_in, 900)]
  var desk = desk_with(station_of_lengths(250, 150), [service(trains, 1, 300)], attendants: [1])
  desk.report_entry(1, 2, 100)
  expect desk.advise(100).is_quiet()
  desk
}

test "a platform change is announced once an uncoupling makes the platform suit" {
  var desk = half_coupled()
  desk.uncouple(2)
  advice = desk.advise(120)
  expect advice.announcements.size == 1 and changes_in(advice) == [(1, 1, 2)]
  expect advice.assignments[0].exit?.starts == 360 and advice.assignments[1].platform == 1
}

test "time at a platform that didn't suit doesn't settle a change for the uncoupled train" {
  var desk = half_coupled()
  desk.uncouple(2)
  desk.block(1, none)
  expect changes_in(desk.advise(400)) == [(1, 1, 2)]
  expect changes_in(desk.advise(489)).is_empty() and changes_in(desk.advise(490)) == [(2, 1, 2)]
}

test "a block doesn't make a platform unsuitable" {
  var desk =
    desk_with(plain_station([1, 2]), [service([train(1, main_in, 100)], 1, 220)], attendants: [1])
  desk.report_entry(1, 2, 100)
  desk.block(each(2, main_out), none)
  expect changes_in(desk.advise(100)) == [(1, 1, 2)]
}

test "nobody guides a crowd to a platform that an amended train has outgrown" {
  var desk = desk_with(
    station_of_lengths(250, 150),
    [service([train(1, main_in, 100)], 1, 220)],
    attendants: [1],
  )
  desk.dismiss_attendant(1)
  desk.block(1, none)
  expect desk.advise(0).is_quiet() and changes_in(desk.advise(90)) == [(1, 1, 2)]
  desk.cancel(1)
  desk.add(service([train(1, main_in, 100, 200)], 1, 220))
  desk.report_entry(1, 2, 100)
  desk.place_attendant(1, 1)
  expect desk.advise(100).is_quiet()
}
