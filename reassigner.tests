import ./src/fixtures { branch_in, junction, main_in, service, train }

fn desk_with(services: [Service]) -> Desk {
  var desk = Desk.new(junction(), default_policy())
  for each in services { desk.add(each) }
  desk
}

test "a station that fails its check gets no desk" {
  expect Desk.new(Station { ..junction(), walks: [] }, Policy {}) fails :missing_walk(1, 2)
}

test "a service that makes no sense is refused" {
  var desk = desk_with([service([train(1, main_in, 100)], 1, 300)])
  expect desk.add(service([], 1, 300)) fails :no_trains
  expect desk.add(service([train(1, main_in, 0)], 1, 300)) fails :repeated_train
  twins = [train(2, main_in, 0), train(2, main_in, 0)]
  expect desk.add(service(twins, 1, 300)) fails :repeated_train
  expect desk.add(service([train(2, main_in, 0)], main_in, 300)) fails :unknown_platform
  expect desk.add(service([train(2, 99, 0)], 1, 300)) fails :no_platform_suits
  expect desk.add(service([train(2, main_in, 0, 251)], 1, 300)) fails :no_platform_suits
  expect desk.advise(0).assignments.size == 1
}

test "a report about something unknown is refused, as is a clock that goes back" {
  var desk = desk_with([])
  expect desk.revise_arrival(1, 0) fails :unknown_train
  expect desk.revise_departure(1, 0) fails :unknown_train
  expect desk.block(each(5, 99), none) fails :unknown_track
  expect desk.advise(10).assignments.is_empty()
  expect desk.advise(9) fails :clock_went_back
}

test "a train that's too long for its own platform is moved" {
  var desk = desk_with([service([train(1, branch_in, 100, 200)], 3, 900)])
  expect desk.advise(0).assignments[0].platform == 2
}

test "revisions move the plan, but never ahead of the timetable" {
  var desk = desk_with([service([train(1, main_in, 100)], 1, 300)])
  desk.revise_arrival(1, 500)
  expect desk.advise(0).assignments[0].exit?.starts == 590
  desk.revise_departure(1, 800)
  expect desk.advise(0).assignments[0].exit?.starts == 800
  desk.revise_arrival(1, 0)
  desk.revise_departure(1, 100)
  expect desk.advise(0).assignments[0].exit?.starts == 300
}

test "an overdue train is taken to be waiting at the signal" {
  var desk = desk_with([service([train(1, main_in, 100)], 1, 300)])
  expect desk.advise(150).assignments[0].entries[0].starts == 150
}

test "a block can be shortened and lifted" {
  var desk = desk_with([service([train(1, main_in, 100)], 1, 300)])
  desk.block(1, none)
  expect desk.advise(0).assignments[0].platform == 2
  desk.block(1, 110)
  expect desk.advise(0).assignments[0].entries[0].starts == 110
  desk.unblock(1)
  expect desk.advise(0).assignments[0].entries[0].starts == 100
}
