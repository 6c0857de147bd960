import ./fixtures { branch_in, junction, main_in, main_out, service, train }
import ./schedule { Assignment }
import ./visit { Service }

fn plan(services: [Service], closures: [Closure] = []) -> List<Assignment> {
  station = junction()
  visits = services.map(each => Visit.new(each))
  Traffic.new(station, Policy {}, visits, closures, 0)
    .dispatch(Strategy {}, :drop_tactics).assignments
}

test "trains that run to time keep their platforms and their times" {
  [a, b] = plan([
    service([train(1, main_in, 100)], 1, 300),
    service([train(2, branch_in, 100)], 3, 400),
  ]) else panic("two")

  expect a.platform == 1 and a.entries[0].starts == 100 and a.exit?.starts == 300
  expect b.platform == 3 and b.entries[0].starts == 100 and b.exit?.starts == 400
}

test "a short wait outside is better than the bridge, and a long one isn't" {
  (taken_until, platform, enters) = each((u32(300), u16(3), 330), (u32(900), u16(2), 200))
  second = plan([
    service([train(1, branch_in, 100)], 3, taken_until),
    service([train(2, branch_in, 200)], 3, 400),
  ])[1]

  expect second.platform == platform and second.entries[0].starts == enters
}

test "a crowd is moved across its own island to save even a short wait" {
  second =
    plan([service([train(1, main_in, 100)], 1, 300), service([train(2, main_in, 200)], 1, 400)])[1]

  expect second.platform == 2
}

test "a train can't pass one that's held ahead of it" {
  assignments = plan(
    [service([train(1, main_in, 200)], 3, 400), service([train(2, main_in, 100, 200)], 1, 300)],
    [Closure { track: 1, until: 500 }, Closure { track: 2, until: none }],
  )

  expect assignments[1].entries[0].starts == 500 and assignments[0].entries[0].starts == 540
}

test "a partner that comes early waits for the train that has to go in first" {
  line = each(main_in, branch_in)
  pair = plan([service([train(1, main_in, 400), train(2, line, 100)], 2, 300)])[0]
  expect pair.entries.map(entry => (entry.train, entry.starts)) == [(1, 400), (2, 440)]
}

test "a train that can't leave comes in at its own platform if that's free" {
  assignments = plan(
    [service([train(1, main_in, 100)], 1, 300), service([train(2, main_in, 200)], 1, 400)],
    [Closure { track: main_out, until: none }],
  )

  expect assignments[0].platform == 1 and assignments[0].exit is none
  expect assignments[1].platform is none and assignments[1].entries.is_empty()
}
