import ./fixtures { branch_in, junction, main_in, main_out, service, train }
import ./visit { Service, Train }

fn plan(
  services: [Service],
  closures: [Closure] = [],
  policy: Policy = Policy {},
) -> List<Assignment> {
  station = junction()
  visits = services.map(each => Visit.new(each))
  tactics = continue_search(station, policy, visits, closures, 0, Progress {}).tactics
  Traffic.new(station, policy, visits, closures, 0).dispatch(tactics).assignments
}

test "a quiet train is moved to make room for a busy one that comes after it" {
  quiet = Train { ..train(1, branch_in, 100), boarders: 5 }
  [a, b] = plan([service([quiet], 2, 600), service([train(2, branch_in, 200, 200)], 2, 400)])
    else panic("two")

  expect a.platform == 3 and b.platform == 2 and b.entries[0].starts == 200
}

test "a late train is held for a full one that's just behind it on another line" {
  late = Train { ..train(1, branch_in, 100, 200), riders: 10, boarders: 10 }
  full = Train { ..train(2, main_in, 110), riders: 900 }
  blocked = [Closure { track: 1, until: none }, Closure { track: 3, until: none }]
  [a, b] = plan([service([late], 2, 0), service([full], 2, 200)], blocked) else panic("two")
  expect b.entries[0].starts == 110 and a.entries[0].starts == 230
}

test "the size of the crowd decides between the bridge and a wait" {
  (boarders, platform) = each((u16(5), u16(2)), (u16(500), u16(3)))
  second = Train { ..train(2, branch_in, 200), riders: 200, boarders }
  first = Train { ..train(1, branch_in, 100), boarders: 900 }
  expect plan([service([first], 3, 400), service([second], 3, 500)])[1].platform == platform
}

test "two trains swap platforms when each is in the other's way" {
  long = train(2, main_in, 200, 200)
  [a, b] = plan(
    [service([train(1, main_in, 100)], 2, 900), service([long], 3, 900)],
    [Closure { track: 1, until: none }],
  ) else panic("two")

  expect a.platform == 3 and b.platform == 2
}

test "a train doesn't wait for its partner on the platform that a train in between needs" {
  services = [
    service([train(1, main_in, 100), train(2, branch_in, 2500)], 2, 2600),
    service([train(3, branch_in, 2000, 200)], 2, 2100),
  ]

  expect plan(services).all(assignment => assignment.exit is not none)
}

test "a train that can't leave gives way to one that can" {
  through = Service { ..service([train(2, branch_in, 200, 200)], 2, 400), to_line: main_in }
  blocked = [Closure { track: main_out, until: none }, Closure { track: 1, until: none }]
  [a, b] =
    plan([service([train(1, main_in, 100, 200)], 2, 300), through], blocked) else panic("two")

  expect b.exit?.starts == 400 and a.platform == 2 and a.exit is none
}

test "a search that runs out of effort is carried on by the next" {
  var visits = List<Visit>()
  for id in 0..150 {
    visits.push(Visit.new(service([train(u32(id), main_in, u32(id))], 1, 100)))
  }

  first = continue_search(junction(), Policy {}, visits, [], 0, Progress {})
  second = continue_search(junction(), Policy {}, visits, [], 0, first)
  expect first.resume_at is some(earlier) and second.resume_at is some(later) and earlier < later
}
