import ./fixtures { branch_in, crossing, junction, main_in, main_out, service, train }
import ./visit { Service }

// A schedule that's made by hand, at time 0.
type Draft { visits: List<Visit>, schedule: Schedule }

fn draft_of(services: [Service], closures: [Closure] = []) -> Draft {
  visits = services.map(each => Visit.new(each))
  Draft { schedule: Schedule.new(junction(), Policy {}, visits, closures, 0), visits }
}

fn Draft.berth(self, at: Size, platform: Track) -> Berth {
  berths = @visits[at].berths(junction())
  berths.first_where(berth => berth.platform == platform) else panic("the platform suits")
}

// These return when the movement starts.
fn Draft.enter(edit self, at: Size, platform: Track) -> Int? {
  if not @schedule.enter(junction(), at, @visits[at], @berth(at, platform)) { return none }
  @schedule.assignments[at].entries.last()?.starts
}

fn Draft.leave(edit self, at: Size, platform: Track) -> Int? {
  if not @schedule.leave(junction(), at, @visits[at], @berth(at, platform)) { return none }
  @schedule.assignments[at].exit?.starts
}

test "a train leaves on time, or after its dwell if it's late" {
  var draft =
    draft_of([service([train(1, main_in, 100)], 1, 300), service([train(2, main_in, 900)], 1, 600)])

  expect draft.enter(0, 1) == 100 and draft.leave(0, 1) == 300
  expect draft.enter(1, 1) == 900 and draft.leave(1, 1) == 990
}

test "a platform is taken until its train is clear of it" {
  var draft = draft_of([
    service([train(1, main_in, 100)], 2, 300),
    service([train(2, branch_in, 110)], 2, 600),
  ])

  expect draft.enter(0, 2) == 100 and draft.enter(1, 2) is none
  expect draft.leave(0, 2) == 300 and draft.enter(1, 2) == 330
}

test "routes that cross take turns, and others run side by side" {
  (platform, starts) = each((u16(3), 140), (u16(1), 100))
  var draft = draft_of([
    service([train(1, branch_in, 100)], 2, 300),
    service([train(2, main_in, 100)], 3, 300),
  ])

  expect draft.enter(0, 2) == 100
  expect draft.enter(1, platform) == starts
}

test "trains that couple share a platform, and leave once both are in" {
  var draft = draft_of([service([train(1, main_in, 100), train(2, main_in, 400)], 2, 300)])
  expect draft.enter(0, 2) == 100 and draft.leave(0, 2) is none
  expect draft.enter(0, 1) is none and draft.enter(0, 2) == 400
  expect draft.enter(0, 2) is none and draft.leave(0, 2) == 490
}

test "a train that's moved waits for its passengers" {
  var draft = draft_of([service([train(1, main_in, 0)], 1, 90)])
  expect draft.enter(0, 3) == 0 and draft.leave(0, 3) == 240
}

test "a closed track is waited for" {
  services = [service([train(1, main_in, 100)], 2, 300)]
  track: Track = each(main_in, crossing, 2)
  var draft = draft_of(services, [Closure { track, until: 500 }, Closure { track, until: 200 }])
  expect draft.enter(0, 2) == 500
  draft = draft_of(services, [Closure { track, until: none }, Closure { track, until: 200 }])
  expect draft.enter(0, 2) is none
  draft = draft_of(services, [Closure { track: main_out, until: none }])
  expect draft.enter(0, 2) == 100 and draft.leave(0, 2) is none
}
