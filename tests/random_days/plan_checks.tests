// Holds the assignments in a piece of advice to the rules, by the Watcher's record.

import ../../reassigner { Advice }
import ../../src/schedule { Assignment, Movement, RearPortion }
import ../../src/station { Route, Track }
import ./record { Watched, Watcher, exits, movements, step_free_seconds }

pub fn check_plan(watcher: Watcher, assignments: [Assignment]) {
  check_services(watcher, assignments)
  check_movements(watcher, assignments)
  check_queues(watcher, assignments)
  check_promptness(watcher, assignments)
  check_leaving_order(watcher, assignments)
}

// Rules 1, 2, 3 and 5.
fn check_services(watcher: Watcher, assignments: [Assignment]) {
  for at, assignment in assignments {
    watched = watcher.services[at]
    trains = watched.trains
    expect watched.stands_at is none or assignment.platform == watched.stands_at
    for movement in movements(assignment) {
      platform = watcher.station.routes[movement.route].platform
      expect assignment.platform == platform
      expect trains.sum(train => Int(train.metres))
        <= watcher.station.platforms[platform - 1].metres
      for train in trains {
        line = watched.leg(train.id).to_line
        expect watcher.station.routes.any(each => each.platform == platform and each.line == line)
      }
    }

    for index, entry in assignment.entries {
      train = watched.arriving()[watched.entered + index]
      expect entry.train == train.id and entry.starts >= train.arrival
      expect watcher.station.routes[entry.route].line == train.from_line
    }

    named = [assignment.train] + assignment.rear_portions.map(portion => portion.train)
    expect named == watched.groups().map(ids => ids[0])
    for index, planned in exits(assignment) {
      exit = planned else continue
      route = watcher.station.routes[exit.route]
      expect exit.train == named[index] and route.line == watched.leg(exit.train).to_line
      expect watched.entered + assignment.entries.size == watched.arriving().size
      expect exit.starts >= watched.leg(exit.train).not_before
      for ahead in exits(assignment)[..index] {
        expect ahead is some(earlier) and earlier.ends <= exit.starts
      }

      for stops_at in [watched.stops_at] + assignment.entries.map(entry => entry.ends) {
        expect exit.starts >= stops_at + watched.dwell_seconds
      }

      walk = step_free_seconds(watcher.station, watched.told, route.platform)
      expect exit.starts >= max(watched.walker.arrives(), watcher.now) + walk
    }

    for other in assignments[..at] {
      if assignment.platform is none or assignment.platform != other.platform { continue }
      expect is_gone_before(assignment, other) or is_gone_before(other, assignment)
    }
  }
}

fn is_gone_before(first: Assignment, second: Assignment) -> Bool {
  not second.is_standing
    and exits(first).all(planned => planned is some(exit) and exit.ends <= second.entries[0].starts)
}

// Rule 4.
fn check_movements(watcher: Watcher, assignments: [Assignment]) {
  planned = assignments.flat_map(each => movements(each))
  margin = watcher.station.margin_seconds
  for at, movement in planned {
    route = watcher.station.routes[movement.route]
    expect movement.starts >= watcher.now and movement.ends == movement.starts + route.seconds
    for track, until in watcher.blocks {
      if touches(route, track) { expect until is some(time) and time <= movement.starts }
    }

    for other in watcher.past.last_items(20) + planned[..at] {
      if do_cross(route, watcher.station.routes[other.route]) {
        expect other.ends + margin <= movement.starts or movement.ends + margin <= other.starts
      }
    }
  }
}

// Rule 6. Ties go by when each train was last added.
fn check_queues(watcher: Watcher, assignments: [Assignment]) {
  var queue = List<(Track, (Int, Int), Int?)>()
  for at, watched in watcher.services {
    for index, train in watched.arriving()[watched.entered..] {
      rank = watcher.added.find_last_where(id => id == train.id) else panic("it was added")
      place = (watched.due_at(watched.entered + index), Int(rank))
      queue.push((train.from_line, place, assignments[at].entries.get(index)?.starts))
    }
  }

  for (line, place, enters) in queue {
    time = enters else continue
    for (other_line, other_place, other_enters) in queue {
      if other_line == line and other_place < place {
        expect other_enters is some(earlier) and earlier <= time
      }
    }
  }
}

// No movement starts later than the last thing that it could be waiting for.
fn check_promptness(watcher: Watcher, assignments: [Assignment]) {
  planned = assignments.flat_map(each => movements(each))
  for at, assignment in assignments {
    watched = watcher.services[at]
    for index, entry in assignment.entries {
      arrival = watched.trains[watched.entered + index].arrival
      expect entry.starts == max(arrival, tracks_clear_at(watcher, entry, planned))
    }

    for exit in exits(assignment).filter_map(each => each) {
      expect exit.starts <= max(
        ready_by(watcher, watched, assignment, exit),
        tracks_clear_at(watcher, exit, planned),
      )
    }
  }
}

// Returns a time by which an exit has nothing to wait for but its tracks.
fn ready_by(watcher: Watcher, watched: Watched, assignment: Assignment, exit: Movement) -> Int {
  stops_at = max(watched.stops_at, assignment.entries.last()?.ends else 0)
  ready_at = max(watched.leg(exit.train).not_before, stops_at + watched.dwell_seconds)

  // Passengers are told of a change when the train is signalled in, if not before.
  told_at = assignment.entries.first()?.starts else watcher.now
  walk =
    step_free_seconds(watcher.station, watched.told, watcher.station.routes[exit.route].platform)
  max(ready_at, max(watched.walker.arrives(), told_at) + walk)
}

// An exit, with when it could start if its tracks were clear. The lowest rank goes first.
type Leaver { exit: Movement, ready_by: Int, rank: (Int, Int, Track), is_near: Bool }

// A train that could leave in the same second as another, but for a track that both need, only
// waits if one that takes its tracks in that second ranks before it.
fn check_leaving_order(watcher: Watcher, assignments: [Assignment]) {
  var leavers = List<Leaver>()
  for at, assignment in assignments {
    watched = watcher.services[at]
    var ahead_clears_at = assignment.entries.last().map(entry => clears_at(watcher, entry)) else 0
    for index, ids in watched.groups() {
      exit = exits(assignment)[index] else break
      trains = watched.trains.filter(train => ids.has(train.id))
      people = trains.sum(train => Int(train.riders) + train.boarders)
      leavers.push(Leaver {
        exit,
        is_near: watched.entered > 0 or is_near(watcher, watched),
        ready_by: max(ready_by(watcher, watched, assignment, exit), ahead_clears_at),
        rank: (
          -people,
          watched.leg(exit.train).departure,
          watcher.station.routes[exit.route].platform,
        ),
      })

      ahead_clears_at = clears_at(watcher, exit)
    }
  }

  planned = assignments.flat_map(each => movements(each))
  for waiting in leavers.filter(each => each.is_near) {
    route = watcher.station.routes[waiting.exit.route]
    rivals = leavers.filter(other => do_cross(route, watcher.station.routes[other.exit.route]))
    for rival in rivals {
      time = rival.exit.starts
      if not waiting.ready_by <= time < waiting.exit.starts { continue }
      if tracks_clear_at(watcher, Movement { ..waiting.exit, starts: time }, planned) > time {
        continue
      }

      expect rivals.any(other => other.exit.starts == time and other.rank < waiting.rank)
    }
  }
}

// Returns when a movement's tracks are free of blocks, and of the movements that go before it.
fn tracks_clear_at(watcher: Watcher, movement: Movement, planned: [Movement]) -> Int {
  route = watcher.station.routes[movement.route]
  var time = watcher.now
  for track, until in watcher.blocks {
    if touches(route, track) { time = max(time, until else panic("the block has an end")) }
  }

  for other in watcher.past + planned.filter(each => each.starts < movement.starts) {
    if do_cross(route, watcher.station.routes[other.route]) {
      time = max(time, clears_at(watcher, other))
    }
  }

  time
}

// Rule 10, for each change that's announced, and for each that's planned within the lookahead.
pub fn check_changes(watcher: Watcher, advice: Advice) {
  for at, watched in watcher.services {
    assignment = advice.assignments[at]
    if watched.entered > 0 or (assignment.platform else watched.told) == watched.told { continue }
    is_announced = advice.announcements.any(
      each => each.train == assignment.train and each.news is :platform_change(_)
    )
    if is_announced or is_near(watcher, watched) {
      others = advice.assignments.filter(other => other.train != assignment.train)
      expect not fits_where_told(watcher, watched, assignment, others)
    }
  }
}

// Whether each of a service's movements could start when it does, at its passengers' platform.
fn fits_where_told(
  watcher: Watcher,
  watched: Watched,
  assignment: Assignment,
  others: [Assignment],
) -> Bool {
  if not watched.suits(watcher.station, watcher.station.platforms[watched.told - 1]) {
    return false
  }

  held = Assignment {
    ..assignment,
    entries: assignment.entries.map(entry => rerouted(watcher, entry, watched.told)),
    exit: assignment.exit.map(exit => rerouted(watcher, exit, watched.told)),
    rear_portions: assignment.rear_portions.map(portion => RearPortion {
      ..portion,
      exit: portion.exit.map(exit => rerouted(watcher, exit, watched.told)),
    }),
  }

  own = movements(held)
  rest = watcher.past + others.flat_map(each => movements(each))
  stops_at = held.entries[held.entries.size - 1].ends
  (held.exit?.starts else Int.max_value()) >= stops_at + watched.dwell_seconds
    and others.all(
      other => other.platform != watched.told
        or is_gone_before(held, other)
        or is_gone_before(other, held)
    )
    and every at, movement in own { has_its_tracks(watcher, movement, rest + own[..at]) }
}

fn rerouted(watcher: Watcher, movement: Movement, platform: Track) -> Movement {
  line = watcher.station.routes[movement.route].line
  route = watcher.station.routes.find_where(each => each.line == line and each.platform == platform)
    else panic("the platform suits")

  Movement { ..movement, route, ends: movement.starts + watcher.station.routes[route].seconds }
}

fn has_its_tracks(watcher: Watcher, movement: Movement, others: [Movement]) -> Bool {
  route = watcher.station.routes[movement.route]
  (every track, until in watcher.blocks {
    not touches(route, track) or (until is some(time) and time <= movement.starts)
  })
    and every other in others {
      not do_cross(route, watcher.station.routes[other.route])
        or clears_at(watcher, other) <= movement.starts
        or clears_at(watcher, movement) <= other.starts
    }
}

// Whether a service is due within the lookahead, and in less than the two hours of rule 8.
fn is_near(watcher: Watcher, watched: Watched) -> Bool {
  due_in = watched.trains[0].arrival - watcher.now
  due_in <= watcher.policy.lookahead_seconds and due_in < 2 * 3600
}

fn clears_at(watcher: Watcher, movement: Movement) -> Int {
  max(movement.ends + watcher.station.margin_seconds, movement.starts + 1)
}

fn do_cross(a: Route, b: Route) -> Bool {
  touches(b, a.line) or touches(b, a.platform) or a.via.any(track => touches(b, track))
}

fn touches(route: Route, track: Track) -> Bool {
  route.line == track or route.platform == track or route.via.has(track)
}
