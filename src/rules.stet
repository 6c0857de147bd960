// What a plan has to be, in the words of the spec and of NOTES.md. Only claims use these.

part proofs/rules

import ./announce { Announcement, News }
import ./crowd { Change }
import ./policy { Policy }
import ./reports
import ./schedule { Assignment, Closure, Movement }
import ./staff { Attendant, Duty, Job, StaffMove }
import ./station { Route, Station, Track, Walk }
import ./visit { Berth, Departure, Train, TrainId, Visit }

// What the rules take for granted: a number names one platform, a route touches no platform but its
// own, and there's no doubt which route or which walk is meant.
pub spec fn is_well_laid_out(station: Station) -> Bool {
  (every at in 0..station.platforms.size { is_sound_platform(station, at) })
    and (every at in 0..station.routes.size { is_sound_route(station, at) })
    and (every at in 0..station.walks.size { is_sound_walk(station, at) })
    and every at in 0..station.platforms.size { has_its_walks(station, at) }
}

pub spec fn is_sound_platform(station: Station, at: Int) -> Bool {
  platform = station.platforms.get(at) else return false
  every other in station.platforms[..at] { other.number != platform.number }
}

pub spec fn is_sound_route(station: Station, at: Int) -> Bool {
  route = station.routes.get(at) else return false
  is_platform(station, route.platform)
    and not is_platform(station, route.line)
    and (every track in route.via { not is_platform(station, track) })
    and every other in 0..at { not joins(station, other, route.line, route.platform) }
}

pub spec fn is_sound_walk(station: Station, at: Int) -> Bool {
  walk = station.walks.get(at) else return false
  walk.from != walk.to
    and is_platform(station, walk.from)
    and is_platform(station, walk.to)
    and every other in station.walks[..at] { not links(other, walk.from, walk.to) }
}

pub spec fn has_its_walks(station: Station, at: Int) -> Bool {
  platform = station.platforms.get(at) else return false
  every other in station.platforms[..at] {
    any walk in station.walks { links(walk, other.number, platform.number) }
  }
}

pub spec fn is_platform(station: Station, number: Track) -> Bool {
  any platform in station.platforms { platform.number == number }
}

pub spec fn links(walk: Walk, a: Track, b: Track) -> Bool {
  (walk.from == a and walk.to == b) or (walk.from == b and walk.to == a)
}

// Rules 1, 3 and 5, which are about one service.
pub spec fn serves(station: Station, visit: Visit, assignment: Assignment, now: Int) -> Bool {
  is_named(visit, assignment)
    and is_placed(station, visit, assignment)
    and enters_in_order(station, visit, assignment)
    and every position, departure in visit.departures {
      if exit_of(assignment, position) is some(exit) {
        visit.trains.get(position)?.id == exit.train
          and position < next_out(assignment)
          and may_leave(station, visit, departure, assignment, exit, now)
      }
    }
}

// It lists each remaining portion, in order.
pub spec fn is_named(visit: Visit, assignment: Assignment) -> Bool {
  visit.trains.first()?.id == assignment.train
    and assignment.rear_portions.size + 1 == visit.departures.size
    and every at, portion in assignment.rear_portions {
      visit.trains.get(at + 1)?.id == portion.train
    }
}

// The exit for one of a service's departures.
pub spec fn exit_of(assignment: Assignment, position: Int) -> Movement? {
  if position == 0 {
    assignment.exit
  } else {
    (try assignment.rear_portions.get(position - 1)).exit
  }
}

// The position of the first of a service's departures that has no exit, or else their number.
pub spec fn next_out(assignment: Assignment) -> Int {
  claim 0 <= result <= assignment.rear_portions.size + 1 and exit_of(assignment, result) is none
  claim every position in 0..result { exit_of(assignment, position) is not none }

  rear = assignment.rear_portions
  if assignment.exit is none { return 0 }
  1 + (rear.find_where(portion => portion.exit is none) else rear.size)
}

// The service has an exit, and so does each of its portions.
pub spec fn vacates(assignment: Assignment) -> Bool {
  next_out(assignment) == assignment.rear_portions.size + 1
}

// A train that's in stays where it is, and any movement is to or from a platform that suits.
pub spec fn is_placed(station: Station, visit: Visit, assignment: Assignment) -> Bool {
  moves = assignment.entries.size > 0 or assignment.exit is not none
  is_where_it_is = match visit.stand {
    some(stand) => assignment.is_standing and assignment.platform == stand.platform
    none => not assignment.is_standing
      and (assignment.platform is not none) == (assignment.entries.size > 0)
  }

  is_where_it_is
    and if moves {
      assignment.platform is some(platform) and suits(station, visit, platform)
    }
}

// The platform holds all of the service's trains end to end, and has routes in and out for them.
pub spec fn suits(station: Station, visit: Visit, number: Track) -> Bool {
  trains = visit.trains
  is_long_enough(station, visit, number)
    and (every departure in visit.departures { has_route(station, departure.to_line, number) })
    and every at in trains_in(visit)..inbound_count(visit) {
      has_route(station, trains[at].from_line, number)
    }
}

pub spec fn is_misplaced(station: Station, visit: Visit) -> Bool {
  visit.stand is some(stand) and not suits(station, visit, stand.platform)
}

pub spec fn is_long_enough(station: Station, visit: Visit, number: Track) -> Bool {
  any platform in station.platforms {
    platform.number == number and visit.trains.sum(train => Int(train.metres)) <= platform.metres
  }
}

pub spec fn has_route(station: Station, line: Track, platform: Track) -> Bool {
  any route in station.routes { route.line == line and route.platform == platform }
}

// How many entries a service makes in all. One that divides comes in as its first portion.
pub spec fn inbound_count(visit: Visit) -> Int {
  if visit.departures.size > 1 { min(1, visit.trains.size) } else { visit.trains.size }
}

// The positions of the entry and of the departure that a service's train is part of.
pub spec fn entry_for(visit: Visit, position: Int) -> Int {
  if visit.departures.size > 1 { 0 } else { position }
}

pub spec fn departure_for(visit: Visit, position: Int) -> Int {
  if visit.departures.size > 1 { position } else { 0 }
}

pub spec fn trains_in(visit: Visit) -> Int {
  if visit.stand is some(stand) { stand.train_count } else { 0 }
}

pub spec fn enters_in_order(station: Station, visit: Visit, assignment: Assignment) -> Bool {
  every at, entry in assignment.entries {
    trains_in(visit) + at < inbound_count(visit)
      and visit.trains.get(trains_in(visit) + at) is some(train)
      and entry.train == train.id
      and entry.starts >= train.arrival
      and assignment.platform is some(platform)
      and runs_between(station, entry, train.from_line, platform)
  }
}

// The route for one of a service's departures, or -1, which is no route, if it hasn't that many.
pub spec fn way_out_of(berth: Berth, position: Int) -> Int {
  if position == 0 { berth.way_out } else { berth.rear_ways_out.get(position - 1) else -1 }
}

pub spec fn joins(station: Station, route: Int, line: Track, platform: Track) -> Bool {
  0 <= route < station.routes.size
    and station.routes[route].line == line
    and station.routes[route].platform == platform
}

pub spec fn runs_between(
  station: Station,
  movement: Movement,
  line: Track,
  platform: Track,
) -> Bool {
  joins(station, movement.route, line, platform)
    and movement.ends == movement.starts + station.routes[movement.route].seconds
}

// All of its trains are in and have stood their time, it isn't early, and its passengers have had
// time to finish every walk that's been announced, and then the one that has yet to be.
pub spec fn may_leave(
  station: Station,
  visit: Visit,
  departure: Departure,
  assignment: Assignment,
  exit: Movement,
  now: Int,
) -> Bool {
  platform = assignment.platform else return false
  dwell = visit.dwell_seconds
  crowd = visit.crowd
  runs_between(station, exit, departure.to_line, platform)
    and trains_in(visit) + assignment.entries.size == inbound_count(visit)
    and exit.starts >= departure.timetabled
    and exit.starts >= departure.revised
    and exit.starts >= max(crowd.gathered_at, now) + walk_seconds(station, crowd.platform, platform)
    and (if visit.stand is some(stand) { exit.starts >= stand.last_stops_at + dwell })
    and every entry in assignment.entries { exit.starts >= entry.ends + dwell }
}

// A station that has passed its check has exactly one walk between two platforms.
pub spec fn walk_seconds(station: Station, a: Track, b: Track) -> u16 {
  if a == b { return 0 }
  at = station.walks.find_where(
    walk => (walk.from == a and walk.to == b) or (walk.from == b and walk.to == a)
  ) else return 0

  station.walks[at].step_free_seconds
}

// When someone has made each of these changes in turn, beginning none before it's announced.
pub spec fn walks_end(changes: [Change]) -> Int {
  claim result >= 0
  claim every change in changes { change.announced_at + change.walk_seconds <= result }

  last = changes.last() else return 0
  max(walks_end(changes[..changes.size - 1]), last.announced_at) + last.walk_seconds
}

pub spec fn is_over(changes: [Change], at: Int, now: Int) -> Bool {
  0 <= at < changes.size and walks_end(changes[..at + 1]) <= now
}

// Each walk that isn't over is given at least the time that the station now has for it.
pub spec fn allow_for_walks(station: Station, changes: [Change], now: Int) -> Bool {
  every at, change in changes {
    is_over(changes, at, now)
      or change.walk_seconds >= walk_seconds(station, change.from, change.to)
  }
}

pub spec fn have_true_walks(station: Station, visits: [Visit], now: Int) -> Bool {
  every visit in visits { allow_for_walks(station, visit.crowd.changes, now) }
}

// Rule 2. The trains that are planned to couple or divide are those of one assignment.
pub spec fn share_no_platform(station: Station, assignments: [Assignment]) -> Bool {
  every i, a in assignments {
    every j, b in assignments {
      if i != j and a.platform is not none and a.platform == b.platform {
        is_gone_before(station, a, b) or is_gone_before(station, b, a)
      }
    }
  }
}

pub spec fn is_gone_before(station: Station, first: Assignment, second: Assignment) -> Bool {
  not second.is_standing and every position in 0..=first.rear_portions.size {
    exit_of(first, position) is some(exit)
      and every entry in second.entries { exit.ends + station.margin_seconds <= entry.starts }
  }
}

// Rule 2. A portion only has an exit if each one ahead of it has cleared the platform by then.
pub spec fn leaves_in_turn(station: Station, assignment: Assignment) -> Bool {
  every position in 0..=assignment.rear_portions.size {
    if exit_of(assignment, position) is some(exit) {
      every ahead in 0..position {
        exit_of(assignment, ahead) is some(earlier) and clears_at(station, earlier) <= exit.starts
      }
    }
  }
}

pub spec fn stand_apart(visits: [Visit]) -> Bool {
  every i, a in visits {
    every j, b in visits {
      if i != j and a.stand is some(first) and b.stand is some(second) {
        first.platform != second.platform
      }
    }
  }
}

// Rule 4.

pub spec fn has_movement(assignment: Assignment, movement: Movement) -> Bool {
  assignment.entries.has(movement) or any position in 0..=assignment.rear_portions.size {
    exit_of(assignment, position) == movement
  }
}

pub spec fn touches(station: Station, movement: Movement, track: Track) -> Bool {
  station.routes.get(movement.route) is some(route) and is_on(route, track)
}

pub spec fn is_on(route: Route, track: Track) -> Bool {
  route.line == track or route.platform == track or route.via.has(track)
}

pub spec fn avoid(station: Station, assignments: [Assignment], closures: [Closure]) -> Bool {
  every assignment in assignments {
    every movement: Movement {
      every closure in closures {
        if has_movement(assignment, movement) and touches(station, movement, closure.track) {
          closure.until is some(until) and until <= movement.starts
        }
      }
    }
  }
}

pub spec fn never_cross(station: Station, assignments: [Assignment]) -> Bool {
  every i, a in assignments {
    every j, b in assignments {
      every first: Movement, second: Movement, track: Track {
        if i != j
            and has_movement(a, first)
            and has_movement(b, second)
            and touches(station, first, track)
            and touches(station, second, track) {
          clears_at(station, first) <= second.starts or clears_at(station, second) <= first.starts
        }
      }
    }
  }
}

// The margin after a movement ends, and never the second that it starts.
pub spec fn clears_at(station: Station, movement: Movement) -> Int {
  max(movement.ends + station.margin_seconds, movement.starts + 1)
}

// A service's own movements all touch its platform, so they go one at a time, and in order.
pub spec fn takes_turns(station: Station, assignment: Assignment, now: Int) -> Bool {
  leaves_in_turn(station, assignment)
    and (every position in 0..=assignment.rear_portions.size {
      if exit_of(assignment, position) is some(exit) {
        now <= exit.starts
          and every entry in assignment.entries { clears_at(station, entry) <= exit.starts }
      }
    })
    and every at, entry in assignment.entries {
      now <= entry.starts and every later in at + 1..assignment.entries.size {
        clears_at(station, entry) <= assignment.entries[later].starts
      }
    }
}

// Rule 9. A service's passengers are sent to its planned platform just when a train of it is in, or
// the plan has kept to that platform for the settling time and they need to set off. They stay put
// while it stands at a platform that doesn't suit it.
pub spec fn waits_to_settle(
  station: Station,
  policy: Policy,
  before: Visit,
  after: Visit,
  assignment: Assignment,
  now: Int,
) -> Bool {
  from = before.crowd.platform
  to = if is_misplaced(station, before) { from } else { assignment.platform else from }
  since = if before.proposal.platform == to { before.proposal.since } else { now }
  change = Change { from, to, announced_at: now, walk_seconds: walk_seconds(station, from, to) }
  is_due = assignment.entries.first() is some(entry)
    and since + policy.settle_seconds <= now
    and entry.starts <= now + change.walk_seconds + policy.notice_seconds
  is_told_fairly = if after.crowd.platform == from {
    after.crowd == before.crowd and (to == from or not (assignment.is_standing or is_due))
  } else {
    after.crowd.platform == to
      and after.crowd.changes == before.crowd.changes + [change]
      and after.crowd.gathered_at == max(before.crowd.gathered_at, now) + change.walk_seconds
      and (assignment.is_standing or is_due)
  }

  is_told_fairly and after.proposal.platform == to and after.proposal.since == since
}

pub spec fn tells_of(announcement: Announcement, before: Visit, after: Visit) -> Bool {
  announcement.news is :platform_change(change)
    and after.crowd.platform != before.crowd.platform
    and after.crowd.changes.last() == change
    and after.trains.first()?.id == announcement.train
}

// The changes of platform that are announced are just those that the desk remembers.
pub spec fn match_crowds(announcements: [Announcement], before: [Visit], after: [Visit]) -> Bool {
  before.size == after.size
    and (every announcement in announcements {
      if announcement.news is :platform_change(_) {
        any at, visit in after { tells_of(announcement, before[at], visit) }
      }
    })
    and every at, visit in after {
      if visit.crowd.platform != before[at].crowd.platform {
        any announcement in announcements { tells_of(announcement, before[at], visit) }
      }
    }
}

// Rule 9. Passengers are only sent to a platform that suits their train.
pub spec fn send_nobody_astray(
  station: Station,
  announcements: [Announcement],
  visits: [Visit],
) -> Bool {
  every announcement in announcements {
    if announcement.news is :platform_change(change) {
      any visit in visits {
        carries(visit, announcement.train) and suits(station, visit, change.to)
      }
    }
  }
}

// A platform, a delay or a suspension is only announced if the same advice shows it.
pub spec fn match_plan(
  announcements: [Announcement],
  visits: [Visit],
  assignments: [Assignment],
) -> Bool {
  every announcement in announcements {
    announcement.news is :cancelled or any at, visit in visits {
      assignments.get(at) is some(assignment) and is_true_of(announcement, visit, assignment)
    }
  }
}

// A delay or a suspension is that of the named train's own departure.
pub spec fn is_true_of(announcement: Announcement, visit: Visit, assignment: Assignment) -> Bool {
  match announcement.news {
    :platform_change(change) =>
      visit.trains.first()?.id == announcement.train and assignment.platform == change.to
    else => any position, departure in visit.departures {
      visit.trains.get(position)?.id == announcement.train
        and is_late_by(announcement.news, departure.timetabled, exit_of(assignment, position))
    }
  }
}

pub spec fn is_late_by(news: News, timetabled: Int, exit: Movement?) -> Bool {
  match exit {
    some(planned) => news is :delay(minutes) and minutes == (planned.starts - timetabled) / 60
    none => news is :suspended
  }
}

// The announcements begin with the cancellations that are near, in order, and have no other. Just
// those are forgotten.
pub spec fn match_cancellations(
  announcements: [Announcement],
  before: [Visit],
  after: [Visit],
  policy: Policy,
  now: Int,
) -> Bool {
  horizon = now + policy.lookahead_seconds
  due = before.filter(visit => is_due_out_by(visit, horizon))
  after == before.filter(visit => not is_due_out_by(visit, horizon))
    and due.size <= announcements.size
    and every at, announcement in announcements {
      (announcement.news is :cancelled) == (at < due.size)
        and if at < due.size { due[at].trains.first()?.id == announcement.train }
    }
}

pub spec fn is_due_out_by(visit: Visit, time: Int) -> Bool {
  any departure in visit.departures { departure.timetabled <= time }
}

// Rule 11. By the time that a train is about to leave, its passengers haven't last been told that
// it's suspended, or that it will leave two minutes or more after it does.
pub spec fn leaves_with_notice(
  policy: Policy,
  visit: Visit,
  assignment: Assignment,
  now: Int,
) -> Bool {
  every position, train in visit.trains {
    if visit.departures.get(departure_for(visit, position)) is some(departure) {
      exit = exit_of(assignment, departure_for(visit, position))
      has_notice(policy, visit.delays.last_for(train.id), departure.timetabled, exit, now)
    }
  }
}

pub spec fn has_notice(
  policy: Policy,
  announced: Int?,
  timetabled: Int,
  exit: Movement?,
  now: Int,
) -> Bool {
  if exit is some(planned) and planned.starts <= now + policy.settle_seconds {
    announced is some(minutes) and minutes - (planned.starts - timetabled) / 60 < 2
  }
}

// Rule 12. The desk knows since when each train's passengers have been misinformed, and that's less
// than three settling times ago if the timetabled departure is within the lookahead.
pub spec fn keeps_informed(
  policy: Policy,
  before: Visit,
  after: Visit,
  assignment: Assignment,
  now: Int,
) -> Bool {
  every position, train in after.trains {
    at = departure_for(after, position)
    if after.departures.get(at) is some(departure) and before.departures.get(at) is some(earlier) {
      announced = after.delays.last_for(train.id)
      is_informed(policy, earlier, departure, train.id, announced, exit_of(assignment, at), now)
    }
  }
}

pub spec fn is_informed(
  policy: Policy,
  before: Departure,
  after: Departure,
  id: TrainId,
  announced: Int?,
  exit: Movement?,
  now: Int,
) -> Bool {
  is_wrong = match exit {
    some(planned) => not (announced is some(minutes)
      and -2 < minutes - (planned.starts - after.timetabled) / 60 < 2)
    none => announced is not none
  }

  since = stale_since(before, id) else now
  is_near = after.timetabled <= now + policy.lookahead_seconds
  if is_wrong {
    stale_since(after, id) == since and not (is_near and now - since >= 3 * policy.settle_seconds)
  } else {
    stale_since(after, id) is none
  }
}

pub spec fn stale_since(departure: Departure, id: TrainId) -> Int? {
  departure.clocks.stale_news.first_where(stale => stale.train == id)?.since
}

// The delays and suspensions that are announced are just those that the desk remembers.
pub spec fn match_delays(announcements: [Announcement], before: [Visit], after: [Visit]) -> Bool {
  before.size == after.size
    and (every announcement in announcements {
      announcement.news is :platform_change(_) | :cancelled or any visit in after {
        any position in 0..visit.trains.size { tells_delay(announcement, visit, position) }
      }
    })
    and every at, visit in after { remembers_delays(announcements, before[at], visit) }
}

pub spec fn remembers_delays(announcements: [Announcement], before: Visit, after: Visit) -> Bool {
  trains = after.trains
  is_changed = any train in trains {
    after.delays.last_for(train.id) != before.delays.last_for(train.id)
  }

  (if is_changed { after.delays.announced.size > 0 } else { after.delays == before.delays })
    and every position, train in trains {
      if after.delays.last_for(train.id) != before.delays.last_for(train.id) {
        any announcement in announcements { tells_delay(announcement, after, position) }
      }
    }
}

// It gives the delay that the desk remembers for the train at `position`.
pub spec fn tells_delay(announcement: Announcement, visit: Visit, position: Int) -> Bool {
  train = visit.trains.get(position) else return false
  visit.trains.get(departure_for(visit, position))?.id == announcement.train
    and announcement.news == news_of(visit.delays.last_for(train.id))
}

pub spec fn news_of(minutes: Int?) -> News {
  if minutes is some(late) { :delay(late) } else { :suspended }
}

// Each train that's left has the same crowd, with all that it has been told, and the same change
// waiting to settle.
pub spec fn keep_crowds(before: [Visit], after: [Visit]) -> Bool {
  every visit in after {
    every train in visit.trains {
      any earlier in before {
        earlier.crowd == visit.crowd
          and earlier.proposal == visit.proposal
          and carries(earlier, train.id)
      }
    }
  }
}

// Each train whose passengers had been told anything is still on record with it, running or not.
pub spec fn forget_nobody(before: [Visit], visits: [Visit], cancelled: [Visit]) -> Bool {
  every earlier in before {
    every train in earlier.trains {
      if was_told(earlier) {
        remember(visits, earlier, train.id) or remember(cancelled, earlier, train.id)
      }
    }
  }
}

pub spec fn was_told(visit: Visit) -> Bool {
  visit.crowd.changes.size > 0 or visit.delays.announced.size > 0
}

spec fn remember(visits: [Visit], earlier: Visit, id: TrainId) -> Bool {
  any visit in visits {
    carries(visit, id) and visit.crowd == earlier.crowd and visit.delays == earlier.delays
  }
}

pub spec fn carries(visit: Visit, id: TrainId) -> Bool {
  any train in visit.trains { train.id == id }
}

// Rule 6. A train is given by the position of its service, and its own position in that.

pub spec fn keep_their_order(visits: [Visit], assignments: [Assignment]) -> Bool {
  every i: Size, p: Size, j: Size, q: Size, line: Track {
    if waits_on(visits, i, p, line)
        and waits_on(visits, j, q, line)
        and is_ahead(visits, i, p, j, q) {
      if entry_of(visits, assignments, j, q) is some(second) {
        entry_of(visits, assignments, i, p) is some(first) and first.starts < second.starts
      }
    }
  }
}

// The harm, in plainer terms: a train that has no partner to wait for is never overtaken by one
// that's expected after it.
pub spec fn overtake_nobody(visits: [Visit], assignments: [Assignment]) -> Bool {
  every i, visit in visits {
    every j, other in visits {
      every q, later in other.trains {
        if trains_in(visit) < inbound_count(visit)
            and q < inbound_count(other)
            and visit.trains.get(trains_in(visit)) is some(next)
            and next.from_line == later.from_line
            and next.arrival < later.arrival
            and entry_of(visits, assignments, j, q) is some(second) {
          entry_of(visits, assignments, i, trains_in(visit)) is some(first)
            and first.starts < second.starts
        }
      }
    }
  }
}

pub spec fn waits_on(visits: [Visit], at: Int, position: Int, line: Track) -> Bool {
  0 <= at < visits.size
    and trains_in(visits[at]) <= position < inbound_count(visits[at])
    and visits[at].trains[position].from_line == line
}

// Of two that are due together, the one that was added first is ahead.
pub spec fn is_ahead(visits: [Visit], i: Int, p: Int, j: Int, q: Int) -> Bool {
  (due_at(visits, i, p), rank_of(visits, i, p), i, p)
    < (due_at(visits, j, q), rank_of(visits, j, q), j, q)
}

// How many trains were added before this one.
pub spec fn rank_of(visits: [Visit], at: Int, position: Int) -> Int {
  visit = visits.get(at) else return 0
  train = visit.trains.get(position) else return 0
  visit.listing.trains_before + (visit.listing.ids.find(train.id) else 0)
}

// A train's own arrival, or that of a later partner that it has to follow in from the same line.
pub spec fn due_at(visits: [Visit], at: Int, position: Int) -> Int {
  visit = visits.get(at) else return 0
  trains = visit.trains
  if not trains_in(visit) <= position < trains.size { return 0 }
  latest_arrival(trains[trains_in(visit)..position + 1], trains[position].from_line)
}

pub spec fn latest_arrival(trains: [Train], line: Track) -> Int {
  claim every train in trains { train.from_line != line or train.arrival <= result }
  claim result == 0 or any train in trains { train.from_line == line and train.arrival == result }

  last = trains.last() else return 0
  earlier = latest_arrival(trains[..trains.size - 1], line)
  if last.from_line == line { max(earlier, Int(last.arrival)) } else { earlier }
}

pub spec fn entry_of(
  visits: [Visit],
  assignments: [Assignment],
  at: Int,
  position: Int,
) -> Movement? {
  (try assignments.get(at)).entries.get(position - trains_in(try visits.get(at)))
}

// Rules 13 and 14.

pub spec fn is_needed(
  station: Station,
  job: Job,
  visits: [Visit],
  assignments: [Assignment],
  policy: Policy,
  now: Int,
) -> Bool {
  any at, visit in visits {
    assignments.get(at) is some(assignment)
      and calls_for(station, job, visit, assignment, policy, now)
  }
}

// A coupling needs someone from when its second train is near until it's done, and a dividing from
// when its train is near, while two portions remain. A crowd that has been moved needs a guide
// until it has all arrived, unless its train stands there and the platform doesn't suit it. It
// needs help to board if its train has a departure.
pub spec fn calls_for(
  station: Station,
  job: Job,
  visit: Visit,
  assignment: Assignment,
  policy: Policy,
  now: Int,
) -> Bool {
  crowd = visit.crowd
  is_moved = crowd.changes.size > 0
    and (visit.had_boarders or visit.trains.sum(train => Int(train.boarders)) > 0)
  near_count = assignment.entries.count(entry => entry.starts <= now + policy.notice_seconds)
  is_for(job, visit) and match job.duty {
    :couple => job.platform == crowd.platform
      and assignment.platform == crowd.platform
      and visit.departures.size <= 1
      and trains_in(visit) + near_count >= 2
      and is_in_time(now, ends_at(:couple, visit, assignment))
    :divide => job.platform == crowd.platform
      and assignment.platform == crowd.platform
      and visit.departures.size > 1
      and trains_in(visit) + near_count >= 1
      and is_in_time(now, ends_at(:divide, visit, assignment))
    :guide => is_moved
      and crowd.changes.last()?.from == job.platform
      and now < crowd.gathered_at
      and not (visit.stand?.platform == crowd.platform and is_misplaced(station, visit))
    :board => is_moved and job.platform == crowd.platform and assignment.exit is not none
  }
}

pub spec fn is_staffed(attendants: [Attendant], job: Job) -> Bool {
  any attendant in attendants { attendant.job == job }
}

pub spec fn share_no_job(attendants: [Attendant]) -> Bool {
  every i, a in attendants {
    every j, b in attendants { i == j or a.job is none or a.job != b.job }
  }
}

pub spec fn ends_at(duty: Duty, visit: Visit, assignment: Assignment) -> Int? {
  match duty {
    :guide => visit.crowd.gathered_at
    :board => exit_of(assignment, next_out(assignment) - 1)?.starts
    :couple | :divide if next_in(visit, assignment) < inbound_count(visit) => none
    :couple | :divide => last_stops_at(visit, assignment.entries) + visit.dwell_seconds
  }
}

// When the last of a service's trains stops, of those that are in or make one of these entries.
pub spec fn last_stops_at(visit: Visit, entries: [Movement]) -> Int {
  claim if visit.stand is some(stand) { stand.last_stops_at <= result }
  claim every entry in entries { entry.ends <= result }

  last = entries.last() else return visit.stand?.last_stops_at else 0
  max(last_stops_at(visit, entries[..entries.size - 1]), last.ends)
}

pub spec fn is_in_time(arrives: Int, ends: Int?) -> Bool {
  if ends is some(time) { arrives < time }
}

pub spec fn none_can_reach(
  station: Station,
  attendants: [Attendant],
  job: Job,
  ends: Int?,
  now: Int,
) -> Bool {
  every attendant in attendants {
    if attendant.job is none { not is_in_time(gets_to(station, attendant, job, now), ends) }
  }
}

pub spec fn none_is_sooner(
  station: Station,
  attendants: [Attendant],
  move: StaffMove,
  now: Int,
) -> Bool {
  every attendant in attendants {
    if attendant.job is none { move.arrives <= gets_to(station, attendant, move.job, now) }
  }
}

pub spec fn is_for(job: Job, visit: Visit) -> Bool { visit.trains.first()?.id == job.train }

// An attendant finishes any walk that they're on, and then takes the step-free route.
pub spec fn gets_to(station: Station, attendant: Attendant, job: Job, now: Int) -> Int {
  max(now, walks_end(attendant.changes)) + walk_seconds(station, attendant.platform, job.platform)
}

// The move starts where the attendant was, takes as long as the walk does, and is remembered.
pub spec fn sends(
  station: Station,
  move: StaffMove,
  before: Attendant,
  after: Attendant,
  now: Int,
) -> Bool {
  (from, to) = (before.platform, move.job.platform)
  change = Change { from, to, announced_at: now, walk_seconds: walk_seconds(station, from, to) }
  move.attendant == before.id
    and move.from == from
    and move.arrives == gets_to(station, before, move.job, now)
    and after == Attendant { id: before.id, platform: to, changes: after.changes, job: move.job }
    and after.changes
      == if walks_end(before.changes) <= now { [change] } else { before.changes + [change] }
    and walks_end(after.changes) == move.arrives
}

// Each move is a real attendant's, and nobody is moved or given a job without one.
pub spec fn match_attendants(
  station: Station,
  moves: [StaffMove],
  before: [Attendant],
  after: [Attendant],
  now: Int,
) -> Bool {
  before.size == after.size
    and (every move in moves {
      any at, attendant in after { sends(station, move, before[at], attendant, now) }
    })
    and every at, attendant in after {
      attendant == before[at]
        or attendant == Attendant { ..before[at], job: none }
        or any move in moves { sends(station, move, before[at], attendant, now) }
    }
}

// Rule 15. Nobody has the job of coupling or dividing trains that are all in and have stood their
// time, or of dividing what's now one portion.
pub spec fn keep_nobody_waiting(attendants: [Attendant], visits: [Visit], now: Int) -> Bool {
  every visit in visits {
    if visit.stand is some(stand)
        and stand.train_count == inbound_count(visit)
        and (stand.last_stops_at + visit.dwell_seconds <= now or visit.trains.size == 1) {
      every attendant in attendants {
        if attendant.job is some(job) and job.duty is :couple | :divide {
          not carries(visit, job.train)
        }
      }
    }
  }
}

// Rule 7. The plan only ends when no service could make another movement.

pub spec fn hold_none_back(
  station: Station,
  visits: [Visit],
  assignments: [Assignment],
  closures: [Closure],
) -> Bool {
  assignments.size == visits.size and every at, visit in visits {
    not could_leave(station, visit, assignments[at], closures)
      and if could_enter(station, visit, assignments[at], assignments, closures) {
        is_behind_another(visits, assignments, at, next_in(visit, assignments[at]))
      }
  }
}

// The position of the first of a service's trains that has no entry.
pub spec fn next_in(visit: Visit, assignment: Assignment) -> Int {
  trains_in(visit) + assignment.entries.size
}

pub spec fn could_leave(
  station: Station,
  visit: Visit,
  assignment: Assignment,
  closures: [Closure],
) -> Bool {
  visit.departures.get(next_out(assignment)) is some(departure)
    and next_in(visit, assignment) == inbound_count(visit)
    and assignment.platform is some(platform)
    and suits(station, visit, platform)
    and is_way_open(station, closures, departure.to_line, platform)
}

// Its next train could join its partners, or take a free platform that the service can get through.
pub spec fn could_enter(
  station: Station,
  visit: Visit,
  assignment: Assignment,
  assignments: [Assignment],
  closures: [Closure],
) -> Bool {
  if next_in(visit, assignment) >= inbound_count(visit) { return false }
  train = visit.trains.get(next_in(visit, assignment)) else return false
  match assignment.platform {
    some(platform) =>
      suits(station, visit, platform) and is_way_open(station, closures, train.from_line, platform)
    none => any platform in station.platforms {
      not is_taken(assignments, platform.number)
        and gets_through(station, visit, closures, platform.number)
    }
  }
}

pub spec fn gets_through(
  station: Station,
  visit: Visit,
  closures: [Closure],
  platform: Track,
) -> Bool {
  suits(station, visit, platform) and are_ways_open(station, visit, closures, platform)
}

pub spec fn are_ways_open(
  station: Station,
  visit: Visit,
  closures: [Closure],
  platform: Track,
) -> Bool {
  trains = visit.trains
  (every departure in visit.departures {
    is_way_open(station, closures, departure.to_line, platform)
  })
    and every at in trains_in(visit)..inbound_count(visit) {
      is_way_open(station, closures, trains[at].from_line, platform)
    }
}

pub spec fn is_taken(assignments: [Assignment], platform: Track) -> Bool {
  any assignment in assignments { assignment.platform == platform and not vacates(assignment) }
}

pub spec fn is_way_open(
  station: Station,
  closures: [Closure],
  line: Track,
  platform: Track,
) -> Bool {
  any route in station.routes {
    route.line == line and route.platform == platform and is_open(route, closures)
  }
}

// A block that has an end only makes a train wait.
pub spec fn is_open(route: Route, closures: [Closure]) -> Bool {
  every closure in closures { closure.until is not none or not is_on(route, closure.track) }
}

pub spec fn is_behind_another(
  visits: [Visit],
  assignments: [Assignment],
  at: Int,
  position: Int,
) -> Bool {
  any i: Size, p: Size, line: Track {
    waits_on(visits, at, position, line)
      and waits_on(visits, i, p, line)
      and is_ahead(visits, i, p, at, position)
      and entry_of(visits, assignments, i, p) is none
  }
}

// The harm, in plainer terms: when every block has an end, no coupling is still to be made and no
// train was let into a platform that doesn't suit it, every service and portion has an exit.
pub spec fn is_untroubled(station: Station, visits: [Visit], closures: [Closure]) -> Bool {
  (every closure in closures { closure.until is not none }) and every visit in visits {
    match visit.stand {
      some(stand) =>
        stand.train_count == inbound_count(visit) and suits(station, visit, stand.platform)
      none => inbound_count(visit) == 1
    }
  }
}

// Each of its trains could use some platform by itself, as it has to if it's uncoupled.
pub spec fn can_be_parted(station: Station, visit: Visit) -> Bool {
  every train in visit.trains {
    every departure in visit.departures {
      has_a_platform(station, train.metres, train.from_line, departure.to_line)
    }
  }
}

// A train that divides can't be parted outside, so some platform has to suit all of it.
pub spec fn can_come_in_whole(station: Station, visit: Visit) -> Bool {
  if visit.departures.size > 1 and visit.stand is none {
    any platform in station.platforms { suits(station, visit, platform.number) }
  }
}

pub spec fn has_a_platform(
  station: Station,
  metres: Int,
  from_line: Track,
  to_line: Track,
) -> Bool {
  any platform in station.platforms {
    metres <= platform.metres
      and has_route(station, from_line, platform.number)
      and has_route(station, to_line, platform.number)
  }
}
