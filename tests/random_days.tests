// Plays random days at random stations, and holds each piece of advice to the rules in NOTES.md.

import random
import ../reassigner { Advice, Desk, default_policy }
import ../src/announce { Announcement }
import ../src/policy { Policy }
import ../src/schedule { Assignment, Movement, RearPortion }
import ../src/staff { AttendantId, Duty, Job, StaffMove }
import ../src/station { Platform, Route, Station, Track, Walk }
import ../src/visit { DividingService, Portion, Service, Train }
import ./random_days/record {
  Forecast, Leg, Watched, Watcher, exits, movements, step_free_seconds, watched_of,
}

// Platforms are 1 to 4, lines 10 to 13 and crossings 20 to 22.
const tracks: List<Track> = [1, 2, 3, 4, 10, 11, 12, 13, 20, 21, 22]

fn random_station(edit rng: random.Rng) -> Station {
  var station = Station {
    platforms: [],
    routes: [],
    walks: [],
    margin_seconds: u16(rng.below(3) * 10),
  }

  for number in 1..=4 {
    platform = Track(number)
    station.platforms.push(Platform { number: platform, metres: u16(100 + rng.below(4) * 50) })
    for line in 10..=13 {
      if rng.below(4) == 0 { continue }
      var via = List<Track>()
      for _ in 0..rng.below(3) { via.push(Track(20 + rng.below(3))) }
      station.routes.push(Route { line: Track(line), platform, via, seconds: u16(rng.below(60)) })
    }

    for other in 1..number {
      step_free_seconds = u16(rng.below(400))
      crosses_bridge = step_free_seconds > 150
      station.walks.push(Walk {
        from: Track(other),
        to: platform,
        step_free_seconds,
        crosses_bridge,
      })
    }
  }

  station
}

fn random_policy(seed: u32) -> Policy {
  var rng = random.new(Int(seed) + (1 << 32))
  Policy {
    change_seconds: random_seconds(edit rng),
    bridge_seconds: random_seconds(edit rng),
    lookahead_seconds: random_seconds(edit rng),
    settle_seconds: random_seconds(edit rng),
    notice_seconds: random_seconds(edit rng),
  }
}

fn random_seconds(edit rng: random.Rng) -> u16 {
  match rng.below(6) {
    0 => 0
    1 => u16.max_value()
    2 | 3 => u16(rng.below(100))
    else => u16(rng.below(900))
  }
}

fn Watcher.new_id(edit self) -> u32 {
  @next_id += 1
  @next_id
}

fn Watcher.add_service(edit self, may_couple: Bool) {
  var ids = List<u32>()
  for _ in 0..(if may_couple { max(1, @rng.below(4)) } else { 1 }) { ids.push(@new_id()) }
  @add_random(ids)
}

// Adds some of a cancelled service's trains again, with everything else drawn afresh. Now and then
// they get a partner that's new, or that's from any cancelled service.
fn Watcher.amend(edit self) {
  former = copy (@rng.choice(@cancelled) else return)
  var ids = former.ids()
  @rng.shuffle(edit ids)
  ids.truncate(1 + @rng.below(3))
  if @rng.below(4) == 0 {
    partners = @cancelled.flat_map(each => each.ids()) + [@new_id()]
    ids.push_unique(partners[@rng.below(partners.size)])
    @rng.shuffle(edit ids)
  }

  @add_random(ids)
}

fn Watcher.random_service(edit self, ids: [u32]) -> Service {
  var trains = List<Train>()
  for id in ids {
    trains.push(Train {
      id,
      japanese_name: "{id}",
      english_name: "{id}",
      metres: u16(50 + @rng.below(3) * 50),
      from_line: Track(10 + @rng.below(3)),
      arrival: u32(@now + @rng.below(20) * 30),
      riders: u16(@rng.below(300)),
      boarders: u16(@rng.below(300)),
    })
  }

  platform = Track(1 + @rng.below(4))
  departure = u32(@now + @rng.below(900))
  to_line = Track(12 + @rng.below(2))
  Service { trains, platform, to_line, departure, dwell_seconds: u16(@rng.below(120)) }
}

// Half of the services of several trains divide, if any may.
fn Watcher.add_random(edit self, ids: [u32]) {
  service = @random_service(ids)
  var watched = watched_of(service)
  watched.divides = @may_divide and ids.size > 1 and @rng.below(2) == 0
  if not watched.divides {
    @add(watched, (edit desk) => desk.add(service))
    return
  }

  (from_line, arrival) = (service.trains[0].from_line, service.trains[0].arrival)
  var portions = List<Portion>()
  for edit train in watched.trains {
    train = Train { ..train, from_line, arrival, metres: train.metres / 2 }
    (to_line, leaves) = (Track(11 + @rng.below(3)), u32(@now + @rng.below(900)))
    watched.legs[train.id] = Leg { to_line, departure: leaves, not_before: leaves }
    Train { id, japanese_name, english_name, metres, riders, boarders, .. } = train
    portions.push(Portion {
      id,
      japanese_name,
      english_name,
      metres,
      riders,
      boarders,
      to_line,
      departure: leaves,
    })
  }

  (platform, dwell_seconds) = (service.platform, service.dwell_seconds)
  dividing = DividingService { portions, from_line, arrival, platform, dwell_seconds }
  @add(watched, (edit desk) => desk.add_dividing(dividing))
}

fn Watcher.disturb(edit self) {
  track = @rng.choice(tracks) else return
  until: u32? = if @rng.below(3) == 0 { none } else { u32(@now + @rng.below(600)) }
  match @rng.below(6) {
    0 => @block(track, until)
    1 | 2 => @unblock(track)
    else => if not @services.is_empty() { @disturb_service(@rng.below(@services.size)) }
  }
}

// Puts one of three attendants on duty, corrects where they are, or sends them home.
fn Watcher.change_shift(edit self) {
  id = AttendantId(@rng.below(3))
  if @rng.below(4) == 0 {
    @dismiss_attendant(id)
  } else {
    @place_attendant(id, Track(1 + @rng.below(4)))
  }
}

// A lift fails or is mended. Now and then the report names a line, or one platform twice.
fn Watcher.disturb_walk(edit self) {
  (from, to) = (tracks[@rng.below(5)], tracks[@rng.below(5)])
  @revise_walk(from, to, random_seconds(edit @rng))
}

fn Watcher.disturb_service(edit self, at: Int) {
  watched = copy @services[at]
  position = @rng.below(watched.trains.size)
  train = watched.trains[position]
  time = u32(@now + @rng.below(600))
  match @rng.below(8) {
    0 => @revise_departure(at, train.id, time)
    1 if watched.divides and watched.entered == 0 =>
      expect @desk.uncouple(train.id) fails :no_partner
    1 | 5 | 6 if watched.divides and watched.entered > 0 => {
      expect @desk.uncouple(train.id) fails :already_in
      @leave(at, train.id, @now) catch :no_route {}  // It may be out of turn.
    }
    1 => @uncouple(at, position) catch :already_in | :no_partner {}
    2 | 4 => @cancel(at, train.id)
    3 => @enter(at, position, Track(1 + @rng.below(4)), @now) catch _ {}  // A trainee's whim.
    else => @revise_arrival(at, train.id, time)
  }
}

// Asks for advice, checks it, and follows it for a while.
fn Watcher.tick(edit self) -> Advice {
  advice = @desk.advise(u32(@now))
  @advised_at = @now
  expect advice.assignments.size == @services.size
  @check_changes(advice)
  @check_cancellation_news(advice)
  for at, assignment in advice.assignments {
    @check_platform_news(at, assignment, advice)
    @check_delay_news(at, assignment, advice)
  }

  @check_services(advice.assignments)
  @check_movements(advice.assignments)
  @check_queues(advice.assignments)
  @check_promptness(advice.assignments)
  @check_leaving_order(advice.assignments)
  @check_staff(advice)

  @now += 1 + @rng.below(60)
  due = advice.assignments.flat_map(each => movements(each)).filter(each => each.starts < @now)
  @follow(due.sorted_by(each => each.starts))
  advice
}

// Those that are near come first. All that's said after them is about the services that are
// running, in order, with each one's change of platform before its delays.
fn Watcher.check_cancellation_news(edit self, advice: Advice) {
  var heard_count = 0
  for watched in replace(edit @cancelled, []) {
    if watched.ids().all(id => watched.leg(id).departure - @now > @policy.lookahead_seconds) {
      @cancelled.push(watched)
      continue
    }

    trains = watched.trains
    names = trains.map(train => train.english_name).join(" and ")
    heard = advice.announcements.get(heard_count).map(each => (each.train, each.english))
    expect heard == (trains[0].id, "{names} will not run.")
    heard_count += 1
  }

  var subjects = List<(u32, Bool)>()
  for watched in @services {
    subjects.push((watched.trains[0].id, true))
    for ids in watched.groups() { subjects.push((ids[0], false)) }
  }

  heard =
    advice.announcements[heard_count..].map(each => (each.train, each.news is :platform_change(_)))
  expect heard == subjects.filter(subject => heard.has(subject))
}

// Rule 9. Checks whether a service's change of platform is announced, and records it if so.
fn Watcher.check_platform_news(edit self, at: Int, assignment: Assignment, advice: Advice) {
  edit watched = @services[at]
  is_misplaced = watched.is_misplaced(@station)
  planned = if is_misplaced { watched.told } else { assignment.platform else watched.told }
  if planned != watched.planned { (watched.planned, watched.planned_since) = (planned, @now) }
  walk = step_free_seconds(@station, watched.told, planned)
  is_settled = @now >= watched.planned_since + @policy.settle_seconds
  is_time_to_go = assignment.entries.first() is some(entry)
    and entry.starts <= @now + walk + @policy.notice_seconds
  is_due = watched.entered > 0 or (is_settled and is_time_to_go)
  for announcement in advice.announcements {
    :platform_change(change) = announcement.news else continue
    if announcement.train != watched.trains[0].id { continue }
    expect change.from == watched.told and change.to == planned and change.to != change.from
    expect is_due and is_about(announcement, watched.ids()) and change.walk_seconds == walk
    watched.walker.send(@station, change.from, change.to, @now)
    watched.told_before = change.from
    watched.told = change.to
    watched.has_heard = true
  }

  expect watched.stands_at is none or watched.stands_at == watched.told or is_misplaced
  expect watched.told == planned or not is_due
}

// Each train's name is its id.
fn is_about(announcement: Announcement, ids: [u32]) -> Bool {
  names = ids.map(id => "{id}").join(" and ")
  announcement.english.starts_with("{names} will")
}

fn Watcher.check_delay_news(edit self, at: Int, assignment: Assignment, advice: Advice) {
  for index, ids in @services[at].groups() {
    @check_departure_news(at, ids, exits(assignment)[index], advice)
  }
}

// Rules 11 and 12. A delay may be announced if it has been notable for the settling time, and has
// stayed within a minute of where it began, apart from growing with the clock. It has to be if it
// hasn't moved at all in that time, if what was last said of any of the trains has been wrong for
// three times as long, or if any of them is about to leave sooner than was last said.
fn Watcher.check_departure_news(edit self, at: Int, ids: [u32], exit: Movement?, advice: Advice) {
  edit watched = @services[at]
  departure = watched.leg(ids[0]).departure
  minutes = exit.map(each => (each.starts - departure) / 60)
  was_notable = not are_close(minutes, watched.leg(ids[0]).told_minutes)
  for id, edit leg in watched.legs {
    if ids.has(id) {
      leg.forecasts.push(Forecast { made_at: @now, minutes, was_notable })
    }
  }

  var may_be_told = false, has_to_be_told = false
  if departure <= @now + @policy.lookahead_seconds {
    leg = watched.leg(ids[0])
    for index, first in leg.forecasts {
      if first.made_at + @policy.settle_seconds > @now { break }
      since = leg.forecasts[index..]
      if since.any(each => are_close(each.minutes, leg.told_minutes)) { continue }
      if since.all(each => has_held(first, each)) { may_be_told = true }
      if since.all(each => each.was_notable and each.minutes == first.minutes) {
        has_to_be_told = true
      }
    }

    if ids.any(id => watched.leg(id).has_been_wrong_since(@now - 3 * @policy.settle_seconds)) {
      (may_be_told, has_to_be_told) = (true, true)
    }
  }

  if exit is some(planned) and planned.starts <= @now + @policy.settle_seconds {
    for id in ids {
      expected_at = watched.leg(id).told_minutes.map(late => departure + late * 60)
      if planned.starts + 60 < (expected_at else Int.max_value()) {
        (may_be_told, has_to_be_told) = (true, true)
      }
    }
  }

  heard = advice.announcements.filter(
    each => each.train == ids[0] and each.news is not :platform_change(_)
  )
  if heard.is_empty() {
    expect not has_to_be_told
  } else {
    expect may_be_told and heard.size == 1 and is_about(heard[0], ids)
    expect heard[0].news == if minutes is some(late) { :delay(late) } else { :suspended }
    watched.has_heard = true
    for id, edit leg in watched.legs {
      if ids.has(id) { (leg.told_minutes, leg.forecasts) = (minutes, []) }
    }
  }
}

// Rule 12.
fn Leg.has_been_wrong_since(self, time: Int) -> Bool {
  first = @forecasts.find_last_where(each => each.made_at <= time) else return false
  @forecasts[first..].all(each => not are_close(each.minutes, @told_minutes))
}

fn has_held(first: Forecast, later: Forecast) -> Bool {
  any grown in 0..=(later.made_at - first.made_at) / 60 {
    are_close(later.minutes, first.minutes.map(minutes => minutes + grown))
  }
}

fn are_close(a: Int?, b: Int?) -> Bool {
  a == b or (a is some(first) and (b == first + 1 or b == first - 1))
}

// Rule 10, for each change that's announced, and for each that's planned within the lookahead.
fn Watcher.check_changes(self, advice: Advice) {
  for at, watched in @services {
    assignment = advice.assignments[at]
    if watched.entered > 0 or (assignment.platform else watched.told) == watched.told { continue }
    is_announced = advice.announcements.any(
      each => each.train == assignment.train and each.news is :platform_change(_)
    )
    if is_announced or @is_near(watched) {
      others = advice.assignments.filter(other => other.train != assignment.train)
      expect not @fits_where_told(watched, assignment, others)
    }
  }
}

// Whether a service is due within the lookahead, and in less than the two hours of rule 8.
fn Watcher.is_near(self, watched: Watched) -> Bool {
  due_in = watched.trains[0].arrival - @now
  due_in <= @policy.lookahead_seconds and due_in < 2 * 3600
}

// Whether each of a service's movements could start when it does, at its passengers' platform.
fn Watcher.fits_where_told(
  self,
  watched: Watched,
  assignment: Assignment,
  others: [Assignment],
) -> Bool {
  if not watched.suits(@station, @station.platforms[watched.told - 1]) { return false }
  held = Assignment {
    ..assignment,
    entries: assignment.entries.map(entry => @rerouted(entry, watched.told)),
    exit: assignment.exit.map(exit => @rerouted(exit, watched.told)),
    rear_portions: assignment.rear_portions.map(portion => RearPortion {
      ..portion,
      exit: portion.exit.map(exit => @rerouted(exit, watched.told)),
    }),
  }

  own = movements(held)
  rest = @past + others.flat_map(each => movements(each))
  stops_at = held.entries[held.entries.size - 1].ends
  (held.exit?.starts else Int.max_value()) >= stops_at + watched.dwell_seconds
    and others.all(
      other => other.platform != watched.told
        or is_gone_before(held, other)
        or is_gone_before(other, held)
    )
    and every at, movement in own { @has_its_tracks(movement, rest + own[..at]) }
}

fn Watcher.rerouted(self, movement: Movement, platform: Track) -> Movement {
  line = @station.routes[movement.route].line
  route = @station.routes.find_where(each => each.line == line and each.platform == platform)
    else panic("the platform suits")

  Movement { ..movement, route, ends: movement.starts + @station.routes[route].seconds }
}

fn Watcher.has_its_tracks(self, movement: Movement, others: [Movement]) -> Bool {
  route = @station.routes[movement.route]
  (every track, until in @blocks {
    not touches(route, track) or (until is some(time) and time <= movement.starts)
  })
    and every other in others {
      not do_cross(route, @station.routes[other.route])
        or @clears_at(other) <= movement.starts
        or @clears_at(movement) <= other.starts
    }
}

fn Watcher.clears_at(self, movement: Movement) -> Int {
  max(movement.ends + @station.margin_seconds, movement.starts + 1)
}

// Rules 1, 2, 3 and 5.
fn Watcher.check_services(self, assignments: [Assignment]) {
  for at, assignment in assignments {
    watched = @services[at]
    trains = watched.trains
    expect watched.stands_at is none or assignment.platform == watched.stands_at
    for movement in movements(assignment) {
      platform = @station.routes[movement.route].platform
      expect assignment.platform == platform
      expect trains.sum(train => Int(train.metres)) <= @station.platforms[platform - 1].metres
      for train in trains {
        line = watched.leg(train.id).to_line
        expect @station.routes.any(each => each.platform == platform and each.line == line)
      }
    }

    for index, entry in assignment.entries {
      train = watched.arriving()[watched.entered + index]
      expect entry.train == train.id and entry.starts >= train.arrival
      expect @station.routes[entry.route].line == train.from_line
    }

    named = [assignment.train] + assignment.rear_portions.map(portion => portion.train)
    expect named == watched.groups().map(ids => ids[0])
    for index, planned in exits(assignment) {
      exit = planned else continue
      route = @station.routes[exit.route]
      expect exit.train == named[index] and route.line == watched.leg(exit.train).to_line
      expect watched.entered + assignment.entries.size == watched.arriving().size
      expect exit.starts >= watched.leg(exit.train).not_before
      for ahead in exits(assignment)[..index] {
        expect ahead is some(earlier) and earlier.ends <= exit.starts
      }

      for stops_at in [watched.stops_at] + assignment.entries.map(entry => entry.ends) {
        expect exit.starts >= stops_at + watched.dwell_seconds
      }

      walk = step_free_seconds(@station, watched.told, route.platform)
      expect exit.starts >= max(watched.walker.arrives(), @now) + walk
    }

    for other in assignments[..at] {
      if assignment.platform is none or assignment.platform != other.platform { continue }
      expect is_gone_before(assignment, other) or is_gone_before(other, assignment)
    }
  }
}

fn is_gone_before(first: Assignment, second: Assignment) -> Bool {
  not second.is_standing
    and exits(first).all(planned => planned is some(exit) and exit.ends <= second.entries[0].starts)
}

// Rule 4.
fn Watcher.check_movements(self, assignments: [Assignment]) {
  planned = assignments.flat_map(each => movements(each))
  margin = @station.margin_seconds
  for at, movement in planned {
    route = @station.routes[movement.route]
    expect movement.starts >= @now and movement.ends == movement.starts + route.seconds
    for track, until in @blocks {
      if touches(route, track) { expect until is some(time) and time <= movement.starts }
    }

    for other in @past.last_items(20) + planned[..at] {
      if do_cross(route, @station.routes[other.route]) {
        expect other.ends + margin <= movement.starts or movement.ends + margin <= other.starts
      }
    }
  }
}

fn do_cross(a: Route, b: Route) -> Bool {
  touches(b, a.line) or touches(b, a.platform) or a.via.any(track => touches(b, track))
}

fn touches(route: Route, track: Track) -> Bool {
  route.line == track or route.platform == track or route.via.has(track)
}

// Rule 6. Ties go by when each train was last added.
fn Watcher.check_queues(self, assignments: [Assignment]) {
  var queue = List<(Track, (Int, Int), Int?)>()
  for at, watched in @services {
    for index, train in watched.arriving()[watched.entered..] {
      rank = @added.find_last_where(id => id == train.id) else panic("it was added")
      place = (watched.due_at(watched.entered + index), Int(rank))
      queue.push((train.from_line, place, assignments[at].entries.get(index)?.starts))
    }
  }

  for (line, place, enters) in queue {
    time = enters else continue
    for (other_line, other_place, other_enters) in queue {
      if other_line == line and other_place < place {
        expect other_enters is some(earlier) and earlier <= time
      }
    }
  }
}

// No movement starts later than the last thing that it could be waiting for.
fn Watcher.check_promptness(self, assignments: [Assignment]) {
  planned = assignments.flat_map(each => movements(each))
  for at, assignment in assignments {
    watched = @services[at]
    for index, entry in assignment.entries {
      arrival = watched.trains[watched.entered + index].arrival
      expect entry.starts == max(arrival, @tracks_clear_at(entry, planned))
    }

    for exit in exits(assignment).filter_map(each => each) {
      expect exit.starts
        <= max(@ready_by(watched, assignment, exit), @tracks_clear_at(exit, planned))
    }
  }
}

// Returns a time by which an exit has nothing to wait for but its tracks.
fn Watcher.ready_by(self, watched: Watched, assignment: Assignment, exit: Movement) -> Int {
  stops_at = max(watched.stops_at, assignment.entries.last()?.ends else 0)
  ready_at = max(watched.leg(exit.train).not_before, stops_at + watched.dwell_seconds)

  // Passengers are told of a change when the train is signalled in, if not before.
  told_at = assignment.entries.first()?.starts else @now
  walk = step_free_seconds(@station, watched.told, @station.routes[exit.route].platform)
  max(ready_at, max(watched.walker.arrives(), told_at) + walk)
}

// An exit, with when it could start if its tracks were clear. The lowest rank goes first.
type Leaver { exit: Movement, ready_by: Int, rank: (Int, Int, Track), is_near: Bool }

// A train that could leave in the same second as another, but for a track that both need, only
// waits if one that takes its tracks in that second ranks before it.
fn Watcher.check_leaving_order(self, assignments: [Assignment]) {
  var leavers = List<Leaver>()
  for at, assignment in assignments {
    watched = @services[at]
    var ahead_clears_at = assignment.entries.last().map(entry => @clears_at(entry)) else 0
    for index, ids in watched.groups() {
      exit = exits(assignment)[index] else break
      trains = watched.trains.filter(train => ids.has(train.id))
      people = trains.sum(train => Int(train.riders) + train.boarders)
      leavers.push(Leaver {
        exit,
        is_near: watched.entered > 0 or @is_near(watched),
        ready_by: max(@ready_by(watched, assignment, exit), ahead_clears_at),
        rank: (-people, watched.leg(exit.train).departure, @station.routes[exit.route].platform),
      })

      ahead_clears_at = @clears_at(exit)
    }
  }

  planned = assignments.flat_map(each => movements(each))
  for waiting in leavers.filter(each => each.is_near) {
    route = @station.routes[waiting.exit.route]
    rivals = leavers.filter(other => do_cross(route, @station.routes[other.exit.route]))
    for rival in rivals {
      time = rival.exit.starts
      if not waiting.ready_by <= time < waiting.exit.starts { continue }
      if @tracks_clear_at(Movement { ..waiting.exit, starts: time }, planned) > time { continue }
      expect rivals.any(other => other.exit.starts == time and other.rank < waiting.rank)
    }
  }
}

// Returns when a movement's tracks are free of blocks, and of the movements that go before it.
fn Watcher.tracks_clear_at(self, movement: Movement, planned: [Movement]) -> Int {
  route = @station.routes[movement.route]
  var time = @now
  for track, until in @blocks {
    if touches(route, track) { time = max(time, until else panic("the block has an end")) }
  }

  for other in @past + planned.filter(each => each.starts < movement.starts) {
    if do_cross(route, @station.routes[other.route]) { time = max(time, @clears_at(other)) }
  }

  time
}

// Returns each job that there is, with its end if it has one.
fn Watcher.job_ends(self, assignments: [Assignment]) -> Map<Job, Int?> {
  var ends = Map<Job, Int?>()
  for at, watched in @services {
    assignment = assignments[at]
    train = watched.trains[0].id
    leaves = exits(assignment).filter_map(exit => exit?.starts).max()
    soon_in = watched.entered
      + assignment.entries.count(entry => entry.starts <= @now + @policy.notice_seconds)
    var dwell_ends_at: Int? = none
    if watched.entered + assignment.entries.size == watched.arriving().size {
      stops_at = max(watched.stops_at, assignment.entries.last()?.ends else 0)
      dwell_ends_at = stops_at + watched.dwell_seconds
    }

    is_done = dwell_ends_at is some(time) and time <= @now
    (duty, needs_in) = if watched.groups().size > 1 { (Duty.divide, 1) } else { (Duty.couple, 2) }
    if soon_in >= needs_in and assignment.platform == watched.told and not is_done {
      ends[Job { duty, train, platform: watched.told }] = dwell_ends_at
    }

    from = watched.told_before else continue
    if (watched.trains + watched.gone).all(each => each.boarders == 0) { continue }
    is_in_vain = watched.stands_at == watched.told and watched.is_misplaced(@station)
    if @now < watched.walker.arrives() and not is_in_vain {
      ends[Job { duty: :guide, train, platform: from }] = watched.walker.arrives()
    }

    if leaves is not none {
      ends[Job { duty: :board, train, platform: watched.told }] = leaves
    }
  }

  ends
}

// Rules 13 to 15. Each job that nobody has, the most important first, goes to the soonest of the
// free attendants who would be in time, and is unstaffed if there are none.
fn Watcher.check_staff(edit self, advice: Advice) {
  ends = @job_ends(advice.assignments)
  for edit attendant in @attendants {
    if attendant.job is some(job) and not ends.has(job) { attendant.job = none }
  }

  var moves = List<StaffMove>(), unstaffed = List<Job>()
  for duty in [Duty.couple, :divide, :guide, :board] {
    for job, end in ends {
      if job.duty != duty or @attendants.any(attendant => attendant.job == job) { continue }
      offers = @attendants.filter(attendant => attendant.job is none).map(attendant => {
        walk = step_free_seconds(@station, attendant.platform, job.platform)
        arrives = max(@now, attendant.walker.arrives()) + walk
        StaffMove { attendant: attendant.id, from: attendant.platform, job, arrives }
      })

      in_time = offers.filter(offer => not (end is some(time) and time <= offer.arrives))
      if in_time.min_by(offer => offer.arrives) is some(move) {
        moves.push(move)
        edit sent = @attendants.first_where(each => each.id == move.attendant) else panic("on duty")
        sent.walker.send(@station, move.from, job.platform, @now)
        (sent.platform, sent.job) = (job.platform, job)
      } else {
        unstaffed.push(job)
      }
    }
  }

  expect advice.staff_moves == moves and advice.unstaffed == unstaffed
}

fn watcher_for(seed: u32, policy: Policy) -> Watcher {
  var rng = random.new(seed)
  station = random_station(edit rng)
  Watcher { rng, desk: Desk.new(station, policy), station, policy }
}

fn play_disrupted_day(
  seed: u32,
  policy: Policy,
  may_divide: Bool = false,
  may_revise_walks: Bool = false,
) {
  var watcher = Watcher { ..watcher_for(seed, policy), may_divide }
  for _ in 0..40 {
    if watcher.services.size < 7 { watcher.add_service(may_couple: true) }
    watcher.disturb()
    while may_revise_walks and watcher.rng.below(2) == 0 { watcher.disturb_walk() }
    while watcher.rng.below(3) > 0 { watcher.amend() }
    if watcher.rng.below(4) == 0 { watcher.change_shift() }
    _ = watcher.tick()
  }
}

test "the rules hold through a day of delays, blocks, couplings and mistakes" (seed: u32) {
  set_time_limit(120s)
  play_disrupted_day(seed, default_policy())
}

test "the rules hold through a disrupted day under any policy" (seed: u32) {
  set_time_limit(120s)
  play_disrupted_day(seed, random_policy(seed))
}

test "the rules hold through a disrupted day when trains divide" (seed: u32) {
  set_time_limit(120s)
  play_disrupted_day(seed, default_policy(), may_divide: true)
  play_disrupted_day(seed, random_policy(seed), may_divide: true)
}

test "the rules hold through a disrupted day when lifts fail and are mended" (seed: u32) {
  set_time_limit(120s)
  play_disrupted_day(seed, default_policy(), may_divide: true, may_revise_walks: true)
  play_disrupted_day(seed, random_policy(seed), may_divide: true, may_revise_walks: true)
}

test "the rules hold when a former portion is uncoupled from one that was told another delay" {
  play_disrupted_day(2217930107, default_policy(), may_divide: true)
}

test "a crowd isn't moved for nothing because the train ahead of its own was giving way" {
  play_disrupted_day(2470, default_policy())
}

// Nothing is reported, so every train becomes overdue. What its passengers last heard may be out of
// date by the time that a plan takes to settle, twice over, but it can't fall further behind.
test "passengers keep hearing of their delay while the signaller does nothing" (seed: u32) {
  set_time_limit(120s)
  policy = Policy { settle_seconds: u16(seed % 600) }
  var watcher = watcher_for(seed, policy)
  for _ in 0..3 { watcher.add_service(may_couple: false) }
  for now in 0..7200 by 30 {
    watcher.now = now
    advice = watcher.desk.advise(u32(now))
    for at, assignment in advice.assignments {
      watcher.check_delay_news(at, assignment, advice)
      leg = watcher.services[at].leg(assignment.train)
      expect leg.told_minutes is some(late)
        and now <= leg.departure + late * 60 + 2 * policy.settle_seconds + 300
    }
  }
}

// Times are revised and ways out are blocked faster than anything can settle, and now and then a
// service is amended.
test "passengers are kept informed however the estimates wobble" (seed: u32) {
  set_time_limit(120s)
  policy = Policy { settle_seconds: u16(seed % 150), lookahead_seconds: u16(seed % 1900) }
  var watcher = Watcher { ..watcher_for(seed, policy), may_divide: true }
  for _ in 0..4 { watcher.add_service(may_couple: true) }
  for _ in 0..40 {
    for at in 0..watcher.services.size {
      id = watcher.services[at].trains[0].id
      watcher.revise_departure(at, id, u32(watcher.now + 600 + watcher.rng.below(900)))
    }

    watcher.disturb()
    watcher.amend()
    _ = watcher.tick()
  }
}

// Every train has one of two crowds and one of two departures, so that ties are common.
test "trains that wait for a blocked way out leave in the right order" (seed: u32) {
  set_time_limit(120s)
  var watcher = watcher_for(seed, default_policy())
  for line in 12..=13 { watcher.block(Track(line), 1200) }
  for _ in 0..7 {
    var service = watcher.random_service([watcher.new_id()])
    service.departure = u32(600 + watcher.rng.below(2) * 60)
    service.trains[0].riders = u16(watcher.rng.below(2) * 100)
    service.trains[0].boarders = u16(watcher.rng.below(2) * 100)
    watcher.add(watched_of(service), (edit desk) => desk.add(service))
  }

  _ = watcher.play_to_the_end()
}

fn expect_all_get_through(seed: u32) {
  var watcher = watcher_for(seed, default_policy())
  for _ in 0..7 { watcher.add_service(may_couple: false) }
  while not watcher.services.is_empty() {
    expect watcher.now < 7200
    expect watcher.tick().assignments.all(assignment => assignment.exit is not none)
  }
}

test "with nothing blocked and nothing to couple, every train gets through" (seed: u32) {
  set_time_limit(120s)
  expect_all_get_through(seed)
}

test "trains get through a station that has no margin, and a route that takes no time" {
  expect_all_get_through(2553453317)
}

test "a train isn't passed by a lesser one in the second that a third comes in" {
  expect_all_get_through(1638148558)
}

// The search leaves out distant services, which is only sound if they make no difference.
test "services that are hours away don't change the plan for those that are near" (seed: u32) {
  set_time_limit(120s)
  var watcher = watcher_for(seed, default_policy())
  watcher.now = 20_000
  for _ in 0..3 { watcher.add_service(may_couple: false) }
  distant_count = watcher.services.size
  watcher.now = 0
  for _ in 0..7 { watcher.add_service(may_couple: false) }

  var without = copy watcher.desk
  for distant in watcher.services[..distant_count] { without.cancel(distant.trains[0].id) }
  expect watcher.tick().assignments[distant_count..] == without.advise(0).assignments
}

// The others are due within an hour, and may be beyond the lookahead. A day that goes wrong is
// rare, so this plays many short ones.
test "distant services don't change the near plan with blocks, couplings, portions or any policy" {
  set_time_limit(120s)
  for seed in 0..1500 {
    policy = if seed % 2 == 0 { default_policy() } else { random_policy(u32(seed)) }
    var without = Watcher { ..watcher_for(u32(seed), policy), may_divide: true }
    for count in 0..8 {
      without.now = if count < 6 { 0 } else { without.rng.below(3000) }
      without.add_service(may_couple: seed % 3 > 0)
    }

    for _ in 0..without.rng.below(3) { without.block(Track(11 + without.rng.below(3)), none) }
    var watcher = Watcher { ..without, now: 30_000 }
    for _ in 0..3 { watcher.add_service(may_couple: true) }
    (watcher.now, without.now, watcher.rng) = (0, 0, without.rng)
    for _ in 0..3 {
      (advice, expected) = (watcher.tick(), without.tick())
      expect advice.assignments[..expected.assignments.size] == expected.assignments
      expect advice.announcements.filter(each => each.train <= without.next_id)
        == expected.announcements
    }
  }
}

// How many of a service's trains are in, and where. It leaves as soon as they all are.
type Berthed { count: Int, platform: Track? }

// Tries every order and every platform, with no regard to time.
fn Watcher.has_way_through(self, state: List<Berthed>, edit dead_ends: Set<List<Berthed>>) -> Bool {
  if every at, berthed in state { berthed.count == @services[at].trains.size } { return true }

  if dead_ends.has(state) { return false }
  for at, berthed in state {
    service = @services[at]
    if berthed.count == service.trains.size or not @is_at_signal(state, at) { continue }
    for platform in @station.platforms {
      is_welcome = match berthed.platform {
        some(own) => own == platform.number
        none => state.all(other => other.platform != platform.number)
      }

      if not is_welcome or not service.suits(@station, platform) { continue }
      var next = copy state
      count = berthed.count + 1
      next[at] = Berthed {
        count,
        platform: if count < service.trains.size { platform.number } else { none },
      }

      if @has_way_through(next, edit dead_ends) { return true }
    }
  }

  dead_ends.add(state)
  false
}

fn Watcher.is_at_signal(self, state: [Berthed], at: Int) -> Bool {
  position = state[at].count
  line = @services[at].trains[position].from_line
  due_at = @services[at].due_at(position)
  every index, other in @services {
    every place in state[index].count..other.trains.size {
      other.trains[place].from_line != line or (other.due_at(place), index) >= (due_at, at)
    }
  }
}

// Returns whether some plan would get every service out with no coupling called off.
fn Watcher.could_all_get_through(self) -> Bool {
  var dead_ends = Set<List<Berthed>>()
  @has_way_through(@services.map(_ => Berthed { count: 0, platform: none }), edit dead_ends)
}

// Follows the advice until every service has left, while tracks are blocked for a time. Returns how
// many couplings had to be called off, which is only done when the advice has no movement left.
fn Watcher.play_to_the_end(edit self) -> Int {
  var called_off = 0
  while not @services.is_empty() {
    expect @now < 14_400
    if @now < 1200 and @rng.below(4) == 0 { @block_for_a_time() }
    may_jam = @services.any(each => each.is_yet_to_couple())
    assignments = @tick().assignments
    expect may_jam or assignments.all(each => exits(each).all(exit => exit is not none))
    if assignments.all(each => movements(each).is_empty()) {
      at = @services.find_where(each => each.is_yet_to_couple()) else panic("it's jammed")
      @uncouple(at, @services[at].trains.size - 1)
      called_off += 1
    }
  }

  called_off
}

fn Watcher.block_for_a_time(edit self) {
  track = @rng.choice(tracks) else return
  until = u32(@now + @rng.below(600))
  @block(track, until)
}

fn watcher_with_couplings(seed: u32, policy: Policy) -> Watcher {
  var watcher = watcher_for(seed, policy)
  for _ in 0..10 { watcher.add_service(may_couple: true) }
  watcher
}

test "every train gets through blocks that lift, if couplings that jam are called off" (seed: u32) {
  set_time_limit(120s)
  var watcher = watcher_with_couplings(seed, random_policy(seed))
  has_way = watcher.could_all_get_through()
  expect watcher.play_to_the_end() > 0 or has_way
}

test "every portion gets through blocks that lift, if couplings that jam are called off" (
  seed: u32,
) {
  set_time_limit(120s)
  var watcher = Watcher { ..watcher_for(seed, random_policy(seed)), may_divide: true }
  for _ in 0..10 { watcher.add_service(may_couple: true) }
  _ = watcher.play_to_the_end()
}

// The search isn't exhaustive. Over 5,000 seeds, it jammed on 9 of the 4,161 days that had a way.
test "couplings nearly always get through whole if there's any way that they could" {
  set_time_limit(120s)
  var possible_count = 0, jammed_count = 0
  for seed in 0..500 {
    var watcher = watcher_with_couplings(u32(seed), default_policy())
    if not watcher.could_all_get_through() { continue }
    possible_count += 1
    if watcher.play_to_the_end() > 0 { jammed_count += 1 }
  }

  expect possible_count >= 400 and jammed_count * 100 <= possible_count
}
