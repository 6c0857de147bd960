// Chooses platforms for late trains, and tells station staff what to announce.
//
// The simulator reports what happens to a Desk, and asks it for advice every few seconds. A report
// that's refused changes nothing.

import ./src/announce { Announcement, announce, announce_cancellations }
import ./src/dispatch { Traffic }
import ./src/planning
import ./src/policy { Policy }
import ./src/reports
import ./src/rules
import ./src/schedule { Assignment, Closure }
import ./src/search { Progress, continue_search }
import ./src/staff { Attendant, AttendantId, Duty, Job, StaffMove }
import ./src/station { BadStation, Station, Track }
import ./src/visit { DividingService, Service, Stand, Time, TrainId, Visit }
import ./src/walking

// How far from the last advice a movement may be dated.
const seconds_believed_before = 3600
const seconds_believed_after = 600

pub type Desk {
  station: Station,
  policy: Policy,
  // The services that have been added and haven't left, in the order that they were added.
  visits: List<Visit> = [],
  // The cancellations that are still to be announced, in the order that they were made. Each has
  // only the trains that haven't been added again.
  cancelled: List<Visit> = [],
  // How many trains have ever been added.
  train_count: Size = 0,
  attendants: List<Attendant> = [],
  blocks: List<Closure> = [],
  // The tracks of the movements that have been reported, until each is clear again.
  in_use: List<Closure> = [],
  progress: Progress = Progress {},
  // The time of the last advice, if there has been any.
  now: Time? = none,
}
  claim rules.stand_apart(@visits)
  claim reports.share_no_id(@visits)
  claim reports.are_cancelled_once(@cancelled) and reports.share_no_train(@cancelled, @visits)
  claim every visit in @cancelled { reports.has_its_departures(visit) }
  claim every visit in @visits {
    reports.is_whole(visit)
      and rules.can_be_parted(@station, visit)
      and rules.can_come_in_whole(@station, visit)
  }
  // So a train that's added goes behind every other that's due at the same time.
  claim every visit in @visits {
    visit.listing.trains_before + visit.listing.ids.size <= @train_count
  }
  claim reports.are_listed_once(@attendants) and rules.share_no_job(@attendants)
  claim every closure in @in_use { closure.until is not none }
  claim rules.is_well_laid_out(@station)
  claim rules.have_true_walks(@station, @visits, @now else 0)
  claim rules.have_true_walks(@station, @cancelled, @now else 0)
  claim every attendant in @attendants {
    rules.allow_for_walks(@station, attendant.changes, @now else 0)
  }
  // A call that's refused changes nothing.
  claim every pub method {
    if fails { identical(self, old self) }
  }
  // No report makes the desk forget what a train's passengers were told. `revise_walk` says so
  // for itself, since it may give them longer.
  claim every pub method except [add, add_dividing, revise_walk, advise] {
    rules.keep_crowds(old @visits, @visits)
  }
  // Nor does amending its service. That's only forgotten once the train has left, or advice has
  // announced its cancellation.
  claim every pub method except [report_departure, revise_walk, advise] {
    rules.forget_nobody(old @visits, @visits, @cancelled)
      and rules.forget_nobody(old @cancelled, @visits, @cancelled)
  }
  // Once there has been advice, no call can keep a track in use for long after it.
  claim every pub method {
    if old @now is some(now) {
      every closure in @in_use {
        (old @in_use).has(closure) or reports.clears_soon(@station, closure, now)
      }
    }
  }
  // Each part of the record is left alone by the calls that aren't about it.
  claim every pub method except [block, unblock] { @blocks == old @blocks }
  claim every pub method except [
    add,
    add_dividing,
    revise_arrival,
    revise_departure,
    report_entry,
    report_departure,
    uncouple,
    cancel,
    revise_walk,
    advise,
  ] { @visits == old @visits }
  claim every pub method except [add, add_dividing, cancel, revise_walk, advise] {
    @cancelled == old @cancelled
  }
  claim every pub method except [report_entry, report_departure, advise] { @in_use == old @in_use }
  claim every pub method except [
    report_entry,
    report_departure,
    uncouple,
    revise_walk,
    place_attendant,
    dismiss_attendant,
    advise,
  ] { @attendants == old @attendants }
  claim every pub method except [advise] { @now == old @now }
  claim every pub method except [revise_walk] { @station == old @station }
  claim every pub method { @policy == old @policy }

pub type Refusal =
  | no_trains
  | repeated_train
  | unknown_train
  | unknown_platform
  | unknown_track
  | no_platform_suits
  | clock_went_back
  | no_route
  | already_in
  | platform_taken
  | partner_elsewhere
  | still_outside
  | no_partner
  | name_not_utf8
  | cancellation_unannounced
  | implausible_time
  | too_few_portions
  | same_platform

pub data Advice {
  // One for each service that hasn't left, in the order that they were added.
  assignments: List<Assignment>,
  announcements: List<Announcement>,
  // Each is given once.
  staff_moves: List<StaffMove>,
  // The jobs that need someone now, and that no free attendant can reach before they end.
  unstaffed: List<Job>,
}

export fn default_policy() -> Policy { Policy {} }

// Passing a name that isn't UTF-8 to `Desk.add` ends the process, so check it with this first.
// reassigner.hpp does.
export fn check_name(name: [u8]) fails Refusal {
  if name.utf8() is none { fail :name_not_utf8 }
}

export fn Desk.new(station: Station, policy: Policy) -> Desk fails BadStation {
  claim succeeds == rules.is_well_laid_out(station)
  claim if succeeds {
    result.station == station
      and result.policy == policy
      and result.now is none
      and result.visits == []
      and result.cancelled == []
      and result.attendants == []
      and result.blocks == []
      and result.in_use == []
  }

  station.check()
  Desk { station, policy }
}

// Adds a service from the timetable. If its own platform doesn't suit it, it will be moved.
//
// Until a cancellation is announced, adding any of its trains again amends it. If its passengers
// had been told anything, the new service takes that over, and may have no other train.
export fn Desk.add(edit self, service: Service) fails Refusal {
  spec fresh = Visit.new(service, old @train_count)

  claim succeeds
    == (reports.may_add(@station, old @visits, fresh)
      and reports.mixes_no_crowds(old @cancelled, fresh))
  claim if succeeds {
    @visits.last() is some(added)
      and @visits == old @visits + [added]
      and reports.starts_as(added, fresh, old @cancelled)
  }

  claim if succeeds { reports.lose_trains_of(old @cancelled, @cancelled, fresh) }

  visit = Visit.new(service, @train_count)
  @check(visit)
  @admit(visit)
}

// Adds a service that comes in as one train, and leaves as two or more. It's moved or amended like
// any other.
export fn Desk.add_dividing(edit self, service: DividingService) fails Refusal {
  spec fresh = Visit.dividing(service, old @train_count)

  claim succeeds
    == (reports.may_add(@station, old @visits, fresh)
      and reports.mixes_no_crowds(old @cancelled, fresh)
      and service.portions.size >= 2)
  claim if succeeds {
    @visits.last() is some(added)
      and @visits == old @visits + [added]
      and reports.starts_as(added, fresh, old @cancelled)
  }

  claim if succeeds { reports.lose_trains_of(old @cancelled, @cancelled, fresh) }

  visit = Visit.dividing(service, @train_count)
  @check(visit)
  if not visit.divides() { fail :too_few_portions }
  @admit(visit)
}

// Fails if a new service can't be added.
fn Desk.check(self, visit: Visit) fails Refusal {
  proved require visit.stand is none
  claim succeeds
    == (reports.may_add(@station, @visits, visit) and reports.mixes_no_crowds(@cancelled, visit))

  if visit.trains.is_empty() { fail :no_trains }
  for at, train in visit.trains {
    invariant every i, earlier in visit.trains[..at] {
      not reports.is_known(@visits, earlier.id)
        and every j in 0..i { visit.trains[j].id != earlier.id }
    }

    is_repeated = visit.trains[..at].any(other => other.id == train.id)
    if is_repeated or @find(train.id) is not none { fail :repeated_train }
  }

  if not @station.has_platform(visit.crowd.platform) { fail :unknown_platform }
  if visit.berths(@station).is_empty() { fail :no_platform_suits }
  if @cancelled.first_where(each => each.hands_over_to(visit)) is some(former) {
    is_mixed = visit.trains.any(train => not former.carries(train.id))
    if is_mixed { fail :cancellation_unannounced }
  }
}

// Adds a new service that has passed its check.
fn Desk.admit(edit self, take visit: Visit) {
  spec fresh = old visit

  proved require reports.may_add(@station, @visits, visit),
    reports.mixes_no_crowds(@cancelled, visit)
  proved require reports.is_fresh(visit, visit.crowd.platform, @train_count),
    reports.has_its_departures(visit)
  proved require if visit.departures.size > 1 {
    every train in visit.trains { train.from_line == visit.trains[0].from_line }
  }

  claim @visits.last() is some(added)
    and @visits == old @visits + [added]
    and reports.starts_as(added, fresh, old @cancelled)
  claim reports.lose_trains_of(old @cancelled, @cancelled, fresh)

  if @cancelled.first_where(each => each.hands_over_to(visit)) is some(former) {
    visit.take_over(former)
  }

  withdraw_cancellations(edit @cancelled, visit)
  prove every each in @cancelled {
    every train in each.trains {
      not reports.is_known(@visits, train.id) and not rules.carries(visit, train.id)
    }
  }

  @train_count += visit.trains.size
  @visits.push(visit)
}

// Takes the trains of a service that's being added out of the cancellations.
fn withdraw_cancellations(edit cancelled: List<Visit>, added: Visit) {
  proved require every visit in cancelled { reports.has_its_departures(visit) }
  claim reports.lose_trains_of(old cancelled, cancelled, added)
  claim if reports.are_cancelled_once(old cancelled) { reports.are_cancelled_once(cancelled) }

  cancelled.retain(visit => visit.trains.any(train => not added.carries(train.id)))
  spec left = cancelled
  prove if reports.are_cancelled_once(old cancelled) { reports.are_cancelled_once(left) }

  for edit visit in cancelled { visit.remove_trains_of(added) }

  prove every at, visit in left { reports.is_rest_of(visit, cancelled[at], added) }
}

// Says when a train is now expected at the home signal. Any portion names a train that divides.
export fn Desk.revise_arrival(edit self, train: TrainId, arrival: Time) fails Refusal {
  claim succeeds == reports.is_known(old @visits, train)
  claim every at: Size, position: Size {
    if reports.is_at(old @visits, train, at, position) {
      before = (old @visits)[at]
      reports.differ_only_at(old @visits, @visits, at)
        and reports.revises_arrival(before, @visits[at], rules.entry_for(before, position), arrival)
    }
  }

  (at, position) = @find_inbound(train) else fail :unknown_train
  @visits[at].trains[position].arrival = arrival
}

// Says when a train's service will be ready to leave, or just that portion if it divides. It never
// leaves before its timetabled time.
export fn Desk.revise_departure(edit self, train: TrainId, departure: Time) fails Refusal {
  claim succeeds == reports.is_known(old @visits, train)
  claim every at: Size, position: Size {
    if reports.is_at(old @visits, train, at, position) {
      before = (old @visits)[at]
      revised = rules.departure_for(before, position)
      reports.differ_only_at(old @visits, @visits, at)
        and reports.revises_departure(before, @visits[at], revised, departure)
    }
  }

  (at, position) = @find(train) else fail :unknown_train
  revised = @visits[at].departure_for(position)
  @visits[at].departures[revised].revised = departure
}

// Says that a train passed the home signal at `time`, on its way to a platform. That needn't be the
// one that was advised, but no other service can be standing there. The time can be at most 600
// seconds after the last advice, or 3,600 before it. Any portion names a train that divides.
export fn Desk.report_entry(edit self, train: TrainId, platform: Track, time: Time) fails Refusal {
  claim if succeeds { reports.is_known(old @visits, train) }
  claim every at: Size, position: Size {
    if reports.is_at(old @visits, train, at, position) {
      before = (old @visits)[at]
      succeeds
        == (reports.may_enter(
          @station,
          old @visits,
          before,
          rules.entry_for(before, position),
          platform,
        ) and reports.is_plausible(time, @now))
    }
  }

  claim every at: Size, position: Size {
    if succeeds and reports.is_at(old @visits, train, at, position) {
      before = (old @visits)[at]
      entry = rules.entry_for(before, position)
      reports.differ_only_at(old @visits, @visits, at) and any route, way in @station.routes {
        rules.joins(@station, route, before.trains[entry].from_line, platform)
          and reports.lets_in(before, @visits[at], entry, platform, time + way.seconds)
          and reports.keeps_tracks(@station, old @in_use, @in_use, route, time)
      }
    }
  }

  claim every at, before in old @visits {
    if succeeds and rules.carries(before, train) {
      reports.keep_jobs(old @attendants, @attendants, Duty.all, before.id(), @visits[at].id())
    }
  }

  (at, position) = @find_inbound(train) else fail :unknown_train
  visit = @visits[at]
  next = visit.entered_count()
  if position < next { fail :already_in }
  line = visit.trains[position].from_line
  route = @station.find_route(line, platform) else fail :no_route
  if visit.stand is some(stand) {
    if stand.platform != platform { fail :partner_elsewhere }
  } else if @visits.any(other => other.stand?.platform == platform) {
    fail :platform_taken
  }

  if not @believes(time) { fail :implausible_time }

  // A partner that was reported earlier may stop later, as when its route is longer.
  stops_at = Int(time) + @station.routes[route].seconds
  last_stops_at = max(stops_at, visit.stand?.last_stops_at else stops_at)

  // The first train in gives the service its name.
  if next == 0 {
    staff.rename_jobs(edit @attendants, Duty.all, from: visit.id(), to: visit.trains[position].id)
  }

  // A train that's let in out of turn takes the next place in the formation.
  edit trains = @visits[at].trains
  entering = trains.remove(position)
  trains.insert(next, entering)
  @visits[at].stand = Stand { platform, train_count: next + 1, last_stops_at }
  @in_use.append(closures_behind(@station, route, time))
}

// Says that a train's whole service left its platform at `time`, or just that portion if it
// divides, in turn or not. The desk then forgets what left. The time has the same limits as an
// entry's.
export fn Desk.report_departure(edit self, train: TrainId, time: Time) fails Refusal {
  claim if succeeds { reports.is_known(old @visits, train) }
  claim every at: Size, position: Size {
    if reports.is_at(old @visits, train, at, position) {
      succeeds
        == (reports.may_depart(@station, (old @visits)[at], position)
          and reports.is_plausible(time, @now))
    }
  }

  claim every at: Size, position: Size {
    if succeeds and reports.is_at(old @visits, train, at, position) {
      before = (old @visits)[at]
      any route, way in @station.routes {
        way.line == before.departures[rules.departure_for(before, position)].to_line
          and before.stand?.platform == way.platform
          and reports.keeps_tracks(@station, old @in_use, @in_use, route, time)
      }
    }
  }

  claim every at: Size, position: Size {
    if succeeds and reports.is_at(old @visits, train, at, position) {
      before = (old @visits)[at]
      if before.departures.size > 1 {
        reports.differ_only_at(old @visits, @visits, at)
          and reports.loses_portion(before, @visits[at], position)
          and reports.keep_jobs(
            old @attendants,
            @attendants,
            Duty.all,
            before.id(),
            @visits[at].id(),
          )
      } else {
        @visits == (old @visits).without(at) and @attendants == old @attendants
      }
    }
  }

  (at, position) = @find(train) else fail :unknown_train
  visit = @visits[at]
  stand = visit.stand else fail :still_outside
  if not visit.awaited().is_empty() { fail :still_outside }
  line = visit.departures[visit.departure_for(position)].to_line
  route = @station.find_route(line, stand.platform) else fail :no_route
  if not @believes(time) { fail :implausible_time }
  @in_use.append(closures_behind(@station, route, time))
  if visit.divides() {
    former_id = visit.id()
    if visit.trains[position].boarders > 0 { @visits[at].had_boarders = true }
    @visits[at].remove_train(position)
    staff.rename_jobs(edit @attendants, Duty.all, from: former_id, to: @visits[at].id())
  } else {
    _ = @visits.remove(at)
  }
}

// A report can't be taken back, so a mistyped time would close its tracks until then.
fn Desk.believes(self, time: Time) -> Bool {
  now = @now else return true
  -seconds_believed_before <= Int(time) - now <= seconds_believed_after
}

fn closures_behind(station: Station, route: Size, starts: Time) -> List<Closure> {
  until = station.cleared_at(route, starts)
  station.routes[route].tracks().map(track => Closure { track, until })
}

// Calls off the coupling of a train that's still outside. It goes on as a service of its own, with
// the same departure, and its passengers are wherever they were last told to be. A train that
// divides has no partner.
export fn Desk.uncouple(edit self, train: TrainId) fails Refusal {
  claim if succeeds { reports.is_known(old @visits, train) }
  claim every at: Size, position: Size {
    if reports.is_at(old @visits, train, at, position) {
      before = (old @visits)[at]
      succeeds == (position >= rules.trains_in(before) and rules.inbound_count(before) > 1)
    }
  }

  claim every at: Size, position: Size {
    if succeeds and reports.is_at(old @visits, train, at, position) {
      count = (old @visits).size
      @visits.size == count + 1
        and reports.differ_only_at(old @visits, @visits[..count], at)
        and reports.parts((old @visits)[at], @visits[at], @visits[count], position)
    }
  }

  claim every at, before in old @visits {
    if succeeds and rules.carries(before, train) {
      reports.keep_jobs(old @attendants, @attendants, [:couple], before.id(), @visits[at].id())
    }
  }

  (at, position) = @find_inbound(train) else fail :unknown_train
  if position < @visits[at].entered_count() { fail :already_in }
  if @visits[at].inbound().size == 1 { fail :no_partner }
  former_id = @visits[at].id()
  var alone = Visit { ..@visits[at], stand: none }
  alone.trains = [@visits[at].trains.remove(position)]
  staff.rename_jobs(edit @attendants, [:couple], from: former_id, to: @visits[at].id())
  @visits.push(alone)
}

// Calls off a train's whole service, with all its remaining portions, which frees its platform if
// it's standing at one. Advice announces that once a timetabled departure is within the lookahead.
export fn Desk.cancel(edit self, train: TrainId) fails Refusal {
  claim succeeds == reports.is_known(old @visits, train)
  claim every at, visit in old @visits {
    if rules.carries(visit, train) {
      @visits == (old @visits).without(at) and @cancelled == old @cancelled + [visit]
    }
  }

  (at, _) = @find(train) else fail :unknown_train
  @cancelled.push(@visits.remove(at))
}

// Blocks a track until a time, or until further notice. This replaces any earlier block of it.
export fn Desk.block(edit self, track: Track, until: Time?) fails Refusal {
  claim succeeds == reports.is_track(@station, track)
  claim if succeeds {
    others = (old @blocks).filter(block => block.track != track)
    @blocks == others + [Closure { track, until: until.map(time => Int(time)) }]
  }

  @unblock(track)
  @blocks.push(Closure { track, until: until.map(time => Int(time)) })
}

export fn Desk.unblock(edit self, track: Track) fails Refusal {
  claim succeeds == reports.is_track(@station, track)
  claim if succeeds {
    @blocks == (old @blocks).filter(block => block.track != track)
  }

  if not @station.has_track(track) { fail :unknown_track }
  @blocks.retain(block => block.track != track)
}

// Says how long the step-free walk between two platforms now takes, in either direction, as when a
// lift fails or is mended. Anyone who hadn't finished that walk at the last advice takes the new
// time too, if it's longer.
export fn Desk.revise_walk(edit self, from: Track, to: Track, seconds: u16) fails Refusal {
  spec advised_at = (old @now) else 0

  claim succeeds
    == (rules.is_platform(old @station, from)
      and rules.is_platform(old @station, to)
      and from != to)

  // Rule 16.
  claim if succeeds {
    reports.revises_walk(old @station, @station, from, to, seconds)
  }

  claim if succeeds {
    rules.walk_seconds(@station, from, to) == seconds
      and rules.walk_seconds(@station, to, from) == seconds
  }

  claim if seconds == rules.walk_seconds(old @station, from, to) { self == old self }

  // Rules 3 and 13.
  claim if succeeds {
    reports.slow_crowds(@station, old @visits, @visits, advised_at)
      and reports.slow_crowds(@station, old @cancelled, @cancelled, advised_at)
      and reports.slow_attendants(@station, old @attendants, @attendants, advised_at)
  }

  if not @station.has_platform(from) or not @station.has_platform(to) { fail :unknown_platform }
  if from == to { fail :same_platform }
  @station.revise_walk(from, to, seconds)

  now = @now else 0
  for edit visit in @visits { visit.crowd.lengthen_walks(@station, now) }
  for edit visit in @cancelled { visit.crowd.lengthen_walks(@station, now) }
  for edit attendant in @attendants { walking.lengthen(edit attendant.changes, @station, now) }
}

// Puts a roving attendant on duty at a platform, free for a job. If they're on duty already, this
// corrects where they are.
export fn Desk.place_attendant(edit self, id: AttendantId, platform: Track) fails Refusal {
  claim succeeds == rules.is_platform(@station, platform)
  claim if succeeds {
    others = (old @attendants).filter(attendant => attendant.id != id)
    @attendants == others + [Attendant { id, platform, changes: [], job: none }]
  }

  if not @station.has_platform(platform) { fail :unknown_platform }
  @dismiss_attendant(id)
  @attendants.push(Attendant { id, platform })
}

// Takes an attendant off duty, if they're on it. Their job goes to someone else.
export fn Desk.dismiss_attendant(edit self, id: AttendantId) {
  claim @attendants == (old @attendants).filter(attendant => attendant.id != id)

  @attendants.retain(attendant => attendant.id != id)
}

// Plans every service from `now` on. The announcements and staff moves that it returns are taken
// to be made now.
export fn Desk.advise(edit self, now: Time) -> Advice fails Refusal {
  claim fails == (old @now is some(last) and now < last)
  claim if succeeds { result.assignments.size == (old @visits).size }

  // It only forgets the tracks that are clear by now, and nothing that was reported of a train.
  claim if succeeds {
    @now == now
      and every closure in old @in_use { @in_use.has(closure) or (closure.until else now) <= now }
  }

  claim every closure in @in_use { (old @in_use).has(closure) }
  claim reports.keep_trains(old @visits, @visits)

  // Rules 1, 3 and 5.
  claim if succeeds {
    every at, visit in old @visits { rules.serves(@station, visit, result.assignments[at], now) }
  }

  // Rule 2.
  claim if succeeds { rules.share_no_platform(@station, result.assignments) }
  claim if succeeds {
    every assignment in result.assignments { rules.leaves_in_turn(@station, assignment) }
  }

  // Rule 3 from the passenger's side: whatever has been announced, now or earlier, there's time to
  // walk it, whichever portion I'm catching. Unless I'm there already, that's by the walk as it is
  // now, even if a lift has failed since.
  claim if succeeds {
    every at, visit in @visits {
      every index, change in visit.crowd.changes {
        every position in 0..visit.departures.size {
          if rules.exit_of(result.assignments[at], position) is some(exit) {
            walk = rules.walk_seconds(@station, change.from, change.to)
            exit.starts >= change.announced_at + change.walk_seconds
              and (exit.starts >= change.announced_at + walk
                or rules.is_over(visit.crowd.changes, index, (old @now) else 0))
          }
        }
      }
    }
  }

  // Rule 4.
  claim if succeeds { rules.never_cross(@station, result.assignments) }
  claim if succeeds { rules.avoid(@station, result.assignments, old @blocks) }
  claim if succeeds { rules.avoid(@station, result.assignments, old @in_use) }
  claim if succeeds {
    every assignment in result.assignments { rules.takes_turns(@station, assignment, now) }
  }

  // Rule 6.
  claim if succeeds { rules.keep_their_order(old @visits, result.assignments) }
  claim if succeeds { rules.overtake_nobody(old @visits, result.assignments) }

  // Rule 7.
  claim if succeeds {
    rules.hold_none_back(@station, old @visits, result.assignments, @blocks + @in_use)
  }

  claim if succeeds and rules.is_untroubled(@station, old @visits, @blocks) {
    every assignment in result.assignments { rules.vacates(assignment) }
  }

  // Rule 9.
  claim if succeeds {
    rules.match_crowds(result.announcements, old @visits, @visits)
  }

  claim if succeeds {
    every at, before in old @visits {
      rules.waits_to_settle(@station, @policy, before, @visits[at], result.assignments[at], now)
    }
  }

  claim if succeeds {
    rules.send_nobody_astray(@station, result.announcements, @visits)
  }

  // Rule 11.
  claim if succeeds {
    rules.match_delays(result.announcements, old @visits, @visits)
  }

  claim if succeeds {
    every at, visit in @visits {
      rules.leaves_with_notice(@policy, visit, result.assignments[at], now)
    }
  }

  // Rule 12.
  claim if succeeds {
    every at, visit in @visits {
      rules.keeps_informed(@policy, (old @visits)[at], visit, result.assignments[at], now)
    }
  }

  // Nothing is announced that the same advice doesn't show.
  claim if succeeds {
    rules.match_plan(result.announcements, old @visits, result.assignments)
  }

  // Rule 13.
  claim if succeeds {
    every move in result.staff_moves {
      any at, visit in @visits {
        ends = rules.ends_at(move.job.duty, visit, result.assignments[at])
        rules.is_for(move.job, visit) and rules.is_in_time(move.arrives, ends)
      }
    }
  }

  // Rule 14.
  claim if succeeds {
    every job in result.unstaffed {
      any at, visit in @visits {
        ends = rules.ends_at(job.duty, visit, result.assignments[at])
        rules.is_for(job, visit) and rules.none_can_reach(@station, @attendants, job, ends, now)
      }
    }
  }

  // Each job that there is has an attendant or else is listed, and no other job has either.
  claim if succeeds {
    every job: Job {
      rules.is_needed(@station, job, @visits, result.assignments, @policy, now)
        == (rules.is_staffed(@attendants, job) or result.unstaffed.has(job))
    }
  }

  claim if succeeds {
    every job in result.unstaffed { not rules.is_staffed(@attendants, job) }
  }

  // Nobody is taken off a job, or sent to one that someone who's left free could reach sooner.
  claim if succeeds {
    every at, before in old @attendants {
      if before.job is some(job)
          and rules.is_needed(@station, job, @visits, result.assignments, @policy, now) {
        @attendants[at] == before
      }
    }
  }

  claim if succeeds {
    every move in result.staff_moves { rules.none_is_sooner(@station, @attendants, move, now) }
  }

  // Without this, rules 13 and 14 could be met by understating a walk, or by counting someone as
  // busy who was never sent.
  claim if succeeds {
    rules.match_attendants(@station, result.staff_moves, old @attendants, @attendants, now)
  }

  // Rule 15.
  claim if succeeds { rules.keep_nobody_waiting(@attendants, @visits, now) }

  // Each cancellation is announced once, as soon as it's near, and before any other news.
  claim if succeeds {
    rules.match_cancellations(result.announcements, old @cancelled, @cancelled, @policy, now)
  }

  if @now is some(last) and now < last { fail :clock_went_back }
  @now = now
  @in_use.retain(closure => closure.until is some(until) and until > now)
  closures = @blocks + @in_use
  @progress = continue_search(@station, @policy, @visits, closures, now, @progress)
  traffic = Traffic.new(@station, @policy, @visits, closures, now)
  planned = planning.plan(traffic, @progress.strategy, :drop_tactics)
  assignments = planned.schedule.assignments
  @progress.strategy = planned.strategy  // The next search starts from this plan's holds too.
  proof rules.order_stops_overtaking(@visits, assignments)
  proof if rules.is_untroubled(@station, @visits, @blocks) {
    rules.all_get_through(@station, @visits, assignments, closures, now)
  }

  cancellations = announce_cancellations(edit @cancelled, @station, @policy, now)

  // Announcing a cancellation only removes it. Saying so here keeps the proof quick.
  prove reports.are_cancelled_once(@cancelled) and reports.share_no_train(@cancelled, @visits)
  prove rules.have_true_walks(@station, @cancelled, now)

  announcements = cancellations + announce(edit @visits, assignments, @station, @policy, now)
  needs = staff.needs(@visits, assignments, @station, @policy, now)
  (staff_moves, unstaffed) = staff.deploy(edit @attendants, needs, @station, now)
  proof rules.done_couplings_need_nobody(@station, @policy, @attendants, @visits, assignments, now)
  Advice { assignments, announcements, staff_moves, unstaffed }
}

// Returns the position of a train's visit, and its position in that service.
fn Desk.find(self, train: TrainId) -> (Size, Size)? {
  claim match result {
    some((at, position)) => reports.is_at(@visits, train, at, position)
    none => not reports.is_known(@visits, train)
  }

  for at, visit in @visits {
    if visit.trains.find_where(each => each.id == train) is some(position) { return (at, position) }
  }

  none
}

// The same, but for a portion it's the position of the train that brings it in.
fn Desk.find_inbound(self, train: TrainId) -> (Size, Size)? {
  (at, position) = try @find(train)
  (at, @visits[at].entry_for(position))
}
