// Decides when passengers are told of a change to the plan.

import ./policy { Policy }
import ./reports
import ./rules
import ./schedule { Assignment, Movement }
import ./station { Station }
import ./visit { Proposal, TrainId, Visit }
import ./walking { Change }
import ./wording

// A delay is in whole minutes, and is 0 when a late service is back on time. One that's suspended
// can't leave until further notice.
pub type News = platform_change(Change) | delay(Int) | suspended | cancelled

// Something for staff to say now. Each is given once.
pub data Announcement {
  // The first train that it names.
  train: TrainId,
  news: News,
  japanese: Text,
  english: Text,
}

// Returns the cancellations that are due, and forgets them.
pub fn announce_cancellations(
  edit cancelled: List<Visit>,
  station: Station,
  policy: Policy,
  now: Int,
) -> List<Announcement> {
  claim rules.match_cancellations(result, old cancelled, cancelled, policy, now)
  claim every announcement in result { announcement.news is :cancelled }

  due = cancelled.filter(visit => is_any_near(visit, policy, now))
  cancelled.retain(visit => not is_any_near(visit, policy, now))
  due.map(visit => wording.announcement(station, visit.trains, :cancelled))
}

fn is_any_near(visit: Visit, policy: Policy, now: Int) -> Bool {
  visit.departures.any(departure => policy.is_near(departure.timetabled, now))
}

// Notes each service's latest plan, and returns the announcements that are due.
pub fn announce(
  edit visits: [Visit],
  assignments: [Assignment],
  station: Station,
  policy: Policy,
  now: Int,
) -> List<Announcement> {
  require assignments.size == visits.size
  claim every announcement in result { announcement.news is not :cancelled }
  claim rules.match_crowds(result, old visits, visits)
  claim rules.match_plan(result, old visits, assignments)
  claim reports.keep_trains(old visits, visits)
  claim every at, visit in visits {
    rules.waits_to_settle(station, policy, (old visits)[at], visit, assignments[at], now)
  }

  claim if reports.share_no_id(old visits) { rules.match_delays(result, old visits, visits) }
  claim if reports.share_no_id(old visits) {
    every at, visit in visits {
      rules.leaves_with_notice(policy, visit, assignments[at], now)
        and rules.keeps_informed(policy, (old visits)[at], visit, assignments[at], now)
    }
  }

  var announcements = List<Announcement>()
  for at, assignment in assignments {
    edit visit = visits[at]
    if settle_platform(edit visit, assignment, station, policy, now) is some(change) {
      announcements.push(wording.announcement(station, visit.trains, :platform_change(change)))
    }

    announcements.append(announce_delays(edit visit, assignment, station, policy, now))
  }

  announcements
}

// Returns the news that's due of each of a service's departures, in leaving order.
fn announce_delays(
  edit visit: Visit,
  assignment: Assignment,
  station: Station,
  policy: Policy,
  now: Int,
) -> List<Announcement> {
  claim reports.keeps_all_but_delays(old visit, visit)
  claim every announcement in result {
    announcement.news is :delay(_) | :suspended
      and rules.is_true_of(announcement, old visit, assignment)
  }

  claim if reports.has_distinct_ids(old visit) {
    rules.remembers_delays(result, old visit, visit) and every announcement in result {
      any position in 0..visit.trains.size { rules.tells_delay(announcement, visit, position) }
    }
  }

  claim if reports.has_distinct_ids(old visit) {
    rules.leaves_with_notice(policy, visit, assignment, now)
      and rules.keeps_informed(policy, old visit, visit, assignment, now)
  }

  var announcements = List<Announcement>()
  for position in 0..visit.departures.size {
    invariant if reports.has_distinct_ids(old visit) {
      every at, train in visit.trains {
        done = rules.departure_for(visit, at)
        announced = visit.delays.last_for(train.id)
        if done < position {
          rules.has_notice(
            policy,
            announced,
            visit.departures[done].timetabled,
            rules.exit_of(assignment, done),
            now,
          )
        } else {
          announced == (old visit).delays.last_for(train.id)
        }
      }
    }

    invariant every later in position..visit.departures.size {
      visit.departures[later] == (old visit).departures[later]
    }

    invariant if reports.has_distinct_ids(old visit) {
      every at, train in visit.trains {
        done = rules.departure_for(visit, at)
        if done < position {
          rules.is_informed(
            policy,
            (old visit).departures[done],
            visit.departures[done],
            train.id,
            visit.delays.last_for(train.id),
            rules.exit_of(assignment, done),
            now,
          )
        }
      }
    }

    invariant if reports.has_distinct_ids(old visit) {
      rules.remembers_delays(announcements, old visit, visit)
        and every announcement in announcements {
          any at in 0..visit.trains.size {
            rules.departure_for(visit, at) < position and rules.tells_delay(announcement, visit, at)
          }
        }
    }

    exit = assignment.exit_at(position)
    if settle_delay(edit visit, position, exit, policy, now) is some(news) {
      announcements.push(wording.announcement(station, visit.outbound(position), news))
    }
  }

  announcements
}

// Moves the crowd if its platform has changed and the change has settled.
fn settle_platform(
  edit visit: Visit,
  assignment: Assignment,
  station: Station,
  policy: Policy,
  now: Int,
) -> Change? {
  claim rules.waits_to_settle(station, policy, old visit, visit, assignment, now)
  claim result
    == if visit.crowd.platform == old visit.crowd.platform {
      none
    } else {
      visit.crowd.changes.last()
    }

  // Passengers stay where they are while their train is at a platform that doesn't suit it.
  planned = if visit.is_misplaced(station) { none } else { assignment.platform }
  platform = planned else visit.crowd.platform
  if platform != visit.proposal.platform { visit.proposal = Proposal { platform, since: now } }
  if platform == visit.crowd.platform { return none }

  // Once a train is signalled in, its platform is as settled as it can be.
  if not assignment.is_standing {
    entry = try assignment.entries.first()
    walk = station.walk(visit.crowd.platform, platform)
    if now < policy.settles_at(visit.proposal.since, entry.starts, walk.step_free_seconds) {
      return none
    }
  }

  visit.crowd.send(station, platform, now)
  visit.crowd.changes.last()
}

// Notes the exit that's planned for the departure at `position`, and returns any news that's due.
fn settle_delay(
  edit visit: Visit,
  position: Size,
  exit: Movement?,
  policy: Policy,
  now: Int,
) -> News? {
  claim reports.keeps_all_but_delays(old visit, visit)
  claim position < min(visit.departures.size, visit.trains.size)
  claim if result is some(news) {
    rules.is_late_by(news, visit.departures[position].timetabled, exit)
  }

  claim every at, train in visit.trains {
    announced = visit.delays.last_for(train.id)
    if rules.departure_for(visit, at) == position {
      rules.has_notice(policy, announced, visit.departures[position].timetabled, exit, now)
        and if result is some(news) { news == rules.news_of(announced) }
    } else if reports.has_distinct_ids(visit) {
      announced == (old visit).delays.last_for(train.id)
    }
  }

  claim every other, departure in visit.departures {
    other == position or departure == (old visit).departures[other]
  }

  claim every at, train in visit.trains {
    if rules.departure_for(visit, at) == position {
      (before, after) = ((old visit).departures[position], visit.departures[position])
      rules.is_informed(policy, before, after, train.id, visit.delays.last_for(train.id), exit, now)
    }
  }

  claim match result {
    some(_) => visit.delays.announced.size > 0 and any at, train in visit.trains {
      rules.departure_for(visit, at) == position
        and visit.delays.last_for(train.id) != (old visit).delays.last_for(train.id)
    }
    none => visit.delays == old visit.delays
  }

  timetabled = visit.departures[position].timetabled
  minutes = exit.map(planned => (planned.starts - timetabled) / 60)
  clocks = visit.departures[position].clocks
  visit.departures[position].clocks =
    clocks.advanced(visit.delays, visit.outbound(position), minutes, now)
  if not has_news(visit, position, exit, minutes, policy, now) { return none }

  visit.departures[position].clocks.restart(minutes)
  visit.delays.record(visit.outbound(position).map(train => train.id), minutes)
  if minutes is some(late) { :delay(late) } else { :suspended }
}

// There are three reasons to announce a departure's delay: it's urgent, it has settled, or what was
// last said has gone stale.
fn has_news(
  visit: Visit,
  position: Size,
  exit: Movement?,
  minutes: Int?,
  policy: Policy,
  now: Int,
) -> Bool {
  trains = visit.outbound(position)
  departure = visit.departures[position]

  // News of a sooner departure can't wait if the train would be gone before it had settled.
  is_leaving = exit is some(planned) and planned.starts <= now + policy.settle_seconds
  if is_leaving and visit.delays.overstate(trains, minutes) { return true }

  if not policy.is_near(departure.timetabled, now) { return false }
  is_settled =
    visit.delays.misstate(trains[0], minutes) and departure.clocks.have_settled(policy, now)
  is_settled or departure.clocks.are_stale(policy, now)
}
