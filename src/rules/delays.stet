// Rules 11 and 12, on when a delay or a suspension is announced.

part of rules

// Rule 11. By the time that a train is about to leave, its passengers haven't last been told that
// it's suspended, or that it will leave two minutes or more after it does.
pub spec fn leaves_with_notice(
  policy: Policy,
  visit: Visit,
  assignment: Assignment,
  now: Int,
) -> Bool {
  every position, train in visit.trains {
    if visit.departures.get(departure_for(visit, position)) is some(departure) {
      exit = exit_of(assignment, departure_for(visit, position))
      has_notice(policy, visit.delays.last_for(train.id), departure.timetabled, exit, now)
    }
  }
}

pub spec fn has_notice(
  policy: Policy,
  announced: Int?,
  timetabled: Int,
  exit: Movement?,
  now: Int,
) -> Bool {
  if exit is some(planned) and planned.starts <= now + policy.settle_seconds {
    announced is some(minutes) and minutes - (planned.starts - timetabled) / 60 < 2
  }
}

// Rule 12. The desk knows since when each train's passengers have been misinformed, and that's less
// than three settling times ago if the timetabled departure is within the lookahead.
pub spec fn keeps_informed(
  policy: Policy,
  before: Visit,
  after: Visit,
  assignment: Assignment,
  now: Int,
) -> Bool {
  every position, train in after.trains {
    at = departure_for(after, position)
    if after.departures.get(at) is some(departure) and before.departures.get(at) is some(earlier) {
      announced = after.delays.last_for(train.id)
      is_informed(policy, earlier, departure, train.id, announced, exit_of(assignment, at), now)
    }
  }
}

pub spec fn is_informed(
  policy: Policy,
  before: Departure,
  after: Departure,
  id: TrainId,
  announced: Int?,
  exit: Movement?,
  now: Int,
) -> Bool {
  is_wrong = match exit {
    some(planned) => not (announced is some(minutes)
      and -2 < minutes - (planned.starts - after.timetabled) / 60 < 2)
    none => announced is not none
  }

  since = stale_since(before, id) else now
  is_near = after.timetabled <= now + policy.lookahead_seconds
  if is_wrong {
    stale_since(after, id) == since and not (is_near and now - since >= 3 * policy.settle_seconds)
  } else {
    stale_since(after, id) is none
  }
}

pub spec fn stale_since(departure: Departure, id: TrainId) -> Int? {
  departure.clocks.stale_news.first_where(stale => stale.train == id)?.since
}

// The delays and suspensions that are announced are just those that the desk remembers.
pub spec fn match_delays(announcements: [Announcement], before: [Visit], after: [Visit]) -> Bool {
  before.size == after.size
    and (every announcement in announcements {
      announcement.news is :platform_change(_) | :cancelled or any visit in after {
        any position in 0..visit.trains.size { tells_delay(announcement, visit, position) }
      }
    })
    and every at, visit in after { remembers_delays(announcements, before[at], visit) }
}

pub spec fn remembers_delays(announcements: [Announcement], before: Visit, after: Visit) -> Bool {
  trains = after.trains
  is_changed = any train in trains {
    after.delays.last_for(train.id) != before.delays.last_for(train.id)
  }

  (if is_changed { after.delays.announced.size > 0 } else { after.delays == before.delays })
    and every position, train in trains {
      if after.delays.last_for(train.id) != before.delays.last_for(train.id) {
        any announcement in announcements { tells_delay(announcement, after, position) }
      }
    }
}

// It gives the delay that the desk remembers for the train at `position`.
pub spec fn tells_delay(announcement: Announcement, visit: Visit, position: Int) -> Bool {
  train = visit.trains.get(position) else return false
  visit.trains.get(departure_for(visit, position))?.id == announcement.train
    and announcement.news == news_of(visit.delays.last_for(train.id))
}

pub spec fn news_of(minutes: Int?) -> News {
  if minutes is some(late) { :delay(late) } else { :suspended }
}
