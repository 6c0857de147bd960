// Holds the announcements in a piece of advice to the rules, and adds them to the Watcher's record.

import ../../reassigner { Advice }
import ../../src/announce { Announcement }
import ../../src/schedule { Assignment, Movement }
import ./record { Forecast, Leg, Watcher, exits, step_free_seconds }

pub fn check_news(edit watcher: Watcher, advice: Advice) {
  check_cancellation_news(edit watcher, advice)
  for at, assignment in advice.assignments {
    check_platform_news(edit watcher, at, assignment, advice)
    check_delay_news(edit watcher, at, assignment, advice)
  }
}

// Those that are near come first. All that's said after them is about the services that are
// running, in order, with each one's change of platform before its delays.
fn check_cancellation_news(edit watcher: Watcher, advice: Advice) {
  horizon = watcher.now + watcher.policy.lookahead_seconds
  var heard_count = 0
  for watched in replace(edit watcher.cancelled, []) {
    if watched.ids().all(id => watched.leg(id).departure > horizon) {
      watcher.cancelled.push(watched)
      continue
    }

    trains = watched.trains
    names = trains.map(train => train.english_name).join(" and ")
    heard = advice.announcements.get(heard_count).map(each => (each.train, each.english))
    expect heard == (trains[0].id, "{names} will not run.")
    heard_count += 1
  }

  var subjects = List<(u32, Bool)>()
  for watched in watcher.services {
    subjects.push((watched.trains[0].id, true))
    for ids in watched.groups() { subjects.push((ids[0], false)) }
  }

  heard =
    advice.announcements[heard_count..].map(each => (each.train, each.news is :platform_change(_)))
  expect heard == subjects.filter(subject => heard.has(subject))
}

// Rule 9. Checks whether a service's change of platform is announced, and records it if so.
fn check_platform_news(edit watcher: Watcher, at: Int, assignment: Assignment, advice: Advice) {
  edit watched = watcher.services[at]
  is_misplaced = watched.is_misplaced(watcher.station)
  planned = if is_misplaced { watched.told } else { assignment.platform else watched.told }
  if planned != watched.planned {
    (watched.planned, watched.planned_since) = (planned, watcher.now)
  }

  walk = step_free_seconds(watcher.station, watched.told, planned)
  is_settled = watcher.now >= watched.planned_since + watcher.policy.settle_seconds
  is_time_to_go = assignment.entries.first() is some(entry)
    and entry.starts <= watcher.now + walk + watcher.policy.notice_seconds
  is_due = watched.entered > 0 or (is_settled and is_time_to_go)
  for announcement in advice.announcements {
    :platform_change(change) = announcement.news else continue
    if announcement.train != watched.trains[0].id { continue }
    expect change.from == watched.told and change.to == planned and change.to != change.from
    expect is_due and is_about(announcement, watched.ids()) and change.walk_seconds == walk
    watched.walker.send(watcher.station, change.from, change.to, watcher.now)
    watched.told_before = change.from
    watched.told = change.to
    watched.has_heard = true
  }

  expect watched.stands_at is none or watched.stands_at == watched.told or is_misplaced
  expect watched.told == planned or not is_due
}

pub fn check_delay_news(edit watcher: Watcher, at: Int, assignment: Assignment, advice: Advice) {
  for index, ids in watcher.services[at].groups() {
    check_departure_news(edit watcher, at, ids, exits(assignment)[index], advice)
  }
}

// Rules 11 and 12. A delay may be announced if it has been notable for the settling time, and has
// stayed within a minute of where it began, apart from growing with the clock. It has to be if it
// hasn't moved at all in that time, if what was last said of any of the trains has been wrong for
// three times as long, or if any of them is about to leave sooner than was last said.
fn check_departure_news(
  edit watcher: Watcher,
  at: Int,
  ids: [u32],
  exit: Movement?,
  advice: Advice,
) {
  edit watched = watcher.services[at]
  departure = watched.leg(ids[0]).departure
  minutes = exit.map(each => (each.starts - departure) / 60)
  was_notable = not are_close(minutes, watched.leg(ids[0]).told_minutes)
  for id, edit leg in watched.legs {
    if ids.has(id) {
      leg.forecasts.push(Forecast { made_at: watcher.now, minutes, was_notable })
    }
  }

  var may_be_told = false, has_to_be_told = false
  if departure <= watcher.now + watcher.policy.lookahead_seconds {
    leg = watched.leg(ids[0])
    for index, first in leg.forecasts {
      if first.made_at + watcher.policy.settle_seconds > watcher.now { break }
      since = leg.forecasts[index..]
      if since.any(each => are_close(each.minutes, leg.told_minutes)) { continue }
      if since.all(each => has_held(first, each)) { may_be_told = true }
      if since.all(each => each.was_notable and each.minutes == first.minutes) {
        has_to_be_told = true
      }
    }

    stale_at = watcher.now - 3 * Int(watcher.policy.settle_seconds)
    if ids.any(id => watched.leg(id).has_been_wrong_since(stale_at)) {
      (may_be_told, has_to_be_told) = (true, true)
    }
  }

  if exit is some(planned) and planned.starts <= watcher.now + watcher.policy.settle_seconds {
    for id in ids {
      expected_at = watched.leg(id).told_minutes.map(late => departure + late * 60)
      if planned.starts + 60 < (expected_at else Int.max_value()) {
        (may_be_told, has_to_be_told) = (true, true)
      }
    }
  }

  heard = advice.announcements.filter(
    each => each.train == ids[0] and each.news is not :platform_change(_)
  )
  if heard.is_empty() {
    expect not has_to_be_told
  } else {
    expect may_be_told and heard.size == 1 and is_about(heard[0], ids)
    expect heard[0].news == if minutes is some(late) { :delay(late) } else { :suspended }
    watched.has_heard = true
    for id, edit leg in watched.legs {
      if ids.has(id) { (leg.told_minutes, leg.forecasts) = (minutes, []) }
    }
  }
}

// Rule 12.
fn Leg.has_been_wrong_since(self, time: Int) -> Bool {
  first = @forecasts.find_last_where(each => each.made_at <= time) else return false
  @forecasts[first..].all(each => not are_close(each.minutes, @told_minutes))
}

fn has_held(first: Forecast, later: Forecast) -> Bool {
  any grown in 0..=(later.made_at - first.made_at) / 60 {
    are_close(later.minutes, first.minutes.map(minutes => minutes + grown))
  }
}

fn are_close(a: Int?, b: Int?) -> Bool {
  a == b or (a is some(first) and (b == first + 1 or b == first - 1))
}

// Each train's name is its id.
fn is_about(announcement: Announcement, ids: [u32]) -> Bool {
  names = ids.map(id => "{id}").join(" and ")
  announcement.english.starts_with("{names} will")
}
