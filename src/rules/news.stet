// What holds of all news: it's true, a cancellation comes first, and the desk remembers it.

part of rules

// A platform, a delay or a suspension is only announced if the same advice shows it.
pub spec fn match_plan(
  announcements: [Announcement],
  visits: [Visit],
  assignments: [Assignment],
) -> Bool {
  every announcement in announcements {
    announcement.news is :cancelled or any at, visit in visits {
      assignments.get(at) is some(assignment) and is_true_of(announcement, visit, assignment)
    }
  }
}

// A delay or a suspension is that of the named train's own departure.
pub spec fn is_true_of(announcement: Announcement, visit: Visit, assignment: Assignment) -> Bool {
  match announcement.news {
    :platform_change(change) =>
      visit.trains.first()?.id == announcement.train and assignment.platform == change.to
    else => any position, departure in visit.departures {
      visit.trains.get(position)?.id == announcement.train
        and is_late_by(announcement.news, departure.timetabled, exit_of(assignment, position))
    }
  }
}

pub spec fn is_late_by(news: News, timetabled: Int, exit: Movement?) -> Bool {
  match exit {
    some(planned) => news is :delay(minutes) and minutes == (planned.starts - timetabled) / 60
    none => news is :suspended
  }
}

// The announcements begin with the cancellations that are near, in order, and have no other. Just
// those are forgotten.
pub spec fn match_cancellations(
  announcements: [Announcement],
  before: [Visit],
  after: [Visit],
  policy: Policy,
  now: Int,
) -> Bool {
  horizon = now + policy.lookahead_seconds
  due = before.filter(visit => is_due_out_by(visit, horizon))
  after == before.filter(visit => not is_due_out_by(visit, horizon))
    and due.size <= announcements.size
    and every at, announcement in announcements {
      (announcement.news is :cancelled) == (at < due.size)
        and if at < due.size { due[at].trains.first()?.id == announcement.train }
    }
}

pub spec fn is_due_out_by(visit: Visit, time: Int) -> Bool {
  any departure in visit.departures { departure.timetabled <= time }
}

// Each train that's left has the same crowd, with all that it has been told, and the same change
// waiting to settle.
pub spec fn keep_crowds(before: [Visit], after: [Visit]) -> Bool {
  every visit in after {
    every train in visit.trains {
      any earlier in before {
        earlier.crowd == visit.crowd
          and earlier.proposal == visit.proposal
          and carries(earlier, train.id)
      }
    }
  }
}

// Each train whose passengers had been told anything is still on record with it, running or not.
pub spec fn forget_nobody(before: [Visit], visits: [Visit], cancelled: [Visit]) -> Bool {
  every earlier in before {
    every train in earlier.trains {
      if was_told(earlier) {
        remember(visits, earlier, train.id) or remember(cancelled, earlier, train.id)
      }
    }
  }
}

pub spec fn was_told(visit: Visit) -> Bool {
  visit.crowd.changes.size > 0 or visit.delays.announced.size > 0
}

spec fn remember(visits: [Visit], earlier: Visit, id: TrainId) -> Bool {
  any visit in visits {
    carries(visit, id) and visit.crowd == earlier.crowd and visit.delays == earlier.delays
  }
}
