// Rule 9, on when a change of platform is announced.

part of rules

// A service's passengers are sent to its planned platform just when a train of it is in, or the
// plan has kept to that platform for the settling time and they need to set off. They stay put
// while it stands at a platform that doesn't suit it.
pub spec fn waits_to_settle(
  station: Station,
  policy: Policy,
  before: Visit,
  after: Visit,
  assignment: Assignment,
  now: Int,
) -> Bool {
  from = before.crowd.platform
  to = if is_misplaced(station, before) { from } else { assignment.platform else from }
  since = if before.proposal.platform == to { before.proposal.since } else { now }
  change = Change { from, to, announced_at: now, walk_seconds: walk_seconds(station, from, to) }
  is_due = assignment.entries.first() is some(entry)
    and since + policy.settle_seconds <= now
    and entry.starts <= now + change.walk_seconds + policy.notice_seconds
  is_told_fairly = if after.crowd.platform == from {
    after.crowd == before.crowd and (to == from or not (assignment.is_standing or is_due))
  } else {
    after.crowd.platform == to
      and after.crowd.changes == before.crowd.changes + [change]
      and after.crowd.gathered_at == max(before.crowd.gathered_at, now) + change.walk_seconds
      and (assignment.is_standing or is_due)
  }

  is_told_fairly and after.proposal.platform == to and after.proposal.since == since
}

// Passengers are only sent to a platform that suits their train.
pub spec fn send_nobody_astray(
  station: Station,
  announcements: [Announcement],
  visits: [Visit],
) -> Bool {
  every announcement in announcements {
    if announcement.news is :platform_change(change) {
      any visit in visits {
        carries(visit, announcement.train) and suits(station, visit, change.to)
      }
    }
  }
}

// The changes of platform that are announced are just those that the desk remembers.
pub spec fn match_crowds(announcements: [Announcement], before: [Visit], after: [Visit]) -> Bool {
  before.size == after.size
    and (every announcement in announcements {
      if announcement.news is :platform_change(_) {
        any at, visit in after { tells_of(announcement, before[at], visit) }
      }
    })
    and every at, visit in after {
      if visit.crowd.platform != before[at].crowd.platform {
        any announcement in announcements { tells_of(announcement, before[at], visit) }
      }
    }
}

pub spec fn tells_of(announcement: Announcement, before: Visit, after: Visit) -> Bool {
  announcement.news is :platform_change(change)
    and after.crowd.platform != before.crowd.platform
    and after.crowd.changes.last() == change
    and after.trains.first()?.id == announcement.train
}
