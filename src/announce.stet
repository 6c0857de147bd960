// Decides when passengers are told of a change to the plan.

import ./crowd { Change }
import ./policy { Policy }
import ./schedule { Assignment }
import ./station { Station }
import ./visit { Proposal, TrainId, Visit }
import ./wording

pub type News = platform_change(Change)

// Something for staff to say now. Each is given once.
pub data Announcement {
  // The service's first train.
  train: TrainId,
  news: News,
  japanese: Text,
  english: Text,
}

// Notes each service's latest plan, and returns the announcements that are due.
pub fn announce(
  edit visits: [Visit],
  assignments: [Assignment],
  station: Station,
  policy: Policy,
  now: Int,
) -> List<Announcement> {
  var announcements = List<Announcement>()
  for at, assignment in assignments {
    if settle_platform(edit visits[at], assignment, station, policy, now) is some(change) {
      announcements.push(wording.announcement(station, visits[at], :platform_change(change)))
    }
  }

  announcements
}

// Moves the crowd if its platform has changed and the change has settled.
fn settle_platform(
  edit visit: Visit,
  assignment: Assignment,
  station: Station,
  policy: Policy,
  now: Int,
) -> Change? {
  platform = assignment.platform else visit.crowd.platform
  if platform != visit.proposal.platform { visit.proposal = Proposal { platform, since: now } }
  if platform == visit.crowd.platform { return none }

  // Once a train is signalled in, its platform is as settled as it can be.
  if not assignment.is_standing {
    entry = try assignment.entries.first()
    walk = station.walk(visit.crowd.platform, platform)
    if now < policy.settles_at(visit.proposal.since, entry.starts, walk.step_free_seconds) {
      return none
    }
  }

  visit.crowd.send(station, platform, now)
  visit.crowd.changes.last()
}
