// How a wait outside the station is weighed against moving a crowd, and how long a change takes
// to settle.

import ./visit { Berth, Time, Train, Visit }

// A service that's this far off is hours away, and no train is held for it.
pub const distant_seconds = 7200

pub data Policy {
  // What any change of platform costs each waiting passenger, on top of the walk. A second change
  // costs twice this, and so on.
  change_seconds: u16 = 60,
  // What crossing the bridge costs each of them, on top of that.
  bridge_seconds: u16 = 180,
  // Services that arrive within this time, and in less than two hours, are weighed against each
  // other. Later ones are planned first come, first served.
  lookahead_seconds: u16 = 1800,
  // A change isn't announced until the plan has kept to it for this long.
  settle_seconds: u16 = 90,
  // Nor is it announced before passengers need to set off, to be there this long before the train.
  notice_seconds: u16 = 300,
}

// Seconds lost, added up over everyone who loses them.
pub type Cost = i128

// Every count of people has one added for the crew, so that an empty train isn't held for nothing.
pub fn holding_cost(visit: Visit, train: Train, enters_at: Int) -> Cost {
  riders = if visit.divides() {
    visit.trains.sum(each => Int(each.riders))
  } else {
    Int(train.riders)
  }

  i128(riders + 1) * (enters_at - train.arrival)
}

pub fn lateness_cost(visit: Visit, position: Size, leaves_at: Int) -> Cost {
  i128(visit.people_leaving(position) + 1) * (leaves_at - visit.departures[position].timetabled)
}

pub fn Policy.change_cost(self, visit: Visit, berth: Berth) -> Cost {
  if berth.platform == visit.crowd.platform { return 0 }
  var upset = Int(@change_seconds) * (visit.crowd.changes.size + 1)

  // Favoring the change that's already proposed lets it settle, where a near tie would flicker.
  if berth.platform == visit.proposal.platform { upset /= 2 }
  bridge = if berth.crosses_bridge { Int(@bridge_seconds) } else { 0 }
  i128(visit.boarders() + 1) * (upset + bridge + berth.walk_seconds)
}

// The services that arrive by this time are in view, and are weighed against each other. The view
// is stretched to the last partner of each service in it, since a train that comes before that
// partner may need the platform where the rest are waiting.
pub fn Policy.horizon(self, visits: [Visit], now: Int) -> Int {
  horizon = now + min(@lookahead_seconds, distant_seconds - 1)
  var stretched = horizon
  for visit in visits {
    if not visit.arrives_by(horizon) { continue }
    for train in visit.awaited() { stretched = max(stretched, train.arrival) }
  }

  stretched
}

// Whether it's time to tell passengers of a delay or a cancellation.
pub fn Policy.is_near(self, departure: Time, now: Int) -> Bool {
  departure <= now + @lookahead_seconds
}

// Returns when a change that has been in the plan from `since` may be announced.
pub fn Policy.settles_at(self, since: Int, enters_at: Int, walk_seconds: u16) -> Int {
  max(since + @settle_seconds, @sets_off_at(enters_at, walk_seconds))
}

// Returns when passengers need to set off for another platform.
pub fn Policy.sets_off_at(self, enters_at: Int, walk_seconds: u16) -> Int {
  enters_at - @notice_seconds - walk_seconds
}

// Returns when the passengers would hear of a berth, if the plan kept to it from now on and the
// service's next train were signalled in at `enters_at`.
pub fn Policy.announces_at(self, visit: Visit, berth: Berth, enters_at: Int, now: Int) -> Int {
  if visit.stand is not none { return now }
  since = if berth.platform == visit.proposal.platform { visit.proposal.since } else { now }
  max(now, min(enters_at, @settles_at(since, enters_at, berth.walk_seconds)))
}
