// How a wait outside the station is weighed against moving a crowd.

import ./visit { Berth, Train, Visit }

pub data Policy {
  // What any change of platform costs each waiting passenger, on top of the walk. A second change
  // costs twice this, and so on.
  change_seconds: u16 = 60,
  // What crossing the bridge costs each of them, on top of that.
  bridge_seconds: u16 = 180,
  // Services that arrive within this time are weighed against each other. Later ones are planned
  // first come, first served.
  lookahead_seconds: u16 = 1800,
}

// Seconds lost, added up over everyone who loses them.
pub type Cost = i128

// Every count of people has one added for the crew, so that an empty train isn't held for nothing.
pub fn holding_cost(train: Train, enters_at: Int) -> Cost {
  i128(Int(train.riders) + 1) * (enters_at - train.arrival)
}

pub fn lateness_cost(visit: Visit, leaves_at: Int) -> Cost {
  people = visit.service.trains.sum(train => Int(train.riders) + train.boarders)
  i128(people + 1) * (leaves_at - visit.service.departure)
}

pub fn Policy.change_cost(self, visit: Visit, berth: Berth) -> Cost {
  if berth.platform == visit.crowd.platform { return 0 }
  upset = Int(@change_seconds) * (visit.crowd.changes.size + 1)
  bridge = if berth.crosses_bridge { Int(@bridge_seconds) } else { 0 }
  i128(visit.boarders() + 1) * (upset + bridge + berth.walk_seconds)
}
