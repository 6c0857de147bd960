// The ways in which a plan departs from first come, first served. The search chooses the tactics,
// planning adds the holds, and the dispatcher follows both.

import ./station { Track }
import ./visit { TrainId }

// What a service does for the sake of others: it waits for a certain platform, or stays outside
// until another service has come in. Tactics can end in a deadlock.
pub data Tactic { platform: Track? = none, gives_way_to: TrainId? = none }

// A service lets any movement before `until` go first, and then takes `platform` if it can get in
// there. Otherwise it chooses for itself, so holds can't end in a deadlock.
pub data Hold { platform: Track, until: Int }

// Each is by the id of the service.
pub type Tactics = Map<TrainId, Tactic>
pub type Holds = Map<TrainId, Hold>

// A tactic and a hold replace each other, but a service that's held can be made to give way too.
pub data Strategy { tactics: Tactics = Map(), holds: Holds = Map() }

pub fn Strategy.affects(self, id: TrainId) -> Bool { @tactics.has(id) or @holds.has(id) }

pub fn Strategy.release(edit self, id: TrainId) {
  _ = @tactics.swap_remove(id)
  _ = @holds.swap_remove(id)
}

pub fn Strategy.set_tactic(edit self, id: TrainId, tactic: Tactic) {
  _ = @holds.swap_remove(id)
  @tactics[id] = tactic
}

pub fn Strategy.set_hold(edit self, id: TrainId, hold: Hold) {
  _ = @tactics.swap_remove(id)
  @holds[id] = hold
}

pub fn Strategy.give_way(edit self, id: TrainId, to: TrainId) {
  @tactics.get_or_insert(id, Tactic {}).gives_way_to = to
}

// Whether the service has this hold, and gives way to no other.
pub fn Strategy.only_holds(self, id: TrainId, hold: Hold) -> Bool {
  @holds.get(id) == hold and @tactics.get(id)?.gives_way_to is none
}
