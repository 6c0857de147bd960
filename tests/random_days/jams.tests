// Works out, by trying everything, whether a day's couplings have to jam the station.

import ../../src/station { Track }
import ./record { Watcher }

// How many of a service's trains are in, and where. It leaves as soon as they all are.
type Berthed { count: Int, platform: Track? }

// Returns whether some plan would get every service out with no coupling called off.
pub fn could_all_get_through(watcher: Watcher) -> Bool {
  var dead_ends = Set<List<Berthed>>()
  start = watcher.services.map(_ => Berthed { count: 0, platform: none })
  has_way_through(watcher, start, edit dead_ends)
}

// Tries every order and every platform, with no regard to time.
fn has_way_through(
  watcher: Watcher,
  state: List<Berthed>,
  edit dead_ends: Set<List<Berthed>>,
) -> Bool {
  if every at, berthed in state { berthed.count == watcher.services[at].trains.size } {
    return true
  }

  if dead_ends.has(state) { return false }
  for at, berthed in state {
    service = watcher.services[at]
    if berthed.count == service.trains.size or not is_at_signal(watcher, state, at) { continue }
    for platform in watcher.station.platforms {
      is_welcome = match berthed.platform {
        some(own) => own == platform.number
        none => state.all(other => other.platform != platform.number)
      }

      if not is_welcome or not service.suits(watcher.station, platform) { continue }
      var next = copy state
      count = berthed.count + 1
      next[at] = Berthed {
        count,
        platform: if count < service.trains.size { platform.number } else { none },
      }

      if has_way_through(watcher, next, edit dead_ends) { return true }
    }
  }

  dead_ends.add(state)
  false
}

fn is_at_signal(watcher: Watcher, state: [Berthed], at: Int) -> Bool {
  position = state[at].count
  line = watcher.services[at].trains[position].from_line
  due_at = watcher.services[at].due_at(position)
  every index, other in watcher.services {
    every place in state[index].count..other.trains.size {
      other.trains[place].from_line != line or (other.due_at(place), index) >= (due_at, at)
    }
  }
}
