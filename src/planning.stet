// Turns a strategy into a plan. Each piece of advice is made by four layers, from the top:
//
// - search.stet chooses the tactics for the services in view, by trying out many plans.
// - This module makes one plan. It dispatches the traffic, asks holding.stet for the holds that
//   would mend the result, and dispatches it again with those.
// - dispatch.stet decides which train moves next, and to which platform.
// - schedule.stet gives that movement the earliest time that's safe.
//
// `Desk.advise` runs the search, and then plans every service with the strategy that it found. The
// proved rules hold for any strategy, so the search and the holds only decide how good a plan is.

import ./dispatch { AtDeadlock, Traffic }
import ./holding
import ./schedule { Schedule }
import ./strategy { Strategy }

// A schedule, and the strategy that gave it, including any holds that had to be added.
pub data Planned { schedule: Schedule, strategy: Strategy }

pub fn plan(traffic: Traffic, take strategy: Strategy, at_deadlock: AtDeadlock) -> Planned {
  claim traffic.is_planned(result.schedule, at_deadlock)

  var schedule = traffic.dispatch(strategy, at_deadlock)

  // Mending one fault may show up a later one. The rounds are counted so that they're sure to end.
  for _ in traffic.visits {
    holds = holding.holds_for(traffic, schedule.assignments)
    if holds.all((id, hold) => strategy.only_holds(id, hold)) { break }
    for id, hold in holds { strategy.set_hold(id, hold) }
    schedule = traffic.dispatch(strategy, at_deadlock)
  }

  Planned { schedule, strategy }
}
