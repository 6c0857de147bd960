// Looks for tactics that cost passengers less, as a whole, than first come, first served. It
// changes one service's tactic at a time, plays the traffic forward, and keeps what helps. So its
// answer is a good one, and not always the best.

import ./dispatch { Tactic, Tactics, Traffic }
import ./policy { Cost, Policy, holding_cost, lateness_cost }
import ./schedule { Assignment, Closure }
import ./station { Station }
import ./visit { Visit }

// This bounds the time of one call. The next call carries on from where it stopped.
const max_passes = 3

// Lower is better, and each field matters more than any amount of the next.
type Score { services_stuck: Int = 0, trains_outside: Int = 0, cost: Cost = 0 }

Score is Ordered

type Trial { tactics: Tactics, assignments: List<Assignment>, score: Score }

// Starting from the `previous` tactics keeps the advice steady from one call to the next.
pub fn best_tactics(
  station: Station,
  policy: Policy,
  visits: [Visit],
  closures: [Closure],
  now: Int,
  previous: Tactics,
) -> Tactics {
  near = visits_in_view(visits, now + policy.lookahead_seconds)
  traffic = Traffic.new(station, policy, near, closures, now)
  var kept = copy previous
  kept.retain((id, _) => near.any(visit => visit.id() == id and visit.stand is none))

  var best = try_out(traffic, kept)
  plain = try_out(traffic, Map())
  if plain.score <= best.score { best = plain }

  for _ in 0..max_passes {
    before = best.score
    for at, visit in near {
      if visit.stand is none { improve(traffic, at, edit best) }
    }

    if best.score == before { break }
  }

  best.tactics
}

// The view is stretched to the last partner of each service in it, since a train that comes before
// that partner may need the platform where the rest are waiting.
fn visits_in_view(visits: [Visit], horizon: Int) -> List<Visit> {
  var stretched = horizon
  for visit in visits {
    if not visit.arrives_by(horizon) { continue }
    for train in visit.awaited() { stretched = max(stretched, train.arrival) }
  }

  visits.filter(visit => visit.arrives_by(stretched))
}

fn improve(traffic: Traffic, at: Size, edit best: Trial) {
  id = traffic.visits[at].id()
  if best.tactics.has(id) {
    var without = copy best.tactics
    _ = without.swap_remove(id)
    trial = try_out(traffic, without)
    if trial.score <= best.score { best = trial }
  }

  for tactic in tactics_to_try(traffic, at, best) {
    var tactics = copy best.tactics
    tactics[id] = tactic
    trial = try_out(traffic, tactics)
    if trial.score < best.score { best = trial }
  }
}

// A service may take another platform, or give way to one that it might be hindering.
fn tactics_to_try(traffic: Traffic, at: Size, best: Trial) -> List<Tactic> {
  visit = traffic.visits[at]
  assignment = best.assignments[at]
  var tactics = List<Tactic>()
  for berth in traffic.berths[at] {
    if berth.platform != assignment.platform { tactics.push(Tactic { platform: berth.platform }) }
  }

  entry = assignment.entries.first() else return tactics
  for index, other in traffic.visits {
    if index == at or other.stand is not none { continue }
    is_in_time = assignment.exit.map(exit => other.arrives_by(exit.ends)) else true
    if is_in_time and is_hindered_after(other, best.assignments[index], entry.starts) {
      tactics.push(Tactic { gives_way_to: other.id() })
      tactics.push(Tactic { gives_way_to: other.id(), platform: visit.crowd.platform })
    }
  }

  tactics
}

fn is_hindered_after(visit: Visit, assignment: Assignment, time: Int) -> Bool {
  entry = assignment.entries.first() else return true
  is_held = entry.starts > visit.service.trains[0].arrival
  entry.starts >= time and (is_held or assignment.platform != visit.crowd.platform)
}

fn try_out(traffic: Traffic, take tactics: Tactics) -> Trial {
  assignments = traffic.dispatch(tactics).assignments
  var score = Score {}
  for at, assignment in assignments {
    visit = traffic.visits[at]
    awaited = visit.awaited()
    score.trains_outside += awaited.size - assignment.entries.size
    for position, entry in assignment.entries {
      score.cost += holding_cost(awaited[position], entry.starts)
    }

    if traffic.berths[at].first_where(berth => berth.platform == assignment.platform)
        is some(berth) {
      score.cost += traffic.policy.change_cost(visit, berth)
    }

    match assignment.exit {
      some(exit) => score.cost += lateness_cost(visit, exit.starts)
      none => score.services_stuck += 1
    }
  }

  Trial { tactics, assignments, score }
}
