// Looks for tactics that cost passengers less, as a whole, than first come, first served. It
// tries a change for one service at a time, plays the traffic forward, and keeps what helps. So its
// answer is a good one, and not always the best. planning.stet says how the layers fit together.

import ./dispatch { Traffic }
import ./planning
import ./policy { Cost, Policy, holding_cost, lateness_cost }
import ./schedule { Assignment, Closure }
import ./station { Station }
import ./strategy { Strategy, Tactic }
import ./visit { Time, TrainId, Visit }

// One call stops improving once its trials have planned this many departures between them, which
// takes about a tenth of a second. It's a count and not a clock, so that a run can be repeated.
const effort_limit = 20_000

// A service only considers giving way to this many others, since in a long queue it's ahead of all.
const rival_limit = 4

// Every wait with no end is counted until this time, which is later than any that has one.
const end_of_endless_wait = 1 << 40

// What one search leaves for the next. Starting from its strategy keeps the advice steady.
pub data Progress {
  strategy: Strategy = Strategy {},
  // The service whose turn it was, if the search ran out of effort.
  resume_at: TrainId? = none,
}

// Lower is better, and each field matters more than any amount of the next.
type Score { departures_stuck: Int = 0, trains_outside: Int = 0, cost: Cost = 0 }

Score is Ordered

type Trial { strategy: Strategy, assignments: List<Assignment>, score: Score }

pub fn continue_search(
  station: Station,
  policy: Policy,
  visits: [Visit],
  closures: [Closure],
  now: Int,
  previous: Progress,
) -> Progress {
  horizon = policy.horizon(visits, now)
  near = visits.filter(visit => visit.arrives_by(horizon))
  traffic = Traffic.new(station, policy, near, closures, now)
  var best = try_out(traffic, strategy_in_view(previous.strategy, near))
  plain = try_out(traffic, Strategy {})
  if plain.score <= best.score { best = plain }

  // The services take turns, the soonest first, until a whole round has brought nothing.
  var turns = List<Size>()
  for at, visit in near {
    if visit.stand is none { turns.push(at) }
  }

  turns.sort_by(at => near[at].trains[0].arrival)
  var turn = turns.find_where(at => near[at].id() == previous.resume_at) else 0
  departure_count = near.sum(visit => visit.departures.size)
  var fruitless_turns = 0, effort = 0
  while fruitless_turns < turns.size {
    at = turns[turn]
    if effort >= effort_limit {
      return Progress { strategy: best.strategy, resume_at: near[at].id() }
    }

    before = best.score
    effort += departure_count * improve(traffic, at, edit best)
    fruitless_turns = if best.score < before { 0 } else { fruitless_turns + 1 }
    turn = (turn + 1) % turns.size
  }

  Progress { strategy: best.strategy }
}

// Giving way to a service that has gone out of view would cost nothing in a trial, but in the full
// plan it would mean waiting for that service.
fn strategy_in_view(strategy: Strategy, near: [Visit]) -> Strategy {
  outside = Set.of(near.filter_map(visit => if visit.stand is none { visit.id() } else { none }))
  var kept = copy strategy
  kept.tactics.retain((id, _) => outside.has(id))
  kept.holds.retain((id, _) => outside.has(id))
  for _, edit tactic in kept.tactics {
    if tactic.gives_way_to is some(rival) and not outside.has(rival) { tactic.gives_way_to = none }
  }

  kept
}

// Tries other tactics for one service, and returns how many trials that took.
fn improve(traffic: Traffic, at: Size, edit best: Trial) -> Int {
  id = traffic.visits[at].id()
  var trial_count = 0
  if best.strategy.affects(id) {
    var without = copy best.strategy
    without.release(id)
    trial = try_out(traffic, without)
    trial_count += 1
    if trial.score <= best.score { best = trial }
  }

  for tactic in tactics_to_try(traffic, at, best) {
    var strategy = copy best.strategy
    strategy.set_tactic(id, tactic)
    keep_if_better(traffic, strategy, edit best)
    trial_count += 1
  }

  if strategy_to_let_in(traffic, at, best) is some(strategy) {
    keep_if_better(traffic, strategy, edit best)
    trial_count += 1
  }

  trial_count
}

// Most tactics are no help, so they're dropped before any time is spent on mending their plan.
fn keep_if_better(traffic: Traffic, take strategy: Strategy, edit best: Trial) {
  if score_of(traffic, traffic.dispatch(strategy, :stop).assignments) >= best.score { return }
  trial = try_out(traffic, strategy)
  if trial.score < best.score { best = trial }
}

// If a service is left outside, those on other lines that can't leave may all give way to it at
// once. One that did so alone would only leave its platform to the next of them.
fn strategy_to_let_in(traffic: Traffic, at: Size, best: Trial) -> Strategy? {
  if best.assignments[at].platform is not none { return none }
  visit = traffic.visits[at]
  var strategy = copy best.strategy
  for index, other in traffic.visits {
    is_stuck = other.stand is none and best.assignments[index].next_out() is not none
    if is_stuck and other.trains[0].from_line != visit.trains[0].from_line {
      strategy.give_way(other.id(), to: visit.id())
    }
  }

  if strategy == best.strategy { none } else { strategy }
}

// A service may take another platform, or give way to one that it might be hindering.
fn tactics_to_try(traffic: Traffic, at: Size, best: Trial) -> List<Tactic> {
  assignment = best.assignments[at]
  var tactics = List<Tactic>()
  for berth in traffic.berths[at] {
    if berth.platform != assignment.platform { tactics.push(Tactic { platform: berth.platform }) }
  }

  entry = assignment.entries.first() else return tactics
  last_exit = assignment.exit_at(assignment.rear_portions.size)
  var rivals = List<(Time, TrainId, Size)>()
  for index, other in traffic.visits {
    if index == at or other.stand is not none { continue }
    is_in_time = last_exit.map(exit => other.arrives_by(exit.ends)) else true
    if is_in_time and is_hindered_after(other, best.assignments[index], entry.starts) {
      rivals.push((other.trains[0].arrival, other.id(), index))
    }
  }

  rivals.sort()
  for (_, id, index) in rivals.first_items(rival_limit) {
    tactics.push(Tactic { gives_way_to: id })
    tactics.push(Tactic { gives_way_to: id, platform: traffic.visits[at].crowd.platform })

    // One that can't leave may be least in the way at the platform that its rival has done with.
    if last_exit is none and best.assignments[index].platform is some(platform) {
      tactics.push_unique(Tactic { gives_way_to: id, platform })
    }
  }

  tactics
}

fn is_hindered_after(visit: Visit, assignment: Assignment, time: Int) -> Bool {
  entry = assignment.entries.first() else return true
  is_held = entry.starts > visit.trains[0].arrival
  entry.starts >= time and (is_held or assignment.platform != visit.crowd.platform)
}

// Tactics that end in a deadlock are judged by it, so that the search prefers ones that work.
fn try_out(traffic: Traffic, take strategy: Strategy) -> Trial {
  planned = planning.plan(traffic, strategy, :stop)
  assignments = planned.schedule.assignments
  Trial { score: score_of(traffic, assignments), strategy: planned.strategy, assignments }
}

fn score_of(traffic: Traffic, assignments: [Assignment]) -> Score {
  var score = Score {}
  for at, assignment in assignments {
    visit = traffic.visits[at]
    awaited = visit.awaited()
    score.trains_outside += awaited.size - assignment.entries.size
    for position, train in awaited {
      enters_at = assignment.entries.get(position)?.starts else end_of_endless_wait
      score.cost += holding_cost(visit, train, enters_at)
    }

    if traffic.find_berth(at, assignment.platform) is some(berth) {
      score.cost += traffic.policy.change_cost(visit, traffic.berths[at][berth])
    }

    for position in 0..visit.departures.size {
      exit = assignment.exit_at(position)
      if exit is none { score.departures_stuck += 1 }
      score.cost += lateness_cost(visit, position, exit?.starts else end_of_endless_wait)
    }
  }

  score
}
