// Plays the traffic forward as a signaller would: whichever train can move soonest goes next, and
// each one that arrives takes the platform that's best for its own passengers, unless a tactic
// says otherwise.

import ./policy { Cost, Policy, holding_cost, lateness_cost }
import ./queue { Queue }
import ./rules
import ./schedule { Closure, Schedule }
import ./station { Station, Track }
import ./visit { Berth, TrainId, Visit }

// All that's worked out once for a moment, however many times it's then played forward.
pub type Traffic {
  pub readonly station: read Station,
  pub readonly policy: Policy,
  pub readonly visits: [Visit],
  // For each visit, the platforms that it can use.
  pub readonly berths: List<List<Berth>>,
  queues: List<Queue>,
  pub readonly start: Schedule,
}
  claim @berths.size == @visits.size
  claim every at, berths in @berths {
    every berth in berths { @visits[at].can_use(@station, berth) }
  }
  claim is_sound(@station, @visits, @start)
  claim queue.are_queues(@visits, @queues)
  claim every assignment in @start.assignments { assignment.entries == [] }

spec fn is_sound(station: Station, visits: [Visit], schedule: Schedule) -> Bool {
  schedule.assignments.size == visits.size
    and schedule.keeps_routes(station)
    and schedule.keeps_closures(station)
    and (if rules.stand_apart(visits) { schedule.keeps_platforms(station) })
    and every at, visit in visits {
      rules.serves(station, visit, schedule.assignments[at], schedule.now)
        and rules.takes_turns(station, schedule.assignments[at], schedule.now)
    }
}

// What a service does for the sake of others: it takes a certain platform, or stays outside until
// another service has come in.
pub data Tactic { platform: Track? = none, gives_way_to: TrainId? = none }

// By the id of each service that has one.
pub type Tactics = Map<TrainId, Tactic>

// An entry holds the position of its train's queue.
type Direction = entry(Size) | exit

// A movement that could be planned next. `berth` is a position in the visit's berths.
type Step { direction: Direction, visit: Size, berth: Size, starts: Int }

pub fn Traffic.new(
  station: Station,
  policy: Policy,
  visits: [Visit],
  closures: [Closure],
  now: Int,
) -> Traffic {
  claim identical(result.station, station) and identical(result.visits, visits)
  claim result.start.closures == closures and result.start.now == now

  Traffic {
    station,
    policy,
    visits,
    berths: visits.map(visit => visit.berths(station)),
    queues: queue.queues_of(visits),
    start: Schedule.new(station, policy, visits, closures, now),
  }
}

// Plans movements until no train can make another. Tactics are ignored when they'd stop them all.
pub fn Traffic.dispatch(self, tactics: Tactics) -> Schedule {
  claim is_sound(@station, @visits, result)
  claim rules.keep_their_order(@visits, result.assignments)
  claim result.closures == @start.closures and result.now == @start.now

  var schedule = copy @start, heads = List.filled(@queues.size, Size(0))
  loop {
    invariant is_sound(@station, @visits, schedule)
    invariant schedule.closures == @start.closures and schedule.now == @start.now
    invariant queue.have_got_to(@visits, @queues, heads, schedule.assignments)
    invariant rules.keep_their_order(@visits, schedule.assignments)

    next = @next_step(schedule, heads, tactics) else @next_step(schedule, heads, Map())
    step = next else break
    visit = @visits[step.visit]
    berth = @berths[step.visit][step.berth]
    spec before = schedule.assignments
    spec earlier_heads = heads
    is_planned = match step.direction {
      :entry(_) => schedule.enter(@station, step.visit, visit, berth)
      :exit => schedule.leave(@station, step.visit, visit, berth)
    }

    if not is_planned {
      panic("a step is only offered if the schedule has a time for it")
    }

    if step.direction is :entry(index) {
      spec head = @queues[index].trains[heads[index]]
      spec place = heads[index]
      spec after = schedule.assignments
      heads[index] += 1
      prove rules.waits_on(@visits, head.visit, head.position, @queues[index].line)
      prove rules.entry_of(@visits, before, head.visit, head.position) is none
      prove queue.lets_in(@visits, before, after, head.visit, head.position)
      proof queue.head_moves_up(@visits, @queues, earlier_heads, heads, before, after, index, head)
      proof queue.head_passes_nobody(@visits, @queues[index], place, before, after, head)
    } else {
      prove every i: Size, p: Size {
        rules.entry_of(@visits, schedule.assignments, i, p) == rules.entry_of(@visits, before, i, p)
      }
    }
  }

  schedule
}

// The step brings in the train that's at the head of a queue.
spec fn Traffic.is_head(self, schedule: Schedule, heads: [Size], index: Size, at: Size) -> Bool {
  index < @queues.size
    and index < heads.size
    and at < @visits.size
    and at < schedule.assignments.size
    and @queues[index].trains.get(heads[index]) is some(head)
    and head.visit == at
    and head.position <= rules.trains_in(@visits[at]) + schedule.assignments[at].entries.size
}

// Returns the movement that can start soonest. `heads` says how far each queue has got.
fn Traffic.next_step(self, schedule: Schedule, heads: [Size], tactics: Tactics) -> Step? {
  claim if result is some(step) and step.direction is :entry(index) {
    @is_head(schedule, heads, index, step.visit)
  }

  var best: Step? = none
  for platform in @station.platforms {
    holder = schedule.holder(platform.number) else continue
    best = sooner(best, @exit_step(schedule, holder))
  }

  for index, line in @queues {
    head = line.trains.get(heads[index]) else continue
    if best is some(step) and step.starts <= head.arrival { continue }
    if schedule.trains_in(head.visit, @visits[head.visit]) < head.position { continue }
    best = sooner(best, @entry_step(schedule, index, head.visit, tactics))
  }

  best
}

fn sooner(a: Step?, b: Step?) -> Step? {
  first = a else return b
  if b is some(second) and second.starts < first.starts { b } else { a }
}

fn Traffic.assigned_berth(self, schedule: Schedule, at: Size) -> Size? {
  platform = try schedule.assignments[at].platform
  @berths[at].find_where(berth => berth.platform == platform)
}

fn Traffic.exit_step(self, schedule: Schedule, at: Size) -> Step? {
  berth = try @assigned_berth(schedule, at)
  exit = try schedule.next_exit(@station, at, @visits[at], @berths[at][berth])
  Step { direction: :exit, visit: at, berth, starts: exit.starts }
}

// Returns none while the train is waiting for a platform to empty, or for another to come in.
fn Traffic.entry_step(self, schedule: Schedule, index: Size, at: Size, tactics: Tactics) -> Step? {
  berth = try (@assigned_berth(schedule, at) else @choose_berth(schedule, at, tactics))
  entry = try schedule.next_entry(@station, at, @visits[at], @berths[at][berth])
  Step { direction: :entry(index), visit: at, berth, starts: entry.starts }
}

fn Traffic.choose_berth(self, schedule: Schedule, at: Size, tactics: Tactics) -> Size? {
  tactic = tactics.get(@visits[at].id()) else return @best_berth(schedule, at)
  if tactic.gives_way_to is some(id) {
    if schedule.assignments.any(other => other.train == id and other.platform is none) {
      return none
    }
  }

  @berths[at].find_where(berth => berth.platform == tactic.platform) else @best_berth(schedule, at)
}

// If the service can't get through any platform, it may still let its riders off at the one where
// it's expected.
fn Traffic.best_berth(self, schedule: Schedule, at: Size) -> Size? {
  var best: (Size, Cost)? = none
  for index, berth in @berths[at] {
    cost = @estimate(schedule, @visits[at], berth) else continue
    if best is some((_, lowest)) and lowest <= cost { continue }
    best = (index, cost)
  }

  if best is some((index, _)) { return index }
  @berths[at].find_where(berth => berth.platform == @visits[at].crowd.platform)
}

// Returns what a berth would cost this service if no other train arrived, or none if it can't be
// seen to get in and out again.
fn Traffic.estimate(self, schedule: Schedule, visit: Visit, berth: Berth) -> Cost? {
  var free_at = try @vacated_at(schedule, berth.platform)
  var cost = @policy.change_cost(visit, berth), stops_at = free_at, announced_at = schedule.now
  for position, train in visit.awaited() {
    route = @station.routes[berth.ways_in[position]]
    starts = max(max(free_at, train.arrival), try schedule.clear_at(route))
    if position == 0 {
      announced_at = @policy.announces_at(visit, berth, starts, schedule.now)
    }

    cost += holding_cost(train, starts)
    stops_at = starts + route.seconds
    free_at = @station.cleared_at(berth.ways_in[position], starts)
  }

  ready_at = visit.ready_to_leave(berth, stops_at, announced_at)
  cost + lateness_cost(visit, max(ready_at, try schedule.clear_at(@station.routes[berth.way_out])))
}

fn Traffic.vacated_at(self, schedule: Schedule, platform: Track) -> Int? {
  holder = schedule.holder(platform) else return schedule.now
  exit = try @exit_step(schedule, holder)
  @station.cleared_at(@berths[holder][exit.berth].way_out, exit.starts)
}
