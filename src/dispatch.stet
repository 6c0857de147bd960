// Plays the traffic forward as a signaller would: whichever train can move soonest goes next, and
// each one that arrives takes the platform that's best for its own passengers, unless the strategy
// says otherwise. planning.stet says how this fits with the search.

import ./policy { Cost, Policy, holding_cost, lateness_cost }
import ./queue { Queue }
import ./rules
import ./schedule { Assignment, Closure, Schedule }
import ./station { Station, Track }
import ./strategy { Hold, Strategy, Tactic }
import ./visit { Berth, LeavingRank, Visit }

// All that's worked out once for a moment, however many times it's then played forward.
pub type Traffic {
  pub readonly station: read Station,
  pub readonly policy: Policy,
  pub readonly visits: [Visit],
  // For each visit, the platforms that it can use.
  pub readonly berths: List<List<Berth>>,
  queues: List<Queue>,
  horizon: Int,
  pub readonly start: Schedule,
}
  claim @berths.size == @visits.size
  claim every at, berths in @berths {
    every berth in berths { @visits[at].can_use(@station, berth) }
  }
  claim every at, berths in @berths { @visits[at].has_every_berth(@station, berths) }
  claim is_sound(@station, @visits, @start)
  claim queue.are_queues(@visits, @queues)
  claim every assignment in @start.assignments { assignment.entries == [] }

spec fn is_sound(station: Station, visits: [Visit], schedule: Schedule) -> Bool {
  schedule.assignments.size == visits.size
    and schedule.keeps_routes(station)
    and schedule.keeps_closures(station)
    and (if rules.stand_apart(visits) {
      schedule.keeps_platforms(station) and schedule.withholds_nothing()
    })
    and every at, visit in visits {
      rules.serves(station, visit, schedule.assignments[at], schedule.now)
        and rules.takes_turns(station, schedule.assignments[at], schedule.now)
    }
}

// What it takes for the dispatcher to find every movement that could be made.
spec fn Traffic.sees_all(self, schedule: Schedule) -> Bool {
  rules.is_well_laid_out(@station)
    and rules.stand_apart(@visits)
    and is_sound(@station, @visits, schedule)
}

spec fn Traffic.could_leave(self, schedule: Schedule, at: Int) -> Bool {
  @visits.get(at) is some(visit)
    and schedule.assignments.get(at) is some(assignment)
    and rules.could_leave(@station, visit, assignment, schedule.closures)
}

spec fn Traffic.could_enter(self, schedule: Schedule, at: Int) -> Bool {
  @visits.get(at) is some(visit)
    and schedule.assignments.get(at) is some(assignment)
    and rules.could_enter(@station, visit, assignment, schedule.assignments, schedule.closures)
}

spec fn Traffic.none_could_leave(self, schedule: Schedule) -> Bool {
  every at in 0..@visits.size { not @could_leave(schedule, at) }
}

// The train at the head of a queue is waiting for a partner, or for a platform.
spec fn Traffic.is_halted(self, schedule: Schedule, queue: Queue, place: Int) -> Bool {
  head = queue.trains.get(place) else return true
  visit = @visits.get(head.visit) else return true
  assignment = schedule.assignments.get(head.visit) else return true
  rules.next_in(visit, assignment) < head.position or not @could_enter(schedule, head.visit)
}

// What to do when the tactics leave no service in view able to move. The search stops, to see that
// they've failed. Advice drops them for one movement, and goes on.
pub type AtDeadlock = stop | drop_tactics

// Which step to look for. Any step of a service in view shows that there's no deadlock.
type Wanted = soonest | any_in_view

// An entry holds the position of its train's queue.
type Direction = entry(Size) | exit

// A movement that could be planned next. `berth` is a position in the visit's berths. A train
// that's held counts as starting no sooner than the hold ends.
type Step { direction: Direction, visit: Size, berth: Size, starts: Int }

pub fn Traffic.new(
  station: Station,
  policy: Policy,
  visits: [Visit],
  closures: [Closure],
  now: Int,
) -> Traffic {
  claim identical(result.station, station) and identical(result.visits, visits)
  claim result.start.closures == closures and result.start.now == now

  Traffic {
    station,
    policy,
    visits,
    berths: visits.map(visit => visit.berths(station)),
    queues: queue.queues_of(visits),
    horizon: policy.horizon(visits, now),
    start: Schedule.new(station, policy, visits, closures, now),
  }
}

pub spec fn Traffic.is_planned(self, schedule: Schedule, at_deadlock: AtDeadlock) -> Bool {
  is_sound(@station, @visits, schedule)
    and rules.keep_their_order(@visits, schedule.assignments)
    and schedule.closures == @start.closures
    and schedule.now == @start.now
    and if at_deadlock is :drop_tactics and @sees_all(schedule) {
      rules.hold_none_back(@station, @visits, schedule.assignments, schedule.closures)
    }
}

// Plans movements until no train can make another.
pub fn Traffic.dispatch(self, strategy: Strategy, at_deadlock: AtDeadlock) -> Schedule {
  claim @is_planned(result, at_deadlock)

  may_drop_tactics = at_deadlock is :drop_tactics and not strategy.tactics.is_empty()
  without_tactics = Strategy { holds: strategy.holds }
  var schedule = copy @start, heads = List.filled(@queues.size, Size(0))
  loop {
    invariant is_sound(@station, @visits, schedule)
    invariant queue.have_got_to(@visits, @queues, heads, schedule.assignments)
    invariant rules.keep_their_order(@visits, schedule.assignments)

    // If a deadlock were only broken once no train at all could move, the services in it would wait
    // for every distant one.
    var next: Step? = none
    if not may_drop_tactics or @next_step(schedule, heads, strategy, :any_in_view) is not none {
      next = @next_step(schedule, heads, strategy, :soonest)
    }

    if next is none and may_drop_tactics {
      next = @next_step(schedule, heads, without_tactics, :soonest)
    }

    step = next else break
    visit = @visits[step.visit]
    berth = @berths[step.visit][step.berth]
    spec before = schedule.assignments
    spec earlier_heads = heads
    is_planned = match step.direction {
      :entry(_) => schedule.enter(@station, step.visit, visit, berth)
      :exit => schedule.leave(@station, step.visit, visit, berth)
    }

    if not is_planned {
      panic("a step is only offered if the schedule has a time for it")
    }

    if step.direction is :entry(index) {
      spec head = @queues[index].trains[heads[index]]
      spec place = heads[index]
      spec after = schedule.assignments
      heads[index] += 1
      prove rules.waits_on(@visits, head.visit, head.position, @queues[index].line)
      prove rules.entry_of(@visits, before, head.visit, head.position) is none
      proof queue.head_moves_up(@visits, @queues, earlier_heads, heads, before, after, index, head)
      proof queue.head_passes_nobody(@visits, @queues[index], place, before, after, head)
    }
  }

  // No head of a queue can come in, so any other train that could is behind one.
  prove every at, visit in @visits {
    if at_deadlock is :drop_tactics and @sees_all(schedule) and @could_enter(schedule, at) {
      rules.is_behind_another(
        @visits,
        schedule.assignments,
        at,
        rules.next_in(visit, schedule.assignments[at]),
      )
    }
  } by {
    queue.is_head_or_behind(
      @visits,
      @queues,
      heads,
      schedule.assignments,
      at,
      rules.next_in(visit, schedule.assignments[at]),
    )
  }

  schedule
}

pub fn Traffic.is_in_view(self, at: Size) -> Bool { @visits[at].arrives_by(@horizon) }

// The step brings in the train that's at the head of a queue.
spec fn Traffic.is_head(self, schedule: Schedule, heads: [Size], index: Size, at: Size) -> Bool {
  index < @queues.size
    and index < heads.size
    and at < @visits.size
    and at < schedule.assignments.size
    and @queues[index].trains.get(heads[index]) is some(head)
    and head.visit == at
    and head.position <= rules.trains_in(@visits[at]) + schedule.assignments[at].entries.size
}

// Returns a movement that could be planned next. `heads` says how far each queue has got.
fn Traffic.next_step(
  self,
  schedule: Schedule,
  heads: [Size],
  strategy: Strategy,
  wanted: Wanted,
) -> Step? {
  spec misses_nothing = wanted is :soonest and strategy.tactics.is_empty() and @sees_all(schedule)

  claim if result is some(step) and step.direction is :entry(index) {
    @is_head(schedule, heads, index, step.visit)
  }

  claim if result is none and misses_nothing {
    @none_could_leave(schedule) and every index, line in @queues {
      index < heads.size and @is_halted(schedule, line, heads[index])
    }
  }

  var best: Step? = none
  for done, platform in @station.platforms {
    invariant if best is some(step) { step.direction is :exit }
    invariant if best is none and misses_nothing {
      every at, assignment in schedule.assignments {
        every earlier in @station.platforms[..done] {
          if assignment.platform == earlier.number { not @could_leave(schedule, at) }
        }
      }
    }

    holder = schedule.holder(platform.number) else continue
    if wanted is :any_in_view and not @is_in_view(holder) { continue }
    exit = @exit_step(schedule, holder) else continue
    if best is some(other) and not @leaves_before(schedule, exit, other) { continue }
    best = exit
    if wanted is :any_in_view { return best }
  }

  for index, line in @queues {
    invariant if best is some(step) and step.direction is :entry(chosen) {
      @is_head(schedule, heads, chosen, step.visit)
    }

    invariant if best is none and misses_nothing {
      @none_could_leave(schedule) and every done in 0..index {
        done < heads.size and @is_halted(schedule, @queues[done], heads[done])
      }
    }

    head = line.trains.get(heads[index]) else continue
    if best is some(step) and step.starts <= head.arrival { continue }
    if best is some(step) and not schedule.is_free_before(line.line, step.starts) { continue }
    if wanted is :any_in_view and not @is_in_view(head.visit) { continue }
    if schedule.trains_in(head.visit, @visits[head.visit]) < head.position { continue }
    best = sooner(best, @entry_step(schedule, index, head.visit, strategy))
    if wanted is :any_in_view and best is not none { return best }
  }

  best
}

fn Traffic.leaves_before(self, schedule: Schedule, exit: Step, other: Step) -> Bool {
  if exit.starts != other.starts { return exit.starts < other.starts }
  @leaving_rank(schedule, exit) < @leaving_rank(schedule, other)
}

fn Traffic.leaving_rank(self, schedule: Schedule, exit: Step) -> LeavingRank {
  position = schedule.assignments[exit.visit].next_out() else panic("it was offered an exit")
  @visits[exit.visit].leaving_rank(position, @berths[exit.visit][exit.berth].platform)
}

fn sooner(a: Step?, b: Step?) -> Step? {
  first = a else return b
  if b is some(second) and second.starts < first.starts { b } else { a }
}

// Returns the position of a platform in a visit's berths, if the visit can use it.
pub fn Traffic.find_berth(self, at: Size, platform: Track?) -> Size? {
  number = try platform
  @berths[at].find_where(berth => berth.platform == number)
}

// Takes an assignment that has an entry.
pub fn Traffic.planned_berth(self, at: Size, assignment: Assignment) -> read Berth {
  @berths[at][
    @find_berth(at, assignment.platform) else panic("a train only enters one of its berths")
  ]
}

fn Traffic.assigned_berth(self, schedule: Schedule, at: Size) -> Size? {
  claim if result is some(berth) {
    berth < @berths[at].size and schedule.assignments[at].platform == @berths[at][berth].platform
  }

  claim if @sees_all(schedule)
      and schedule.assignments[at].platform is some(platform)
      and rules.suits(@station, @visits[at], platform) {
    result is not none
  }

  @find_berth(at, schedule.assignments[at].platform)
}

fn Traffic.exit_step(self, schedule: Schedule, at: Size) -> Step? {
  claim if @sees_all(schedule) { (result is not none) == @could_leave(schedule, at) }
  claim if result is some(step) { step.direction is :exit }

  berth = try @assigned_berth(schedule, at)

  // The berth's routes are the only ways out, so the service could leave just if the next is open.
  proof if @sees_all(schedule) {
    rules.berth_has_the_ways(@station, schedule.closures, @visits[at], @berths[at][berth])
  }

  exit = try schedule.next_exit(@station, at, @visits[at], @berths[at][berth])
  Step { direction: :exit, visit: at, berth, starts: exit.starts }
}

// Returns none while the train is waiting for a platform to empty, or for another to come in.
fn Traffic.entry_step(
  self,
  schedule: Schedule,
  index: Size,
  at: Size,
  strategy: Strategy,
) -> Step? {
  claim if result is some(step) { step.direction == :entry(index) and step.visit == at }
  claim if strategy.tactics.is_empty()
      and @sees_all(schedule)
      and @none_could_leave(schedule)
      and @could_enter(schedule, at) {
    result is not none
  }

  id = @visits[at].id()
  hold = strategy.holds.get(id)
  berth = try (@assigned_berth(schedule, at)
    else @choose_berth(schedule, at, strategy.tactics.get(id), hold))
  proof if @sees_all(schedule) {
    rules.berth_has_the_ways(@station, schedule.closures, @visits[at], @berths[at][berth])
  }

  entry = try schedule.next_entry(@station, at, @visits[at], @berths[at][berth])
  held_until = hold?.until else entry.starts
  Step { direction: :entry(index), visit: at, berth, starts: max(entry.starts, held_until) }
}

fn Traffic.choose_berth(self, schedule: Schedule, at: Size, tactic: Tactic?, hold: Hold?) -> Size? {
  claim if result is some(berth) { berth < @berths[at].size }

  if tactic?.gives_way_to is some(id) {
    if schedule.assignments.any(other => other.train == id and other.platform is none) {
      return none
    }
  }

  if @find_berth(at, tactic?.platform) is some(chosen) { return chosen }
  if @find_berth(at, hold?.platform) is some(held) and @can_get_in(schedule, @berths[at][held]) {
    return held
  }

  @best_berth(schedule, at)
}

fn Traffic.can_get_in(self, schedule: Schedule, berth: Berth) -> Bool {
  schedule.clear_at(@station.routes[berth.ways_in[0]]) is not none
    and @vacated_at(schedule, berth.platform) is not none
}

// If the service can't get through any platform, it may still let its riders off.
fn Traffic.best_berth(self, schedule: Schedule, at: Size) -> Size? {
  spec is_settled = @sees_all(schedule) and @none_could_leave(schedule)

  claim if is_settled and any berth in @berths[at] { @is_free(schedule, @visits[at], berth) } {
    result is some(index)
      and index < @berths[at].size
      and @is_free(schedule, @visits[at], @berths[at][index])
  }

  var best: (Size, Cost)? = none
  for index, berth in @berths[at] {
    invariant if is_settled {
      match best {
        some((chosen, _)) => chosen < index and @is_free(schedule, @visits[at], @berths[at][chosen])
        none => every earlier in @berths[at][..index] {
          not @is_free(schedule, @visits[at], earlier)
        }
      }
    }

    // Holding and lateness only add to what the change costs.
    if best is some((_, lowest)) and lowest <= @policy.change_cost(@visits[at], berth) { continue }
    cost = @estimate(schedule, @visits[at], berth) else continue
    if best is some((_, lowest)) and lowest <= cost { continue }
    best = (index, cost)
  }

  if best is some((index, _)) { return index }
  @berth_to_alight(schedule, at)
}

// Returns the platform where the service is expected, or the nearest if it can't come in there.
// That one is waited for even if it's taken, or trains that can't leave would fill the station. But
// a train that divides first goes where the most of its portions could leave.
fn Traffic.berth_to_alight(self, schedule: Schedule, at: Size) -> Size? {
  @berths[at].find_min_by(berth => {
    is_shut = schedule.clear_at(@station.routes[berth.ways_in[0]]) is none
    stuck_count = if @visits[at].divides() { @stuck_count(schedule, berth) } else { 0 }
    (is_shut, stuck_count, @policy.change_cost(@visits[at], berth))
  })
}

// Counts the first portion whose way out is closed for good, and those behind it.
fn Traffic.stuck_count(self, schedule: Schedule, berth: Berth) -> Int {
  count = berth.rear_ways_out.size + 1
  for position in 0..count {
    route = @station.routes[berth.way_out_at(position)]
    if schedule.clear_at(route) is none { return count - position }
  }

  0
}

spec fn Traffic.is_free(self, schedule: Schedule, visit: Visit, berth: Berth) -> Bool {
  not rules.is_taken(schedule.assignments, berth.platform)
    and rules.are_ways_open(@station, visit, schedule.closures, berth.platform)
}

// Returns what a berth would cost this service if no other train arrived, or none if it can't be
// seen to get in and out again.
fn Traffic.estimate(self, schedule: Schedule, visit: Visit, berth: Berth) -> Cost? {
  spec is_settled =
    @sees_all(schedule) and @none_could_leave(schedule) and visit.can_use(@station, berth)

  claim if is_settled { (result is not none) == @is_free(schedule, visit, berth) }

  // The berth's routes are the only ways in and out, so trying them says whether it's free.
  proof if is_settled {
    rules.berth_has_the_ways(@station, schedule.closures, visit, berth)
  }

  var free_at = try @vacated_at(schedule, berth.platform)
  var cost = @policy.change_cost(visit, berth), enters_at = free_at, stops_at = free_at
  for position, train in visit.awaited() {
    route = @station.routes[berth.ways_in[position]]
    starts = max(max(free_at, train.arrival), try schedule.clear_at(route))
    if position == 0 { enters_at = starts }
    cost += holding_cost(visit, train, starts)
    stops_at = starts + route.seconds
    free_at = @station.cleared_at(berth.ways_in[position], starts)
  }

  var ready_at = schedule.ready_at(visit, berth, enters_at, stops_at)
  for position, departure in visit.departures {
    invariant if is_settled {
      every done in 0..position {
        rules.is_open(@station.routes[rules.way_out_of(berth, done)], schedule.closures)
      }
    }

    way = berth.way_out_at(position)
    starts = try schedule.earliest_exit(departure, @station.routes[way], ready_at)
    cost += lateness_cost(visit, position, starts)
    ready_at = @station.cleared_at(way, starts)
  }

  cost
}

// Returns when a platform will be empty if no other train moves first, or none if what's there
// can't leave yet.
fn Traffic.vacated_at(self, schedule: Schedule, platform: Track) -> Int? {
  claim if @sees_all(schedule) and @none_could_leave(schedule) {
    (result is none) == rules.is_taken(schedule.assignments, platform)
  }

  holder = schedule.holder(platform) else return schedule.now
  exit = try @exit_step(schedule, holder)
  berth = @berths[holder][exit.berth]
  departures = @visits[holder].departures
  next = schedule.assignments[holder].next_out() else panic("it was just offered an exit")
  var time = @station.cleared_at(berth.way_out_at(next), exit.starts)
  for position in next + 1..departures.size {
    way = berth.way_out_at(position)
    starts = try schedule.earliest_exit(departures[position], @station.routes[way], time)
    time = @station.cleared_at(way, starts)
  }

  time
}
