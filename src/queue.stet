// The order in which the trains that are still outside stand on each line.

part proofs/queue

import ./rules
import ./schedule { Assignment }
import ./station { Track }
import ./visit { Train, Visit }

// A train, by its visit and its place in that service.
pub data Waiting { visit: Size, position: Size, arrival: Int, rank: Int }

// The trains on a line, nearest first. They can't pass each other.
pub data Queue { line: Track, trains: List<Waiting> }

pub spec fn are_queues(visits: [Visit], queues: [Queue]) -> Bool {
  (every queue in queues { is_queue(visits, queue) })
    and (every i, a in queues {
      every j, b in queues { i == j or a.line != b.line }
    })
    and every at: Size, position: Size, line: Track {
      if rules.waits_on(visits, at, position, line) {
        any queue in queues { queue.line == line }
      }
    }
}

pub spec fn is_queue(visits: [Visit], queue: Queue) -> Bool {
  holds_line(visits, queue.line, queue.trains) and every i, a in queue.trains {
    every j, b in queue.trains {
      if i < j {
        rules.is_ahead(visits, a.visit, a.position, b.visit, b.position)
      }
    }
  }
}

// They're the trains that wait on a line, each of them once.
spec fn holds_line(visits: [Visit], line: Track, trains: [Waiting]) -> Bool {
  (every train in trains { is_on(visits, line, train) })
    and are_distinct(trains)
    and every at: Size, position: Size {
      if rules.waits_on(visits, at, position, line) { lists(trains, at, position) }
    }
}

spec fn is_on(visits: [Visit], line: Track, train: Waiting) -> Bool {
  rules.waits_on(visits, train.visit, train.position, line)
    and train.arrival == rules.due_at(visits, train.visit, train.position)
    and train.rank == rules.rank_of(visits, train.visit, train.position)
}

spec fn are_distinct(trains: [Waiting]) -> Bool {
  every i, a in trains {
    every j, b in trains { i == j or a.visit != b.visit or a.position != b.position }
  }
}

pub spec fn lists(trains: [Waiting], at: Int, position: Int) -> Bool {
  any train in trains { train.visit == at and train.position == position }
}

// The trains that have an entry are just those before the head of each queue.
pub spec fn have_got_to(
  visits: [Visit],
  queues: [Queue],
  heads: [Size],
  assignments: [Assignment],
) -> Bool {
  heads.size == queues.size
    and every index, queue in queues { has_got_to(visits, queue, heads[index], assignments) }
}

pub spec fn has_got_to(
  visits: [Visit],
  queue: Queue,
  head: Int,
  assignments: [Assignment],
) -> Bool {
  every place, train in queue.trains {
    (place < head) == (rules.entry_of(visits, assignments, train.visit, train.position) is not none)
  }
}

pub fn queues_of(visits: [Visit]) -> List<Queue> {
  claim are_queues(visits, result)

  var lines = Map<Track, List<Waiting>>()
  for at, visit in visits {
    invariant are_listed_before(visits, lines, at, 0)

    trains = visit.inbound()
    for position in visit.entered_count()..trains.size {
      invariant are_listed_before(visits, lines, at, position)

      line = trains[position].from_line
      arrival = latest_arrival(trains[visit.entered_count()..=position], line)
      lines.get_or_insert(line, [])
        .push(Waiting { visit: at, position, arrival, rank: visit.rank(position) })
    }
  }

  by_line(visits, lines.map((line, trains) => in_order(visits, line, trains)))
}

// A tie between two lines goes to the earlier queue. So their order mustn't depend on which visits
// there are, or the search, which leaves out distant ones, would judge a different plan.
fn by_line(visits: [Visit], queues: [Queue]) -> List<Queue> {
  claim if are_queues(visits, queues) { are_queues(visits, result) }

  queues.sorted_by(queue => queue.line)
}

spec fn are_listed_before(
  visits: [Visit],
  lines: Map<Track, List<Waiting>>,
  at: Int,
  position: Int,
) -> Bool {
  (every line, trains in lines {
    are_distinct(trains) and every train in trains {
      is_on(visits, line, train) and (train.visit, train.position) < (at, position)
    }
  })
    and every i: Size, p: Size, line: Track {
      if rules.waits_on(visits, i, p, line) and (i, p) < (at, position) {
        lines.get(line) is some(trains) and lists(trains, i, p)
      }
    }
}

fn in_order(visits: [Visit], line: Track, trains: [Waiting]) -> Queue {
  claim result.line == line
  claim if holds_line(visits, line, trains) { is_queue(visits, result) }

  Queue {
    line,
    trains: trains.sorted_by(train => (train.arrival, train.rank, train.visit, train.position)),
  }
}

// A train can't be ahead of a partner that it has to follow in from the same line.
fn latest_arrival(trains: [Train], line: Track) -> Int {
  claim result == rules.latest_arrival(trains, line)

  var latest = 0
  for train in trains {
    if train.from_line == line { latest = max(latest, train.arrival) }
  }

  latest
}
