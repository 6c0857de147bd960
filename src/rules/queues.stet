// Rule 6, which keeps the order on each line. A train is given by the position of its service, and
// its own position in that.

part of rules

pub spec fn keep_their_order(visits: [Visit], assignments: [Assignment]) -> Bool {
  every i: Size, p: Size, j: Size, q: Size, line: Track {
    if waits_on(visits, i, p, line)
        and waits_on(visits, j, q, line)
        and is_ahead(visits, i, p, j, q) {
      if entry_of(visits, assignments, j, q) is some(second) {
        entry_of(visits, assignments, i, p) is some(first) and first.starts < second.starts
      }
    }
  }
}

// The harm, in plainer terms: a train that has no partner to wait for is never overtaken by one
// that's expected after it.
pub spec fn overtake_nobody(visits: [Visit], assignments: [Assignment]) -> Bool {
  every i, visit in visits {
    every j, other in visits {
      every q, later in other.trains {
        if trains_in(visit) < inbound_count(visit)
            and q < inbound_count(other)
            and visit.trains.get(trains_in(visit)) is some(next)
            and next.from_line == later.from_line
            and next.arrival < later.arrival
            and entry_of(visits, assignments, j, q) is some(second) {
          entry_of(visits, assignments, i, trains_in(visit)) is some(first)
            and first.starts < second.starts
        }
      }
    }
  }
}

pub spec fn waits_on(visits: [Visit], at: Int, position: Int, line: Track) -> Bool {
  0 <= at < visits.size
    and trains_in(visits[at]) <= position < inbound_count(visits[at])
    and visits[at].trains[position].from_line == line
}

// Of two that are due together, the one that was added first is ahead.
pub spec fn is_ahead(visits: [Visit], i: Int, p: Int, j: Int, q: Int) -> Bool {
  (due_at(visits, i, p), rank_of(visits, i, p), i, p)
    < (due_at(visits, j, q), rank_of(visits, j, q), j, q)
}

// How many trains were added before this one.
pub spec fn rank_of(visits: [Visit], at: Int, position: Int) -> Int {
  visit = visits.get(at) else return 0
  train = visit.trains.get(position) else return 0
  visit.listing.trains_before + (visit.listing.ids.find(train.id) else 0)
}

// A train's own arrival, or that of a later partner that it has to follow in from the same line.
pub spec fn due_at(visits: [Visit], at: Int, position: Int) -> Int {
  visit = visits.get(at) else return 0
  trains = visit.trains
  if not trains_in(visit) <= position < trains.size { return 0 }
  latest_arrival(trains[trains_in(visit)..position + 1], trains[position].from_line)
}

pub spec fn latest_arrival(trains: [Train], line: Track) -> Int {
  claim every train in trains { train.from_line != line or train.arrival <= result }
  claim result == 0 or any train in trains { train.from_line == line and train.arrival == result }

  last = trains.last() else return 0
  earlier = latest_arrival(trains[..trains.size - 1], line)
  if last.from_line == line { max(earlier, Int(last.arrival)) } else { earlier }
}

pub spec fn entry_of(
  visits: [Visit],
  assignments: [Assignment],
  at: Int,
  position: Int,
) -> Movement? {
  (try assignments.get(at)).entries.get(position - trains_in(try visits.get(at)))
}
