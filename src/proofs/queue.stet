// Why trains that are only let in from the heads of their queues never pass each other.

part of queue

// `after` has one more entry than `before`, which is for the train at `position` of a service.
pub spec fn lets_in(
  visits: [Visit],
  before: [Assignment],
  after: [Assignment],
  at: Int,
  position: Int,
) -> Bool {
  rules.entry_of(visits, before, at, position) is none
    and rules.entry_of(visits, after, at, position) is not none
    and every i: Size, p: Size {
      (i == at and p == position)
        or rules.entry_of(visits, after, i, p) == rules.entry_of(visits, before, i, p)
    }
}

// Every entry in `before` from this line starts before `time`.
pub spec fn are_in_before(visits: [Visit], before: [Assignment], line: Track, time: Int) -> Bool {
  every i: Size, p: Size {
    if rules.waits_on(visits, i, p, line) and rules.entry_of(visits, before, i, p) is some(entry) {
      entry.starts < time
    }
  }
}

pub proof fn head_moves_up(
  visits: [Visit],
  queues: [Queue],
  heads: [Size],
  moved: [Size],
  before: [Assignment],
  after: [Assignment],
  index: Size,
  head: Waiting,
) {
  require are_queues(visits, queues), have_got_to(visits, queues, heads, before)
  require index < queues.size, queues[index].trains.get(heads[index]) == head
  require lets_in(visits, before, after, head.visit, head.position)
  require moved.size == heads.size,
    every other in 0..heads.size {
      moved[other] == heads[other] + if other == index { 1 } else { 0 }
    }

  claim have_got_to(visits, queues, moved, after)

  // A train has just one place in just one queue, so no other head is affected.
  prove every other, queue in queues {
    every place, train in queue.trains {
      (train.visit == head.visit and train.position == head.position)
        == (other == index and place == heads[index])
    }
  }
}

pub proof fn head_passes_nobody(
  visits: [Visit],
  queue: Queue,
  place: Size,
  before: [Assignment],
  after: [Assignment],
  head: Waiting,
) {
  require is_queue(visits, queue), has_got_to(visits, queue, place, before)
  require queue.trains.get(place) == head
  require lets_in(visits, before, after, head.visit, head.position)
  require rules.entry_of(visits, after, head.visit, head.position) is some(entry)
    and are_in_before(visits, before, queue.line, entry.starts)
  require rules.keep_their_order(visits, before)
  claim rules.keep_their_order(visits, after)

  prove every i: Size, p: Size {
    if rules.waits_on(visits, i, p, queue.line)
        and rules.is_ahead(visits, i, p, head.visit, head.position) {
      rules.entry_of(visits, before, i, p) is not none
    }
  }
}

// A service's next train is either the head of its queue, or behind a head that has no entry.
pub proof fn is_head_or_behind(
  visits: [Visit],
  queues: [Queue],
  heads: [Size],
  assignments: [Assignment],
  at: Size,
  position: Size,
) {
  require are_queues(visits, queues), have_got_to(visits, queues, heads, assignments)
  require at < visits.size,
    rules.trains_in(visits[at]) <= position < rules.inbound_count(visits[at])
  require rules.entry_of(visits, assignments, at, position) is none
  claim rules.is_behind_another(visits, assignments, at, position) or any index, queue in queues {
    queue.trains.get(heads[index]) is some(head) and head.visit == at and head.position == position
  }

  line = visits[at].trains[position].from_line
  prove rules.waits_on(visits, at, position, line)
  index = queues.find_where(queue => queue.line == line) else return
  trains = queues[index].trains
  place = trains.find_where(train => train.visit == at and train.position == position) else return
  head = trains[heads[index]]
  prove rules.waits_on(visits, head.visit, head.position, line)
  prove rules.entry_of(visits, assignments, head.visit, head.position) is none
  prove place == heads[index] or rules.is_ahead(visits, head.visit, head.position, at, position)
}
