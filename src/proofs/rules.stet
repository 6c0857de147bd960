// Why the plainer statements of the rules follow from the exact ones.

part of rules

pub proof fn order_stops_overtaking(visits: [Visit], assignments: [Assignment]) {
  require keep_their_order(visits, assignments)
  require visits.size <= 1 << 48
  claim overtake_nobody(visits, assignments)

  prove every i, visit in visits {
    every p, train in visit.service.trains {
      if p >= trains_in(visit) {
        waits_on(visits, i, p, train.from_line)
          and due_at(visits, i, p) >= train.arrival
          and if p == trains_in(visit) { due_at(visits, i, p) == train.arrival }
      }
    }
  }
}
