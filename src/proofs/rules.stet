// Why the plainer statements of the rules follow from the exact ones.

part of rules

pub proof fn order_stops_overtaking(visits: [Visit], assignments: [Assignment]) {
  require keep_their_order(visits, assignments)
  require visits.size <= 1 << 48
  claim overtake_nobody(visits, assignments)

  prove every i, visit in visits {
    every p, train in visit.service.trains {
      if p >= trains_in(visit) {
        waits_on(visits, i, p, train.from_line)
          and due_at(visits, i, p) >= train.arrival
          and if p == trains_in(visit) { due_at(visits, i, p) == train.arrival }
      }
    }
  }
}

// A line has only one route to a platform, so that route decides whether the way is open.
pub proof fn route_is_the_way(
  station: Station,
  closures: [Closure],
  route: Int,
  line: Track,
  platform: Track,
) {
  require is_well_laid_out(station), joins(station, route, line, platform)
  claim is_way_open(station, closures, line, platform) == is_open(station.routes[route], closures)

  prove every other in 0..station.routes.size { is_sound_route(station, other) }
  prove every other in 0..station.routes.size {
    if joins(station, other, line, platform) { other == route }
  }
}

pub proof fn berth_has_the_ways(station: Station, closures: [Closure], visit: Visit, berth: Berth) {
  require is_well_laid_out(station), visit.can_use(station, berth)
  claim is_way_open(station, closures, visit.service.to_line, berth.platform)
    == is_open(station.routes[berth.way_out], closures)
  claim every at, route in berth.ways_in {
    is_way_open(
      station,
      closures,
      visit.service.trains[trains_in(visit) + at].from_line,
      berth.platform,
    ) == is_open(station.routes[route], closures)
  } by {
    route_is_the_way(
      station,
      closures,
      route,
      visit.service.trains[trains_in(visit) + at].from_line,
      berth.platform,
    )
  }

  claim are_ways_open(station, visit, closures, berth.platform)
    == (is_open(station.routes[berth.way_out], closures)
      and every route in berth.ways_in { is_open(station.routes[route], closures) })

  route_is_the_way(station, closures, berth.way_out, visit.service.to_line, berth.platform)
  prove every at in trains_in(visit)..visit.service.trains.size {
    is_way_open(station, closures, visit.service.trains[at].from_line, berth.platform)
      == is_open(station.routes[berth.ways_in[at - trains_in(visit)]], closures)
  } by {
    route_is_the_way(
      station,
      closures,
      berth.ways_in[at - trains_in(visit)],
      visit.service.trains[at].from_line,
      berth.platform,
    )
  }
}
