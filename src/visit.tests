import ./fixtures { branch_in, junction, main_in, service, train }

fn platforms_for(visit: Visit) -> List<Track> {
  visit.berths(junction()).map(berth => berth.platform)
}

fn visit_of(take trains: List<Train>) -> Visit { Visit.new(service(trains, 2, 1000)) }

test "a platform has to be at least as long as the train" {
  expect platforms_for(visit_of([train(1, main_in, 0, metres: 130)])) == [1, 2, 3]
  expect platforms_for(visit_of([train(1, main_in, 0, metres: 131)])) == [1, 2]
  expect platforms_for(visit_of([train(1, main_in, 0, metres: 251)])).is_empty()
}

test "a platform needs a route in and a route out" {
  var visit = visit_of([train(1, branch_in, 0)])
  expect platforms_for(visit) == [2, 3]
  visit = visit_of([train(1, main_in, 0)])
  visit.departures[0].to_line = branch_in
  expect platforms_for(visit) == [2, 3]
}

test "trains that couple need a platform that all can reach, and that holds them all" {
  expect platforms_for(visit_of([train(1, main_in, 0), train(2, branch_in, 0)])) == [2]
}

test "a train that's in keeps its platform, and its partner has to follow" {
  var visit = visit_of([train(1, main_in, 0), train(2, main_in, 0)])
  visit.stand = Stand { platform: 1, train_count: 1, last_stops_at: 30 }
  expect visit.berths(junction()) == [
    Berth {
      platform: 1,
      ways_in: [0],
      way_out: 5,
      rear_ways_out: [],
      walk_seconds: 20,
      crosses_bridge: false,
    },
  ]
}
