import ./fixtures { junction }

test "a crowd takes the step-free time from the announcement" {
  var crowd = Crowd.new(1)
  crowd.send(junction(), 3, 1000)
  expect crowd.platform == 3 and crowd.gathered_at == 1240
}

test "a second change waits for the first walk to end" {
  var crowd = Crowd.new(1)
  crowd.send(junction(), 3, 1000)
  crowd.send(junction(), 2, 1010)
  expect crowd.gathered_at == 1480
  crowd.send(junction(), 1, 2000)
  expect crowd.gathered_at == 2020
}

test "a first walk that gets longer puts the second back" {
  var crowd = Crowd.new(1), station = junction()
  crowd.send(station, 3, 1000)
  crowd.send(station, 2, 1010)
  station.revise_walk(1, 3, 400)
  var past_it = copy crowd
  crowd.lengthen_walks(station, 1239)
  expect crowd.gathered_at == 1640
  past_it.lengthen_walks(station, 1240)
  expect past_it.gathered_at == 1480
}

test "a second walk that gets longer still begins when the first ends" {
  var crowd = Crowd.new(1), station = junction()
  crowd.send(station, 3, 1000)
  crowd.send(station, 2, 1010)
  station.revise_walk(2, 3, 400)
  crowd.lengthen_walks(station, each(1010, 1250, 1479))
  expect crowd.gathered_at == 1640
}
