import ./fixtures { junction }

test "a crowd takes the step-free time from the announcement" {
  var crowd = Crowd.new(1)
  crowd.send(junction(), 3, 1000)
  expect crowd.platform == 3 and crowd.gathered_at == 1240
}

test "a second change waits for the first walk to end" {
  var crowd = Crowd.new(1)
  crowd.send(junction(), 3, 1000)
  crowd.send(junction(), 2, 1010)
  expect crowd.gathered_at == 1480
  crowd.send(junction(), 1, 2000)
  expect crowd.gathered_at == 2020
}
