import ./fixtures { branch_in, junction, main_in }

test "routes are found by their ends, and walks in either direction" {
  station = junction()
  station.check()
  expect station.find_route(branch_in, 2) == 3
  expect station.find_route(branch_in, 1) is none
  expect station.walk(2, 3).step_free_seconds == 240
  expect station.walk(3, 2).step_free_seconds == 240
  expect station.walk(2, 2).step_free_seconds == 0
}

test "a platform is listed once" {
  var station = junction()
  station.platforms.push(Platform { number: 2, metres: 100 })
  expect station.check() fails :repeated_platform(3)
}

test "a route ends at a platform, and touches no other" {
  var station = junction()
  station.routes.push(
    each(
      Route { line: 13, platform: 4, via: [], seconds: 30 },
      Route { line: 1, platform: 2, via: [], seconds: 30 },
      Route { line: 13, platform: 2, via: [1], seconds: 30 },
    )
  )

  expect station.check() fails :bad_route(8)
}

test "a line has one route to a platform" {
  var station = junction()
  station.routes.push(Route { line: main_in, platform: 1, via: [21], seconds: 45 })
  expect station.check() fails :repeated_route(8)
}

test "each pair of platforms has exactly one walk" {
  var station = junction()
  station.walks.push(Walk { from: 2, to: 1, step_free_seconds: 5, crosses_bridge: false })
  expect station.check() fails :repeated_walk(3)
  station.walks[3].to = each(2, 4)
  expect station.check() fails :bad_walk(3)
  station.walks.truncate(2)
  expect station.check() fails :missing_walk(2, 3)
}
