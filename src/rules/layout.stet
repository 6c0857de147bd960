// The station: what makes a layout sound, and its routes and tracks.

part of rules

// What the rules take for granted: a number names one platform, a route touches no platform but its
// own, and there's no doubt which route or which walk is meant.
pub spec fn is_well_laid_out(station: Station) -> Bool {
  (every at in 0..station.platforms.size { is_sound_platform(station, at) })
    and (every at in 0..station.routes.size { is_sound_route(station, at) })
    and (every at in 0..station.walks.size { is_sound_walk(station, at) })
    and every at in 0..station.platforms.size { has_its_walks(station, at) }
}

pub spec fn is_sound_platform(station: Station, at: Int) -> Bool {
  platform = station.platforms.get(at) else return false
  every other in station.platforms[..at] { other.number != platform.number }
}

pub spec fn is_sound_route(station: Station, at: Int) -> Bool {
  route = station.routes.get(at) else return false
  is_platform(station, route.platform)
    and not is_platform(station, route.line)
    and (every track in route.via { not is_platform(station, track) })
    and every other in 0..at { not joins(station, other, route.line, route.platform) }
}

pub spec fn is_sound_walk(station: Station, at: Int) -> Bool {
  walk = station.walks.get(at) else return false
  walk.from != walk.to
    and is_platform(station, walk.from)
    and is_platform(station, walk.to)
    and every other in station.walks[..at] { not links(other, walk.from, walk.to) }
}

pub spec fn has_its_walks(station: Station, at: Int) -> Bool {
  platform = station.platforms.get(at) else return false
  every other in station.platforms[..at] {
    any walk in station.walks { links(walk, other.number, platform.number) }
  }
}

pub spec fn is_platform(station: Station, number: Track) -> Bool {
  any platform in station.platforms { platform.number == number }
}

pub spec fn has_route(station: Station, line: Track, platform: Track) -> Bool {
  any route in station.routes { route.line == line and route.platform == platform }
}

pub spec fn joins(station: Station, route: Int, line: Track, platform: Track) -> Bool {
  0 <= route < station.routes.size
    and station.routes[route].line == line
    and station.routes[route].platform == platform
}

pub spec fn is_on(route: Route, track: Track) -> Bool {
  route.line == track or route.platform == track or route.via.has(track)
}

pub spec fn links(walk: Walk, a: Track, b: Track) -> Bool {
  (walk.from == a and walk.to == b) or (walk.from == b and walk.to == a)
}

// A station that has passed its check has exactly one walk between two platforms.
pub spec fn walk_seconds(station: Station, a: Track, b: Track) -> u16 {
  if a == b { return 0 }
  at = station.walks.find_where(
    walk => (walk.from == a and walk.to == b) or (walk.from == b and walk.to == a)
  ) else return 0

  station.walks[at].step_free_seconds
}
