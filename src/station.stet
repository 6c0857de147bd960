// The layout of a station: its platforms, the routes to them and the walks between them.

import ./reports
import ./rules

// A piece of track, by a number that the caller chooses. Platforms, the lines outside the station
// and the crossings between them share one set of numbers.
pub type Track = u16

// Its number is both its track and what's announced.
pub data Platform { number: Track, metres: u16 }

// A way between a line and a platform, for trains in either direction. Two routes cross if they
// have any track in common, including their line or their platform.
pub data Route {
  line: Track,
  platform: Track,
  // The points and crossings on the way.
  via: List<Track>,
  // How long a train takes from one end to the other.
  seconds: u16,
}

// The way between two platforms, in either direction.
pub data Walk {
  from: Track,
  to: Track,
  // The time from an announcement until the slowest passenger has arrived by lift or ramp.
  step_free_seconds: u16,
  crosses_bridge: Bool,
}

pub data Station {
  platforms: List<Platform>,
  routes: List<Route>,
  // One for each pair of platforms.
  walks: List<Walk>,
  // How long a track stays empty between one train's movement and the next.
  margin_seconds: u16,
}

// What's wrong with a station. Each case holds a position in the list that it names, apart from
// missing_walk, which holds two platforms.
pub type BadStation =
  | repeated_platform(Size)
  | bad_route(Size)
  | repeated_route(Size)
  | bad_walk(Size)
  | repeated_walk(Size)
  | missing_walk(Track, Track)

pub fn Station.check(self) fails BadStation {
  claim succeeds == rules.is_well_laid_out(self)

  for at, platform in @platforms {
    if @platforms[..at].any(other => other.number == platform.number) {
      fail :repeated_platform(at)
    }
  }

  for at, route in @routes {
    // A route through a second platform could run into a train that's standing there.
    passes_platform = @has_platform(route.line) or route.via.any(track => @has_platform(track))
    if passes_platform or not @has_platform(route.platform) { fail :bad_route(at) }
    if @find_route(route.line, route.platform) != at { fail :repeated_route(at) }
  }

  for at, walk in @walks {
    if walk.from == walk.to or not @has_platform(walk.from) or not @has_platform(walk.to) {
      fail :bad_walk(at)
    }

    if @walks[..at].any(other => other.joins(walk.from, walk.to)) { fail :repeated_walk(at) }
  }

  for at, to in @platforms {
    for from in @platforms[..at] {
      if not @walks.any(walk => walk.joins(from.number, to.number)) {
        fail :missing_walk(from.number, to.number)
      }
    }
  }
}

pub fn Station.has_platform(self, number: Track) -> Bool {
  @platforms.any(platform => platform.number == number)
}

pub fn Station.has_track(self, track: Track) -> Bool {
  @has_platform(track) or @routes.any(route => route.tracks().has(track))
}

// Returns one more than the highest track number.
pub fn Station.track_count(self) -> Size {
  var highest: Track = 0
  for platform in @platforms { highest = max(highest, platform.number) }
  for route in @routes {
    for track in route.tracks() { highest = max(highest, track) }
  }

  Int(highest) + 1
}

pub fn Route.tracks(self) -> List<Track> { [@line, @platform] + @via }

pub fn Route.crosses(self, other: Route) -> Bool {
  other.uses(@line) or other.uses(@platform) or @via.any(track => other.uses(track))
}

fn Route.uses(self, track: Track) -> Bool {
  track == @line or track == @platform or @via.has(track)
}

// Returns when a route's tracks are free again after a movement. That's always at least a second
// later, since a caller couldn't tell which of two movements at the same moment goes first.
pub fn Station.cleared_at(self, route: Size, starts: Int) -> Int {
  starts + max(1, Int(@routes[route].seconds) + @margin_seconds)
}

pub fn Station.find_route(self, line: Track, platform: Track) -> Size? {
  @routes.find_where(route => route.line == line and route.platform == platform)
}

// Both have to be platforms of a station that has passed its check.
pub fn Station.walk(self, from: Track, to: Track) -> Walk {
  claim result.step_free_seconds == rules.walk_seconds(self, from, to)

  if from == to {
    return Walk { from, to, step_free_seconds: 0, crosses_bridge: false }
  }

  @walks.first_where(walk => walk.joins(from, to)) else panic("each pair of platforms has a walk")
}

// It takes two different platforms.
pub fn Station.revise_walk(edit self, from: Track, to: Track, step_free_seconds: u16) {
  proved require rules.is_well_laid_out(self)
  claim reports.revises_walk(old self, self, from, to, step_free_seconds)
  claim rules.is_well_laid_out(self)
  claim every a: Track, b: Track {
    rules.walk_seconds(self, a, b)
      == if (a, b) == (from, to) or (a, b) == (to, from) {
        step_free_seconds
      } else {
        rules.walk_seconds(old self, a, b)
      }
  }

  edit walk =
    @walks.first_where(each => each.joins(from, to)) else panic("each pair of platforms has a walk")

  walk.step_free_seconds = step_free_seconds
}

fn Walk.joins(self, a: Track, b: Track) -> Bool {
  (@from == a and @to == b) or (@from == b and @to == a)
}
