// Where a service's passengers have been told to wait, and when they can all be there.

import ./reports
import ./rules
import ./station { Station, Track }
import ./walking { Change }

// The fields can only be changed here, so that nothing else can forget an announcement.
pub type Crowd {
  pub readonly platform: Track,
  // The platform changes that have been announced.
  pub readonly changes: List<Change> = [],
  // When the slowest passenger reaches `platform`.
  pub readonly gathered_at: Int = 0,
}
  // No announcement is ever left out of that time.
  claim every change in @changes { change.announced_at + change.walk_seconds <= @gathered_at }
  claim @gathered_at == rules.walks_end(@changes)

pub fn Crowd.new(platform: Track) -> Crowd { Crowd { platform } }

// Returns when everyone would be at the end of a further walk that's announced at `announced_at`.
// Someone who's still in the lift from the last change has to finish that walk first.
pub fn Crowd.gathers_at(self, announced_at: Int, walk_seconds: u16) -> Int {
  max(@gathered_at, announced_at) + walk_seconds
}

pub fn Crowd.send(edit self, station: Station, to: Track, now: Int) {
  spec from = old @platform
  spec walk = rules.walk_seconds(station, from, to)

  claim @platform == to and @gathered_at == max(old @gathered_at, now) + walk
  claim @changes == old @changes + [Change { from, to, announced_at: now, walk_seconds: walk }]

  walk_seconds = station.walk(@platform, to).step_free_seconds
  @gathered_at = @gathers_at(now, walk_seconds)
  @changes.push(Change { from: @platform, to, announced_at: now, walk_seconds })
  @platform = to
}

// Allows for a walk that has been revised since `now`.
pub fn Crowd.lengthen_walks(edit self, station: Station, now: Int) {
  claim reports.slows_crowd(station, old self, self, now)
  claim rules.allow_for_walks(station, @changes, now)

  walking.lengthen(edit @changes, station, now)
  @gathered_at = walking.ends_at(@changes)
}
