// How long it takes someone to make the changes of platform that they've been told of. Each walk
// begins once it's announced and the one before it is over.

import ./reports
import ./rules
import ./station { Station, Track }

// A walk from one platform to another that someone has been told to make: a crowd by a platform
// change, or an attendant by a staff move. `announced_at` is when they were told.
pub data Change { from: Track, to: Track, announced_at: Int, walk_seconds: u16 }

// Returns when the last walk is over, or 0 if there's none.
pub fn ends_at(changes: [Change]) -> Int {
  claim result == rules.walks_end(changes)

  var ends = 0
  for at, change in changes {
    invariant ends == rules.walks_end(changes[..at])

    ends = max(ends, change.announced_at) + change.walk_seconds
  }

  ends
}

// Gives each walk that isn't over by `now` the station's time for it. None gets shorter, since
// someone may already be going the long way round.
pub fn lengthen(edit changes: [Change], station: Station, now: Int) {
  claim reports.lengthen_walks(station, old changes, changes, now)
  claim rules.allow_for_walks(station, changes, now)

  var ends = 0
  for at, edit change in changes {
    // The walks are only put back from the first that wasn't over.
    invariant ends == rules.walks_end(changes[..at])
    invariant ends == rules.walks_end((old changes)[..at])
      or now < rules.walks_end((old changes)[..at]) <= ends

    starts = max(ends, change.announced_at)
    if starts + change.walk_seconds > now {
      walk = station.walk(change.from, change.to)
      change.walk_seconds = max(change.walk_seconds, walk.step_free_seconds)
    }

    ends = starts + change.walk_seconds
  }
}
