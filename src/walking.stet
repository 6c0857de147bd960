// How long it takes someone to make the changes of platform that they've been told of. Each walk
// begins once it's announced and the one before it is over.

import ./crowd { Change }
import ./station { Station }

// Returns when the last walk is over, or 0 if there's none.
pub fn ends_at(changes: [Change]) -> Int {
  var ends = 0
  for change in changes { ends = max(ends, change.announced_at) + change.walk_seconds }
  ends
}

// Gives each walk that isn't over by `now` the station's time for it. None gets shorter, since
// someone may already be going the long way round.
pub fn lengthen(edit changes: [Change], station: Station, now: Int) {
  var ends = 0
  for edit change in changes {
    starts = max(ends, change.announced_at)
    if starts + change.walk_seconds > now {
      walk = station.walk(change.from, change.to)
      change.walk_seconds = max(change.walk_seconds, walk.step_free_seconds)
    }

    ends = starts + change.walk_seconds
  }
}
