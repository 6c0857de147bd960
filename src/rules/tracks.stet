// Rules 2 and 4, which keep trains apart on the platforms and on the way to them.

part of rules

// Rule 2. The trains that are planned to couple or divide are those of one assignment.
pub spec fn share_no_platform(station: Station, assignments: [Assignment]) -> Bool {
  every i, a in assignments {
    every j, b in assignments {
      if i != j and a.platform is not none and a.platform == b.platform {
        is_gone_before(station, a, b) or is_gone_before(station, b, a)
      }
    }
  }
}

pub spec fn is_gone_before(station: Station, first: Assignment, second: Assignment) -> Bool {
  not second.is_standing and every position in 0..=first.rear_portions.size {
    exit_of(first, position) is some(exit)
      and every entry in second.entries { exit.ends + station.margin_seconds <= entry.starts }
  }
}

// A portion only has an exit if each one ahead of it has cleared the platform by then.
pub spec fn leaves_in_turn(station: Station, assignment: Assignment) -> Bool {
  every position in 0..=assignment.rear_portions.size {
    if exit_of(assignment, position) is some(exit) {
      every ahead in 0..position {
        exit_of(assignment, ahead) is some(earlier) and clears_at(station, earlier) <= exit.starts
      }
    }
  }
}

pub spec fn stand_apart(visits: [Visit]) -> Bool {
  every i, a in visits {
    every j, b in visits {
      if i != j and a.stand is some(first) and b.stand is some(second) {
        first.platform != second.platform
      }
    }
  }
}

// Rule 4.
pub spec fn avoid(station: Station, assignments: [Assignment], closures: [Closure]) -> Bool {
  every assignment in assignments {
    every movement: Movement {
      every closure in closures {
        if has_movement(assignment, movement) and touches(station, movement, closure.track) {
          closure.until is some(until) and until <= movement.starts
        }
      }
    }
  }
}

pub spec fn never_cross(station: Station, assignments: [Assignment]) -> Bool {
  every i, a in assignments {
    every j, b in assignments {
      every first: Movement, second: Movement, track: Track {
        if i != j
            and has_movement(a, first)
            and has_movement(b, second)
            and touches(station, first, track)
            and touches(station, second, track) {
          clears_at(station, first) <= second.starts or clears_at(station, second) <= first.starts
        }
      }
    }
  }
}

// A service's own movements all touch its platform, so they go one at a time, and in order.
pub spec fn takes_turns(station: Station, assignment: Assignment, now: Int) -> Bool {
  leaves_in_turn(station, assignment)
    and (every position in 0..=assignment.rear_portions.size {
      if exit_of(assignment, position) is some(exit) {
        now <= exit.starts
          and every entry in assignment.entries { clears_at(station, entry) <= exit.starts }
      }
    })
    and every at, entry in assignment.entries {
      now <= entry.starts and every later in at + 1..assignment.entries.size {
        clears_at(station, entry) <= assignment.entries[later].starts
      }
    }
}
