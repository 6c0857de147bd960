// A signaller for the tests that follow the advice, which they ask for at each tick from 0.

import ../reassigner { Advice, Desk }
import ../src/station { Station, Track }
import ../src/visit { Service, Time, TrainId }
import ./desks { desk_with }

pub data Signaller {
  desk: Desk,
  tick_seconds: Time,
  now: Time = 0,
  said: List<(Time, Text)> = [],
  // The platform that each train entered and when, and when it left.
  entered: Map<TrainId, (Track, Int)> = Map(),
  left: Map<TrainId, Int> = Map(),
}

pub fn Signaller.new(station: Station, services: [Service], tick_seconds: Time = 10) -> Signaller {
  Signaller { desk: desk_with(station, services), tick_seconds }
}

// Asks for advice, and makes the movements that are due before the next.
pub fn Signaller.tick(edit self) -> Advice {
  advice = @desk.advise(@now)
  for announcement in advice.announcements { @said.push((@now, announcement.english)) }
  @now += @tick_seconds
  for assignment in advice.assignments {
    platform = assignment.platform else continue
    if assignment.entries.first() is some(entry) and entry.starts < @now {
      @desk.report_entry(entry.train, platform, Time(entry.starts))
      @entered[entry.train] = (platform, entry.starts)
    } else if assignment.exit is some(exit) and exit.starts < @now {
      @desk.report_departure(exit.train, Time(exit.starts))
      @left[exit.train] = exit.starts
    }
  }

  advice
}

pub fn Signaller.play_through(edit self, last: Time) {
  while @now <= last { _ = @tick() }
}
