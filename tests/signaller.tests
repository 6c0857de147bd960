// A signaller for the tests that follow the advice, which they ask for every 10 seconds from 0.

import ../reassigner { Advice, Desk, default_policy }
import ../src/station { Station, Track }
import ../src/visit { Service, Time, TrainId }

pub data Signaller {
  desk: Desk,
  now: Time = 0,
  said: List<(Time, Text)> = [],
  // The platform that each train entered and when, and when it left.
  entered: Map<TrainId, (Track, Int)> = Map(),
  left: Map<TrainId, Int> = Map(),
}

pub fn Signaller.new(station: Station, services: [Service]) -> Signaller {
  var desk = Desk.new(station, default_policy())
  for each in services { desk.add(each) }
  Signaller { desk }
}

// Asks for advice, and makes the movements that are due before the next.
pub fn Signaller.tick(edit self) -> Advice {
  advice = @desk.advise(@now)
  for announcement in advice.announcements { @said.push((@now, announcement.english)) }
  @now += 10
  for assignment in advice.assignments {
    platform = assignment.platform else continue
    if assignment.entries.first() is some(entry) and entry.starts < @now {
      @desk.report_entry(entry.train, platform, Time(entry.starts))
      @entered[entry.train] = (platform, entry.starts)
    } else if assignment.exit is some(exit) and exit.starts < @now {
      @desk.report_departure(exit.train, Time(exit.starts))
      @left[exit.train] = exit.starts
    }
  }

  advice
}

pub fn Signaller.play_through(edit self, last: Time) {
  while @now <= last { _ = @tick() }
}
