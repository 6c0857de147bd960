// Sets up a desk for a test, and picks out the parts of its advice that tests compare.

import ../reassigner { Advice, Desk, default_policy }
import ../src/staff { AttendantId }
import ../src/station { Station, Track }
import ../src/visit { DividingService, Service, Time, TrainId }

// `attendants` has the platform of each, and they're numbered from 1.
pub fn desk_with(
  station: Station,
  services: [Service] = [],
  dividing: DividingService? = none,
  attendants: [Track] = [],
) -> Desk {
  var desk = Desk.new(station, default_policy())
  for each in services { desk.add(each) }
  if dividing is some(added) { desk.add_dividing(added) }
  for at, platform in attendants { desk.place_attendant(AttendantId(at + 1), platform) }
  desk
}

// Asks for advice, and returns each announcement's train and its words in English.
pub fn said_at(edit desk: Desk, now: Time) -> List<(TrainId, Text)> {
  desk.advise(now).announcements.map(announcement => (announcement.train, announcement.english))
}

// Returns each platform change that's announced, as its train, its old platform and its new one.
pub fn changes_in(advice: Advice) -> List<(TrainId, Track, Track)> {
  advice.announcements.filter_map(announcement => {
    :platform_change(change) = announcement.news else return none
    (announcement.train, change.from, change.to)
  })
}

// A service's platform, when its trains come in, and when it or each of its portions leaves.
pub data Plan { platform: Track?, entries: List<Int>, exits: List<(TrainId, Int?)> }

pub fn plans_in(advice: Advice) -> List<Plan> {
  advice.assignments.map(assignment => {
    var exits: List<(TrainId, Int?)> = [(assignment.train, assignment.exit?.starts)]
    for rear in assignment.rear_portions { exits.push((rear.train, rear.exit?.starts)) }
    entries = assignment.entries.map(entry => entry.starts)
    Plan { platform: assignment.platform, entries, exits }
  })
}

pub fn only_plan_in(advice: Advice) -> Plan {
  [only] = plans_in(advice) else panic("there's one service")
  only
}
