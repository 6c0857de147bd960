// What passengers hear when their service is cancelled, and when it's added again to amend it.

import ../reassigner { Desk, default_policy }
import ../src/fixtures { halt, main_in, service, train }
import ../src/visit { Service, Time, TrainId }

// Takes each train's id and arrival. The service is timetabled at platform 1.
fn timetabled(trains: [(TrainId, Time)], departure: Time) -> Service {
  service(trains.map(((id, arrival)) => train(id, main_in, arrival, 100)), 1, departure)
}

fn desk_with(services: [Service]) -> Desk {
  var desk = Desk.new(halt(), default_policy())
  for each in services { desk.add(each) }
  desk
}

fn Desk.said_at(edit self, now: Time) -> List<(TrainId, Text)> {
  @advise(now).announcements.map(announcement => (announcement.train, announcement.english))
}

test "a cancellation is announced once it's near, without the trains that were added again" {
  var desk = desk_with([timetabled([(1, 400), (2, 460)], 600), timetabled([(3, 2900)], 3000)])
  expect desk.said_at(0).is_empty()
  desk.cancel(1)
  desk.cancel(3)
  desk.add(timetabled([(1, 400)], 600))
  expect desk.said_at(5) == [(2, "Train 2 will not run.")]
  expect desk.said_at(10).is_empty()
  desk.report_entry(1, 1, 400)
  desk.report_departure(1, 600)
  expect desk.said_at(1199).is_empty()
  expect desk.said_at(1200) == [(3, "Train 3 will not run.")]
}

test "cancellations come before other news, in the order that they were made" {
  var desk = desk_with([
    timetabled([(1, 0)], 500),
    timetabled([(2, 400)], 600),
    timetabled([(3, 700), (4, 760)], 900),
  ])

  desk.report_entry(1, 2, 0)
  desk.cancel(4)
  desk.cancel(2)
  [pair, single, change] = desk.advise(0).announcements else panic("three")
  expect pair.train == 3 and pair.english == "Train 3 and Train 4 will not run."
  expect pair.japanese == "3号・4号は、運休となります。" and pair.news == :cancelled
  expect single.train == 2 and change.train == 1
}

test "nothing is said of a cancelled service whose trains were all added again" {
  var desk = desk_with([timetabled([(1, 400), (2, 460)], 600)])
  desk.cancel(1)
  desk.add(timetabled([(2, 400)], 600))
  desk.add(timetabled([(9, 700), (1, 760)], 900))
  expect desk.said_at(0).is_empty()
}
