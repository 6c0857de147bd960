# Station Platform Reassigner

This is a library for the C++ simulator that trains the staff of a busy Japanese junction. When
trains run late or tracks are blocked, it decides whether to hold each train outside the station or
change its platform, which may send a crowd over the bridge. It also tells the staff where to go, and
what to announce in Japanese and English. The simulator keeps the trains and the signals.

These are the words that it uses:

- A **desk** is the library's record of one station. You report to it what happens, and ask it for
  **advice**, which is a plan for every train, with any announcements and staff moves that are due.
- A **service** is one stop at the station. It's a single train, or several trains that couple and
  leave as one, or one train that divides.
- A **portion** is a part of a train that divides. Each portion leaves as a train of its own.
- A train's **riders** are on board as it comes in, and its **boarders** wait for it on the platform.
  Its **dwell** is the shortest time that it has to stand there. A train that can't leave until
  further notice is **suspended**.
- The **lookahead** is how far ahead the desk weighs services against each other and announces
  delays. It's 30 minutes by default.
- The **settling time** is how long the plan has to keep to a change before passengers are told of
  it. It's 90 seconds by default.
- An **attendant** is a roving member of staff. Their **jobs** are to couple or divide trains, to
  guide a crowd that has been moved, and to help it board.

## Running it

This is [hosts/cpp/example.cpp](hosts/cpp/example.cpp):

```cpp
// The shortest useful caller: one train, whose platform is blocked.
#include <iostream>

#include "reassigner.hpp"

int main() {
  enum : reassigner::Track { in = 10, out = 11 };
  reassigner::Desk desk({
      {{1, 250}, {2, 250}},  // Platforms: number, metres.
      // Routes: line, platform, the crossings on the way, seconds.
      {{in, 1, {}, 30}, {in, 2, {}, 40}, {out, 1, {}, 20}, {out, 2, {}, 20}},
      {{1, 2, 240, true}},  // Walks: from, to, step-free seconds, whether it's over the bridge.
      15,                   // The margin between movements.
  });

  // Id, names, metres, line, arrival, riders, boarders.
  reassigner::Train train{7, "しなの7号", "Shinano 7", 130, in, 180, 200, 80};
  desk.add({{train}, 1, out, 300, 60});  // Trains, platform, line out, departure, dwell.
  desk.block(1);

  for (reassigner::Time now = 0; now <= 120; now += 10) {
    reassigner::Advice advice = desk.advise(now);
    for (const auto &announcement : advice.announcements()) {
      std::cout << now << ": " << reassigner::view(announcement.english) << "\n";
      std::cout << "It leaves at " << advice.assignments().data[0].exit.value.starts << ".\n";
    }
  }
}
```

With `stet` and a C++17 compiler, run these commands from the top of the project:

    stet build --lib c reassigner.stet -o dist/c
    c++ -std=c++17 -iquote dist/c hosts/cpp/example.cpp dist/c/libreassigner.a -o dist/example
    dist/example

The example prints:

    90: Shinano 7 will now leave from platform 2, not platform 1. Please cross the bridge. The step-free route takes about 4 minutes.
    It leaves at 330.

To use the library in your own program, copy [reassigner.hpp](hosts/cpp/reassigner.hpp) into it, and
build it the same way. The build writes dist/c/reassigner.h, which documents every type and call.
You can also build [demo.cpp](hosts/cpp/demo.cpp), to watch a bad morning at a six-platform junction.

## Calling it

Make a `Desk` from a station, which lists its platforms, the routes between lines and platforms, and
the step-free walk between each pair of platforms. Platforms, lines and crossings are all numbered
tracks, and two routes cross if they share one. The station's margin is how long a track stays empty
after a train has used it. Times are seconds on your own clock.

| Call | When to call it |
|-|-|
| `add` | A service has one train, or several that couple. You can add a whole day at once. |
| `add_dividing` | A service comes in as one train and leaves as several. |
| `revise_arrival`, `revise_departure` | A time has changed. An arrival is at the home signal, where a train can be held. |
| `block`, `unblock` | A track is blocked until a time or until further notice, or is open again. |
| `revise_walk` | The step-free walk between two platforms has a new time, as when a lift fails or is mended. |
| `report_entry`, `report_departure` | A train has been signalled in, as advised or not, or has left. |
| `uncouple`, `cancel` | A coupling or a service is called off. |
| `place_attendant`, `dismiss_attendant` | An attendant comes on or goes off duty. |
| `advise` | A few seconds have passed, or a train has been signalled in. |

Each piece of advice has a fresh assignment for every service, which gives its platform, when to
signal each train in, and when it leaves. It also has the announcements and staff moves that are due,
each of which is given only once. It lists as unstaffed the jobs that no free attendant can reach
before they end.

A report that makes no sense throws `Refused`, as does a name that isn't UTF-8. An entry or a
departure is refused as `implausible_time` if it's dated more than 600 seconds after the last advice,
or more than 3,600 before it, and no other reason applies. Before the first advice, any time is
believed.

### How it chooses

The plan aims to get the most services and portions out, then the most trains in, and then to lose
passengers the least time. It adds up the riders' wait outside, everyone's lateness at departure, and
what a change costs the waiting crowd. Every wait with no end, outside or for a departure, is counted
as lasting until one and the same moment, long after any that has an end. So when somebody has to be
stranded, the plan looks to strand the fewest people, counting riders who are left outside for both
waits. Of two equal crowds, it strands the one that's due later. A `Policy` tunes the rest:

| Field | Default | Meaning |
|-|-|-|
| `change_seconds` | 60 | A change costs each waiting passenger this much, on top of the walk. |
| `bridge_seconds` | 180 | The bridge costs each of them this much more. |
| `settle_seconds` | 90 | This is the settling time. A delay that won't settle is announced after three times this. |
| `notice_seconds` | 300 | A moved crowd should be at its new platform this long before its train. |
| `lookahead_seconds` | 1800 | This is the lookahead. Later services, and any that are two hours or more away, are planned first come, first served. |

### Amending a service

To amend a service, cancel it and add it again before the next advice, which may otherwise announce
the cancellation. If its passengers had been told of a platform change, a delay or a suspension, the
new service takes that over. It may then have only trains of the cancelled service, and is otherwise
refused as `cancellation_unannounced`.

### Trains that divide

Give `add_dividing` two or more portions in leaving order, as [dividing.cpp](hosts/cpp/dividing.cpp)
does. Fewer are refused, as `too_few_portions` if no other reason applies.

The service has one assignment, with one entry. Its `train` and `exit` are those of the first
remaining portion, and `reassigner::rear_portions(assignment)` gives the `train` and `exit` of each
one behind it. Any portion's id names the whole service, except in `revise_departure` and
`report_departure`, which are about that portion alone. The platform is held until the last has
left. An attendant is sent for the duty `divide`.

### A lift out of order

`desk.revise_walk(1, 2, 400)` says that the walk between platforms 1 and 2 now takes 400 seconds. The
time can be from 0 to 65,535, and holds in both directions until it's revised again. The plan,
platform changes and attendants all go by it, and the revision isn't itself announced. A number that
isn't a platform's is refused as `unknown_platform`, and otherwise one platform twice is
`same_platform`.

Passengers or an attendant who hadn't finished that walk at the last advice take the new time from
when they set off, if it's longer, and the passengers' train waits for them. A shorter time never
hurries them, since they may be on the ramp.

## Limits

- A mistyped walk can't be taken back for people who are on it. Their train is planned to wait for
  the longer time, though you can still report it out.
- An amended platform isn't announced, and the train doesn't wait for anyone to walk there. Once there
  has been news of the service, an amended platform is ignored.
- Nothing is said when a train whose cancellation was announced runs after all. It's a new service,
  with its passengers at its timetabled platform.
- A suspended train's passengers may still be moved. They hear that it "will now leave from" another
  platform, although it still has no departure.
- An attendant keeps a job even if it lasts for hours, or they'll now be too late. Nobody else is
  sent, and the job isn't listed as unstaffed.
- A cancelled train no longer counts, even if it's standing at a platform, so block that platform
  until it has gone. If you amend it, report its entry again.
- An entry or a departure can't be taken back. One that's mistyped as a day later, before the first
  advice, keeps its tracks in use for that day.

## Speed

These are the times for one piece of advice on a four-core test machine, whose speed varies from run
to run. The large station has 20 platforms. `sh test/hosts.sh` prints all but the last row.

| Case | Time |
|-|-|
| A disrupted day of 378 services at the demo's junction | 0.2 to 0.3 ms |
| 3,000 late services at the large station, with up to 15 platforms blocked | 0.05 to 0.2 s |
| The same, with six of its eight ways out blocked | 0.1 to 0.3 s |
| 3,000 services there that each divide in three | 0.65 to 1.3 s |
| 300 services there that each divide in fifteen | 2.3 to 4 s |
| 3,000 services there, while a coupling waits for a partner that's most of a day late | 0.2 to 0.4 s |

Keep track numbers low, since numbers near 60,000 made the junction's day over 40 times slower.

## What's proved

These hold for every call that returns, under any policy. They're claimed of `Desk` in
[reassigner.stet](reassigner.stet), in the terms of [src/rules.stet](src/rules.stet) and
[src/reports.stet](src/reports.stet), and `stet prove` proves them. Three things limit them all:

- The rules for trains bind the plan, and not the signaller. A reported movement is believed even if
  it's early, over a blocked track or into too short a platform.
- The desk only knows what's reported, so it can't allow for a cancelled train that's still standing.
- What's proved of an announcement is its `train` and its `news`. Its words are only tested.

**The desk's record**

- A station is accepted just if no platform or route is listed twice, each route touches one platform
  and no other, and there's one walk for each pair of platforms and no more. A route that you left
  out isn't noticed.
- A report is accepted just when it fits the record and, for an entry or a departure, the limits on
  its time that are given above. It stores what it was given, and alters nothing else. A call that's
  refused changes nothing.
- A walk can be revised just if two different platforms are named. It then has the new time in both
  directions. Nothing else ever changes the station, and revising a walk to the time that it has
  changes nothing at all.
- Passengers or an attendant who hadn't finished a walk at the last advice take its revised time, if
  that's longer. That holds even while their service is cancelled. A revision never shortens a walk
  that someone was sent on, reopens one that's over, or alters anything else in the record.
- No two trains share an id, and nor do two attendants.
- A reported movement keeps its tracks until the station's margin after it ends.

**Trains**

- A train is only sent to a platform that suits it: one that has routes in and out for it, and is long
  enough for it and all that couples to it. One that divides needs room, and a route out, for every
  remaining portion.
- Two services are never given a platform at once. Only trains that were added as one service share
  one.
- Portions are planned to leave in the listed order, each once those ahead have cleared the platform.
  No other train is given that platform until the last has.
- No movement is planned in the past, or over a track that's still blocked or in use. Planned movements
  that share a track are at least the margin apart, including those of trains that couple or divide.
- No train is planned to pass one that's ahead of it on its line, going by expected arrival. A train
  that has to follow a partner in from the same line counts as behind it, however late that is.
- No service or portion is planned to leave before its own timetabled or revised time, or before all
  of the service's trains are in and have stood for the dwell.
- Nothing is left out of the plan that could still move: a service or next portion that could leave,
  or a train at the head of its line that could join its partners or get through a free platform.
- Every service and portion has a departure if each block has an end, no coupling is still to be made,
  and no train was let into a platform that doesn't suit it. Neither this rule nor the last says how
  soon, so a needless wait of hours would meet them.

**Passengers**

- No departure, of any portion, is scheduled before passengers can finish the step-free walk of
  every change that has been announced, and of one that's still to be. That holds if a walk gets
  longer while they're on it.
- The desk remembers the announced changes and each train's last delay, even if the service is
  amended, until the train leaves or its cancellation is announced.
- A platform change is announced just when the train has been signalled in, or else when the plan has
  kept to it for the settling time and passengers need to set off. They're never sent to a platform
  that doesn't suit the train, even if it's there. A later plan may still move them again.
- A cancellation is announced once, in the first advice that has its timetabled departure within the
  lookahead. Cancellations come before any other news, in the order that they were made. Nothing is
  said if all of a service's trains were added again. A train that divides goes by the earliest
  departure of the portions that weren't.
- A platform, a delay or a suspension is only announced if the same advice shows it. A delay counts
  from the timetabled departure: a portion's own, or an amended service's new one.
- If passengers were told that their train is suspended, or two minutes or more later than it now is,
  that's corrected once its departure is within the settling time. That holds for each portion, and
  for each train of a coupling. The train doesn't wait for them to come back.
- Once the timetabled departure is within the lookahead, no piece of advice leaves passengers with
  news that has been wrong in every piece for three settling times. It's wrong if it's out by two
  whole minutes or more, or about whether the train is suspended. That too holds for each portion and
  each train of a coupling. An amendment starts the count again.

**Attendants**

- Each job that the plan calls for has one attendant or else is listed as unstaffed, and no other job
  has either. Advice takes nobody off a job that's still there.
- An attendant is only sent to a job if they can reach it by the step-free route before the same advice
  has it end, and nobody who's left free would be sooner. A walk that's revised later may still make
  them late.
- A job is only listed as unstaffed if nobody who's left free would be in time.
- Advice leaves nobody at a coupling or a dividing whose trains are all in and have stood for the
  dwell, or at a dividing that has only one portion left.
- When a portion is reported out and another remains, everyone who had a job for the service still has
  it, under the name of the first remaining portion.

## What's only tested

- No movement waits longer than it has to, and the plan is a good one. The search isn't exhaustive.
  For three trains it finds the best plan at least 9 times in 10, and is within about 1% of the best
  on the whole. That's 17 times in 20 if one of them divides, and 3 times in 4 if they have to wait
  for their way out to open, with the same 1%.
- A service that's due two hours or more after the others could have gone changes neither their plan
  nor what's said of them, unless a coupling is waiting that long for a partner. That's tested on
  random days for services that are over five hours away, and in one case at exactly two hours.
- Nobody is sent to another platform when holding their train for their own would give every train
  the same times.
- Of the trains that could leave in the same second but need the same track, the one with the most
  riders and boarders goes first, then the one that's timetabled first, and then the one at the
  lower-numbered platform. That's for the services that are in, or are within the lookahead.
- Couplings nearly always get through. On crowded random days where some plan would get them all out,
  the advice jams less than 1 time in 100 under the default policy, and more often with a short
  lookahead. A jam shows as services with no exit, and calling off couplings clears it.
- A train whose way out is blocked is still brought in, and strands no other. For three trains, the
  search needlessly leaves one outside at most 1 time in 50, and strands one at most 1 time in 500.
- When somebody has to be stranded, it's the fewest people. That's tested for up to five trains that
  want one platform, and for two of which one has to be kept from leaving.
- The more important jobs are staffed first.
- A train that divides goes where the most portions can leave, and each portion's people are weighed
  by its own lateness.
- Only tests cover when else a delay is due to be announced, the order of a service's announcements,
  all wording, which reason a refusal gives, and the C++ wrapper.
- Every call returns, and the library never panics. Indexes and arithmetic are checked at run time,
  and a failed check ends the process.

`stet test --scripts` runs the tests. They play random days at random stations, under the default
policy and random ones, against a separate record of the rules. Some of those days have trains that
divide, and lifts that fail and are mended. They also play a whole disrupted day from C++.

## Changing it

[NOTES.md](NOTES.md) numbers the rules that must always hold, and has the decisions that the spec
left open. The calls are in [reassigner.stet](reassigner.stet), and the top of
[src/planning.stet](src/planning.stet) says how a plan is made.
