# Station Platform Reassigner

A library for a C++ training simulator. The simulator keeps the trains and signals, and reports
revised times and blocked tracks. The library decides whether to hold each train outside or change
its platform, and returns assignments, staff moves, and announcements in Japanese and English.

## Running it

    stet build --lib c reassigner.stet -o dist/c
    c++ -std=c++17 -iquote dist/c hosts/cpp/example.cpp dist/c/libreassigner.a -o dist/example
    dist/example

This prints:

    90: Shinano 7 will now leave from platform 2, not platform 1. Please cross the bridge. The step-free route takes about 4 minutes.
    It leaves at 330.

Start from [example.cpp](hosts/cpp/example.cpp), and copy [reassigner.hpp](hosts/cpp/reassigner.hpp)
into your program. Build [demo.cpp](hosts/cpp/demo.cpp) the same way to watch a bad morning at a
six-platform junction. dist/c/reassigner.h documents every type and call.

## Calling it

Make a `Desk` from a station: its platforms, the routes between lines and platforms, and the
step-free walk between each pair of platforms. Platforms, lines and crossings are all numbered
tracks, and two routes cross if they share one. Times are seconds on your own clock.

| Call | When |
|-|-|
| `add` | For each service: one train, or several that couple. A whole day can be added at once. |
| `add_dividing` | For each train that comes in as one and leaves as several. |
| `revise_arrival`, `revise_departure` | A time has changed. An arrival is at the home signal. |
| `block`, `unblock` | A track is blocked until a time or until further notice, or is open again. |
| `revise_walk` | The step-free walk between two platforms has a new time, as when a lift fails or is mended. |
| `report_entry`, `report_departure` | A train has been signalled in, as advised or not, or has left. |
| `uncouple`, `cancel` | A coupling or a service is called off. To amend a service, cancel it and add it again. |
| `place_attendant`, `dismiss_attendant` | Roving staff come on or go off duty. |
| `advise` | Every few seconds, and after each entry. |

Each piece of advice has a fresh assignment for every service: its platform, when to signal each
train in, and when it leaves. It also has the announcements and staff moves that are due, each of
which is given only once, and lists as unstaffed the jobs that no free attendant can reach before
they end. A report that makes no sense throws `Refused`, as does a name that isn't UTF-8.

A cancellation is announced once the timetabled departure is within the lookahead, so add an amended
service before the next advice. If its passengers had been told of a platform change, a delay or a
suspension, it takes that over. It may then have only trains of the cancelled service, and is
otherwise refused as `cancellation_unannounced`.

An entry or a departure is refused as `implausible_time` if it's dated more than 600 seconds after
the last advice, or more than 3,600 before it, and no other reason applies. Before the first advice,
any time is believed.

The plan aims to get the most services out, then the most trains in, and then to lose passengers the
least time. It adds up the riders' wait outside, everyone's lateness at departure, and what a change
costs the waiting crowd. Every wait with no end, outside or for a departure, is counted as lasting
until one and the same moment, long after any that has an end. So when somebody has to be stranded,
the plan looks to strand the fewest people, counting riders who are left outside for both waits. Of
two equal crowds, it's the one that's due later. A `Policy` tunes the rest:

| Field | Default | Meaning |
|-|-|-|
| `change_seconds` | 60 | What a change costs each waiting passenger, on top of the walk. |
| `bridge_seconds` | 180 | What the bridge costs each of them, on top of that. |
| `settle_seconds` | 90 | How long the plan has to keep to a change before it's announced. A delay that won't settle is announced after three times this. |
| `notice_seconds` | 300 | How long before their train a moved crowd should be at its new platform. |
| `lookahead_seconds` | 1800 | Later services, and any that are two hours away, are only planned first come, first served. |

On the test machine, advice took 0.1 ms for a day's 378 services at the demo's junction, and 0.1 s
for 3,000 services at a jammed station of 20 platforms. There it takes several times as long while a
coupling waits for a partner that's most of a day late. Dividing every one of those services in
three made it 0.4 s. Keep track numbers low, since numbers near 60,000 made advice at the junction
20 times slower.

### Trains that divide

List two or more portions in leaving order, as [dividing.cpp](hosts/cpp/dividing.cpp) does:

    // Id, names, metres, riders, boarders, line out, departure.
    reassigner::Portion front{1, "しおかぜ1号", "Shiokaze 1", 180, 280, 90, coast, 500};
    reassigner::Portion rear{2, "いしづち1号", "Ishizuchi 1", 100, 120, 30, hills, 520};
    // Portions in leaving order, line in, arrival, platform, dwell.
    desk.add_dividing({{front, rear}, in, 400, 1, 60});

The service has one assignment, with one entry. Its `train` and `exit` are those of the first
remaining portion, and `reassigner::rear_portions(assignment)` gives the `train` and `exit` of each
one behind it. Any portion's id names the whole service, except in `revise_departure` and
`report_departure`, which are about that portion alone. The platform is held until the last has
left. Fewer than two portions are refused, as `too_few_portions` if no other reason applies. An
attendant is sent for the duty `divide`.

A simulator with no dividing trains needs no change, but has to be compiled against the new header.

### A lift out of order

    desk.revise_walk(1, 2, 400);  // Two platforms in either order, and 0 to 65,535 seconds.

The new time holds in both directions until it's revised again. The plan, platform changes and
attendants all go by it, and the revision isn't itself announced. A number that isn't a platform's
is refused as `unknown_platform`, and otherwise one platform twice is `same_platform`.

Passengers or an attendant who hadn't finished that walk at the last advice take the new time from
when they set off, if it's longer, and the passengers' train waits for them. A shorter time never
hurries them, since they may be on the ramp.

## What's proved

These hold for every call that returns, under any policy. They're claimed of `Desk` in
[reassigner.stet](reassigner.stet), in the terms of [src/rules.stet](src/rules.stet) and
[src/reports.stet](src/reports.stet). Three limits apply to them all:

- The rules for trains bind the plan, and not the signaller. A reported movement is believed even if
  it's early, over a blocked track or into too short a platform.
- The desk only knows what's reported. A cancelled train no longer counts, even if it's standing at a
  platform, so block that platform until it has gone. If you amend it, report its entry again.
- What's proved of an announcement is its `train` and its `news`. Its words are only tested.

**The desk's record**

- A station is accepted just if no platform or route is listed twice, each route touches one platform
  and no other, and there's one walk for each pair of platforms and no more. A route that you left
  out isn't noticed.
- A report is accepted just when it fits the record and, for an entry or a departure, the limits on
  its time that are given above. It stores what it was given, and alters nothing else. A call that's
  refused changes nothing.
- A walk can be revised just if two different platforms are named. It then has the new time in both
  directions. Nothing else ever changes the station, and revising a walk to the time that it has
  changes nothing at all.
- Passengers or an attendant who hadn't finished a walk at the last advice take its revised time, if
  that's longer. That holds even while their service is cancelled. A revision never shortens a walk
  that someone was sent on, reopens one that's over, or alters anything else in the record.
- No two trains share an id, and nor do two attendants.
- A reported movement keeps its tracks until the station's margin after it ends.

**Trains**

- A train is only sent to a platform that suits it: one that has routes in and out for it, and is long
  enough for it and all that couples to it. One that divides needs room, and a route out, for every
  remaining portion.
- Two services are never given a platform at once. Only trains that were added as one service share
  one.
- Portions are planned to leave in the listed order, each once those ahead have cleared the platform.
  No other train is given that platform until the last has.
- No movement is planned in the past, or over a track that's still blocked or in use. Planned movements
  that share a track are at least the margin apart, including those of trains that couple or divide.
- No train is planned to pass one that's ahead of it on its line, going by expected arrival. A train
  that has to follow a partner in from the same line counts as behind it, however late that is.
- No service or portion is planned to leave before its own timetabled or revised time, or before all
  of the service's trains are in and have stood for the dwell.
- Nothing is left out of the plan that could still move: a service or next portion that could leave,
  or a train at the head of its line that could join its partners or get through a free platform.
- Every service and portion has a departure if each block has an end, no coupling is still to be made,
  and no train was let into a platform that doesn't suit it. Neither this rule nor the last says how
  soon, so a needless wait of hours would meet them.

**Passengers**

- No departure, of any portion, is scheduled before passengers can finish the step-free walk of
  every change that has been announced, and of one that's still to be. That holds if a walk gets
  longer while they're on it.
- The desk remembers the announced changes and each train's last delay, even if the service is
  amended, until the train leaves or its cancellation is announced.
- A platform change is announced just when the train has been signalled in, or else when the plan has
  kept to it for the settling time and passengers need to set off. They're never sent to a platform
  that doesn't suit the train, even if it's there. A later plan may still move them again.
- A cancellation is announced once, in the first advice that has its timetabled departure within the
  lookahead. Cancellations come before any other news, in the order that they were made. Nothing is
  said if all of a service's trains were added again. A train that divides goes by the earliest
  departure of the portions that weren't.
- A platform, a delay or a suspension is only announced if the same advice shows it. A delay counts
  from the timetabled departure: a portion's own, or an amended service's new one.
- If passengers were told that their train is suspended, or two minutes or more later than it now is,
  that's corrected once its departure is within the settling time. That holds for each portion, and
  for each train of a coupling. The train doesn't wait for them to come back.
- Once the timetabled departure is within the lookahead, no piece of advice leaves passengers with
  news that has been wrong in every piece for three settling times. It's wrong if it's out by two
  whole minutes or more, or about whether the train is suspended. That too holds for each portion and
  each train of a coupling. An amendment starts the count again.

**Attendants**

- Each job that the plan calls for has one attendant or else is listed as unstaffed, and no other job
  has either. Advice takes nobody off a job that's still there.
- An attendant is only sent to a job if they can reach it by the step-free route before the same advice
  has it end, and nobody who's left free would be sooner. A walk that's revised later may still make
  them late.
- A job is only listed as unstaffed if nobody who's left free would be in time.
- Advice leaves nobody at a coupling or a dividing whose trains are all in and have stood for the
  dwell, or at a dividing that has only one portion left.
- When a portion is reported out and another remains, everyone who had a job for the service still has
  it, under the name of the first remaining portion.

## What's only tested

- That no movement waits longer than it has to, and that the plan is a good one. The search isn't
  exhaustive. For three trains it finds the best plan at least 9 times in 10, and is within about 1%
  of the best on the whole. That's 17 times in 20 if one of them divides, and 3 times in 4 if they
  have to wait for their way out to open, with the same 1%.
- That a service that's due hours after the others could have gone changes neither their plan nor
  what's said of them, unless a coupling is waiting that long for a partner.
- That nobody is sent to another platform when holding their train for their own would give every
  train the same times.
- That of the trains that could leave in the same second but need the same track, the one with the
  most people goes first, then the one that's timetabled first, and then the one at the
  lower-numbered platform. That's for the services that are in, or are within the lookahead.
- That couplings get through. On crowded random days where some plan would get them all out, the
  advice jams less than 1 time in 100 under the default policy, and more often with a short lookahead.
  A jam shows as services with no exit, and calling off couplings clears it.
- That a train whose way out is blocked is still brought in, and strands no other. For three trains,
  the search needlessly leaves one outside at most 1 time in 50, and strands one at most 1 time in
  500.
- That when somebody has to be stranded, it's the fewest people. That's tested for up to five trains
  that want one platform, and for two of which one has to be kept from leaving.
- That the more important jobs are staffed first.
- That a train that divides goes where the most portions can leave, and how its people are weighed.
- When else a delay is due to be announced, the order of a service's announcements, all wording, which
  reason a refusal gives, and the C++ wrapper.
- That every call returns, and that the library never panics. Indexes and arithmetic are checked
  at run time, and a failed check ends the process.

The tests play random days at random stations, under the default policy and random ones, against a
separate record of the rules. Some of those days have trains that divide, and lifts that fail and
are mended. They also play a whole disrupted day from C++. [NOTES.md](NOTES.md) has the decisions
that the spec left open.
