# Station Platform Reassigner

A library for a C++ training simulator. The simulator keeps the trains and signals, and reports
revised times and blocked tracks. The library decides whether to hold each train outside or change
its platform, and returns assignments, staff moves, and announcements in Japanese and English.

## Running it

    stet build --lib c reassigner.stet -o dist/c
    c++ -std=c++17 -iquote dist/c hosts/cpp/example.cpp dist/c/libreassigner.a -o dist/example
    dist/example

This prints:

    90: Shinano 7 will now leave from platform 2, not platform 1. Please cross the bridge. The step-free route takes about 4 minutes.
    It leaves at 330.

Start from [example.cpp](hosts/cpp/example.cpp), and copy [reassigner.hpp](hosts/cpp/reassigner.hpp)
into your program. Build [demo.cpp](hosts/cpp/demo.cpp) the same way to watch a bad morning at a
six-platform junction. dist/c/reassigner.h documents every type and call.

## Calling it

Make a `Desk` from a station: its platforms, the routes between lines and platforms, and the
step-free walk between each pair of platforms. Platforms, lines and crossings are all numbered
tracks, and two routes cross if they share one. Times are seconds on your own clock.

| Call | When |
|-|-|
| `add` | For each service: one train, or several that couple. A whole day can be added at once. |
| `revise_arrival`, `revise_departure` | A time has changed. An arrival is at the home signal. |
| `block`, `unblock` | A track is blocked until a time or until further notice, or is open again. |
| `report_entry`, `report_departure` | A train has been signalled in, as advised or not, or has left. |
| `uncouple`, `cancel` | A coupling or a service is called off. |
| `place_attendant`, `dismiss_attendant` | Roving staff come on or go off duty. |
| `advise` | Every few seconds, and after each entry. |

Each piece of advice has a fresh assignment for every service: its platform, when to signal each
train in, and when it leaves. It also has the announcements and staff moves that are due, each of
which is given only once, and lists as unstaffed the jobs that no free attendant can reach before
they end. A report that makes no sense throws `Refused`.

The plan aims to lose passengers the least time. It adds up the riders' wait outside, everyone's
lateness at departure, and what a change costs the waiting crowd. A `Policy` tunes it:

| Field | Default | Meaning |
|-|-|-|
| `change_seconds` | 60 | What a change costs each waiting passenger, on top of the walk. |
| `bridge_seconds` | 180 | What the bridge costs each of them, on top of that. |
| `settle_seconds` | 90 | How long the plan has to keep to a change before it's announced. |
| `notice_seconds` | 300 | How long before their train a moved crowd should be at its new platform. |
| `lookahead_seconds` | 1800 | Later services are only planned first come, first served. |

On the test machine, advice took 0.1 ms for a day's 378 services at the demo's junction, and 0.1 s
for 3,000 services at a jammed station of 20 platforms.

## What's proved

These hold for every piece of advice that's returned. They're stated in
[src/rules.stet](src/rules.stet), and claimed of `Desk.advise` in [reassigner.stet](reassigner.stet).

- A train is only sent to a platform that has routes in and out for it, and is long enough for it
  and all that couples to it.
- Two services never occupy a platform at once. Only trains that were added as one service share one.
- No departure is scheduled before passengers can finish the step-free walk of every change that
  has been announced, and of one that's still to be. No report but `cancel` or a departure makes
  the desk forget an announcement.
- No movement starts over a track that's still blocked, and planned movements of different services
  that share a track are at least the station's margin apart.
- No service leaves before its timetabled or revised time, or before all of its trains are in and
  have stood for the dwell.
- A platform change is only announced once the plan has kept to it for the settling time, or the
  train has been signalled in. In that case it always is.
- An attendant is only sent to a job if, by the step-free route, they arrive before the same advice
  has it end. A job is only listed as unstaffed if no attendant who's left free could do that.
- A call that's refused changes nothing.

## What's only tested

A plan that moved no train would keep those rules, so these matter too:

- That trains get through, and that the plan is a good one. The search isn't exhaustive. For three
  trains it finds the best plan at least 9 times in 10, and is within 1% of the best on the whole.
- That no train passes another on its line, and that a settled change is announced in good time.
- That a report alters nothing else in the desk's record of the trains, that arrival and stopping
  times are stored rightly, that a movement under way keeps its tracks, and that trains which couple
  come in a margin apart. The proofs take that record as given.
- Which jobs there are for attendants, and that each is either staffed or listed as unstaffed. Also
  their order, that the soonest attendant is chosen, and that they're busy just until the job is gone.
  The proofs take the desk's record of who's on duty as given, and that no two trains share an id.
- Delay announcements, all wording, the checks on a station and the C++ wrapper.
- That the library never panics. Indexes, arithmetic and the UTF-8 of names are checked at run time,
  and a failed check ends the process.

The tests play random days at random stations against a separate record of the rules, and a whole
disrupted day from C++. [NOTES.md](NOTES.md) has the decisions that the spec left open.
