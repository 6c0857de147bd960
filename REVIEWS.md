# Reviews

## 2027-01-09, of fadcc6d

### What was tried
All from a C++ caller that isn't committed, apart from the project's own tests under new seeds.

- 16,000 runs of 200 random calls, with times near 2^31 and 2^32, and 0 or 65,535 for walks, routes,
  crowds and the policy. 1,000 of them had the sanitizers on. No crash, leak or repeated announcement.
- Empty, huge and malformed names, advice that outlives its desk, and four desks on four threads.
- About 200,000 small days, each planned with and without a service that's hours away (bug 1).
- 8,000 days on which the advice was followed to the second. No plan that got every train out jammed.
- README.md's figures for the search and for jams, on other seeds. All held but one (bug 3).
- 3,000 services at 20 platforms: all overdue, with couplings, with most ways out blocked, with the
  longest lookahead, and with every walk at 0 or 65,535. Advice took at most 0.8 s, and 3 s for 10,000.
- The gaps in README.md and NOTES.md that are listed below.

No unsafe plan was seen.

In the cases below, platforms are 250 m long and 240 seconds apart over the bridge. Lines 10 to 14
each have a 30-second route to every platform, with no crossings. The margin is 15 and the policy is
the default. Unless it says otherwise, a train is 100 m long, with 100 riders, 100 boarders and a
dwell of 60. Advice is asked for every 10 seconds from 0.

### Bugs

**1. A service that's eight hours away can get a near one announced as eight hours late, or suspended.**
There's only platform 1. Add these in order, and block line 13 until further notice.

| Train | From line | Arrives | Riders | To line | Departs |
|-|-|-|-|-|-|
| 1 | 10 | 600 | 10 | 12 | 1,000 |
| 2 | 11 | 100 | 500 | 12 | 200 |
| 3 | 10 | 400 | 500 | 12 | 700 |
| 4 | 11 | 100 | 100 | 13 | 300 |
| 5 | 10 | 30,000 | 100 | 12 | 30,200 |

- Right: trains 1 to 4 get the same plan with train 5 as without it. README.md says "Services that are
  hours away don't change it", and no coupling is waiting. Without train 5, train 2 enters at 1,045 and
  leaves at 1,135, and is announced as about 15 minutes late.
- Seen: advice at 0 holds train 2 outside until 30,245, though the platform is empty from 1,045 to
  30,000 and its routes are open. Advice at 90 says "Train 2 will leave about 502 minutes late."
  If the advice is followed, it leaves at 360.

It can be suspended instead. With the same station, block line 12 until further notice. As (line in,
arrival, line out, departure), add 1 (10, 700, 13, 1,100), 2 (11, 100, 13, 200), 3 (11, 200, 12, 400)
and 4 (10, 600, 13, 800), each with 500 riders, and then train 5 as above. Without train 5, train 2 is
planned out at 1,235. With it, train 2 has no platform, and advice at 90 says "Train 2 will not leave
until further notice."

Of 15,000 random days of four to eight services at two or three platforms, a distant service changed
the plan on 75 with a way out blocked. It did on 9 of 15,000 with couplings and no block at all, and on
one of those five services were announced as over 490 minutes late. It didn't on 24,000 days at the
demo's junction.

**2. A crowd is sent over the bridge for nothing, when holding its train gives the very same times.**
There are platforms 1 and 2. Train 1 has 900 riders, is reported into platform 1 from line 10 at 0, and
departs by line 11 at 600. Train 2 has 20 riders and 50 boarders, is due from line 11 at 599, is
timetabled at platform 2, and departs by line 12 at 900.

- Right: hold train 2 until 645, and bring it into platform 2, which is free throughout. That's the
  advice if it's due at 600. Weighing a wait against the bridge is the library's job in SPEC.md. The
  search needn't find the best plan, but nobody gains a second from this change.
- Seen: train 2 enters at 645 and leaves at 900 all the same, but at platform 1. Advice at 110 says
  "Train 2 will now leave from platform 1, not platform 2. Please cross the bridge."

**3. A figure in README.md only holds for its test's seed.** This one is slight. In src/search.tests,
give "the search usually finds the best plan for three trains when one divides" the seed 77 and 3,000
rounds. README.md says that the search is within 1% of the best. It was 1.15% worse: 608,684,373
against 601,752,134.

### For the owner to decide
Each was seen, and may be deliberate.

1. **Should cancelling a train that's standing free its platform at once?** Train 1 stands at platform
   1 until 900. Cancel it at 100, and a train that's due there at 200 is sent in, though nothing has
   been reported out. Amending does the same, since that's a cancel and an add: the desk takes train 1
   to be outside again, and plans it in at 345. The caller has to block the platform or report the
   entry again, and only a comment on `cancel` hints at that.
2. **Should the end of a suspension be announced at once?** NOTES.md can be read as saying so. It only
   is if the train is about to leave. A suspended train that departs at 800, and whose line is opened at
   200, is announced as on time at 290.
3. **May a crowd be moved and moved back, with no new report?** On 18 of the 8,000 days, a train's
   platform changed twice although the advice was followed exactly. On one, passengers were sent on a
   400-second walk at 150 and sent back at 250, and their train left 150 seconds late for it.
4. **Should a mistyped walk be final?** This is NOTES.md's open question. With a change announced at
   90, revise the walk to 40,000 and at once to 400. The train keeps its platform until 40,090, and is
   announced as 664 minutes late.
5. **Should a long walk that doesn't cross the bridge be mentioned?** Revise one from 20 seconds to 600.
   The train waits, but the platform change gives no time, so nobody is told that it takes ten minutes.
6. **Should a job be handed on when its attendant can no longer be in time?** One is sent at 100 to a
   dividing that ends at 490, and the walk is then revised to 900. A second attendant who's free on that
   very platform isn't sent, and the job isn't listed as unstaffed.
7. **Should any time be believed before the first advice?** An entry from line 10 that's mistyped as
   86,400 closes that line for a day, and can't be taken back. Later, a departure at 100 is accepted for
   a train that entered at 500.
8. **May a train that can't leave strand a later one?** You've decided that it may. At a single
   platform, one whose way out is blocked comes in at 100, and one due at 3,000 gets no platform.

## 2027-01-09, a second review, of f3e183e

The code hasn't changed since the review above, so its bugs and questions still stand. This one looked
at who's made to wait when somebody has to, and at how a host might use the library.

### What was tried
From C++ callers and a copy of the search's tests, none of them committed.

- 10,000 small days with a way out blocked, each compared with first come, first served (bug 1).
- Backlogs after a block, 240 of them at random, with the platforms listed in both orders (bug 2).
- README.md's figures for the search, with blocks that have an end. Most held, or nearly (bug 2).
- 1,600 disrupted two-hour spells at the demo's junction, with the advice followed to the second. None
  jammed, no train was said to be suspended, and none left two minutes later than it was last said to.
- A desk handed between 20,000 threads, a global one, a fork, a 64 KB stack, and 30 days on one desk.
  No crash, and memory stayed level. The example also builds as C++20, statically and as a shared object.
- Amendments that change the platform or add a partner, and arrivals that are revised every minute.

No unsafe plan was seen. The cases use the station, trains and advice of the review above, and the
advice is followed.

### Bugs

**1. When one of two trains has to be stranded, the one that's full and already waiting is chosen.**
There's only platform 1. Block it until 110, and block line 12 until further notice.

| Train | From line | Arrives | Riders | To line | Departs |
|-|-|-|-|-|-|
| 1 | 10 | 100 | 900 | 12 | 300 |
| 2 | 11 | 1,500 | 0 | 12 | 1,700 |

- Right: bring train 1 in at 110, as is advised without train 2. Neither can leave, and only one can
  come in, so what's left to weigh is the riders' wait outside. README.md says that the plan "aims to
  lose passengers the least time".
- Seen: train 1 gets no platform. The platform stands empty for 23 minutes, and is then given to the
  empty train. The 900 riders stay outside until further notice.

The platform needn't be blocked. Without that block, advice at 100 has train 1 enter at once. If it
hasn't been reported in a second later, advice at 101 takes its platform away for train 2.

It also decides which train runs. There are platforms 1 and 2, but line 13 only reaches 1, and line 14
only reaches 2. Block line 12 until further notice, and line 11 until 600. As (line in, arrival,
platform, line out, departure), add 1 (10, 100, 1, 12, 300), 2 (10, 200, 1, 13, 400) and
3 (11, 200, 2, 14, 400). Give one of trains 2 and 3 900 riders, and the other no riders or boarders.
Whichever is full, advice at 90 says that it "will not leave until further notice", and the empty one
has a departure. If the full one is train 2, it never gets in. Both could have left, with train 1 held
until train 3 had gone.

Of 5,000 random days at the demo's junction with the main line out blocked, 86 left more riders outside
than first come, first served did, for the same number of trains. 59 left fewer.

**2. Trains that wait for the same way out leave in the order that their platforms were listed, whoever
is on them.** There are platforms 1 and 2, and line 12 is blocked until 1,000. Both trains are due at 0.
Train 1 has no riders or boarders, comes from line 10 to platform 1, and departs by line 12 at 1,000.
Train 2 has 900 riders, comes from line 11 to platform 2, and departs by line 12 at 200.

- Right: train 2 leaves at 1,000, and train 1 at 1,045. README.md says that the plan weighs "everyone's
  lateness at departure". That's the advice if the same station is given with platform 2 listed first.
- Seen: the empty train leaves at 1,000, and 1,000 people who are 13 minutes late wait until 1,045.
  With four such empty trains standing at platforms 1 to 4, and the full one at 5, they wait until 1,180.

The search needn't be exhaustive, but README.md says that for three trains it finds the best plan at
least 9 times in 10. In src/search.tests, run "the search nearly always finds the best plan for three
trains" with the seed 5, 1,000 rounds, and `main_out` closed until 1,200. It finds the best plan 353
times, against 952 with no block. The total is still within 1%.

### For the owner to decide
Each was seen, and may be deliberate.

1. **May a train that's ready be passed by every later one?** At four platforms, block line 12 until
   900. Train 1 comes from line 11 to platform 4 at 0, and departs by line 12 at 120. Forty more come
   from line 10, one a minute from 60, to platforms 3, 1 and 2 in turn, and each departs by line 12 two
   minutes after it's due. All forty leave before train 1, which goes at 2,790. With the platforms listed
   in reverse, it goes at 900. The total time lost is about the same, so nothing rules this out.
2. **Should a large delay go unannounced because its estimate wobbles?** A train departs at 200, and its
   arrival is revised every minute from 0, to 1,300 and 1,480 in turn. Every piece of advice has it at
   least 19 minutes late, but by 1,300 nothing has been announced.
3. **Should passengers be told when a cancelled train runs after all?** They're sent to platform 2 at
   90, and hear "will not run" at 400. Platform 1 is opened and the train is added again. It leaves from
   platform 1 at 700, and nothing more is said.
4. **Should a late train be able to gain a partner?** Once its delay has been announced, amending it to
   a coupling is refused. The only way is to let the desk announce "Train 1 will not run", and then add
   it. Passengers next hear that it will leave about 9 minutes late.
5. **What should amending a service's platform do?** If nothing has been announced, a train that's
   amended at 100 from platform 1 to 2 leaves at 200 with no announcement, though the walk takes 240
   seconds. If a delay has been announced, the new platform is ignored, and the train uses platform 1.
6. **Should a suspended train's passengers be moved?** With its platform and its way out both blocked,
   they hear "will not leave until further notice" at 90. At 460 they hear "will now leave from platform
   2 … Please cross the bridge", which sounds as if it's running again. It still has no departure.
7. **Should boarding hold an attendant for hours?** One is sent at 90 to help a moved crowd board a
   train whose way out is blocked until 7,200. A coupling at 2,100 is then listed as unstaffed.
8. **Should a walk of 0 seconds over the bridge give a time?** It's announced as "about 0 minutes".
