# Reviews

## 2027-01-09, of fadcc6d

### What was tried
All from a C++ caller that isn't committed, apart from the project's own tests under new seeds.

- 16,000 runs of 200 random calls, with times near 2^31 and 2^32, and 0 or 65,535 for walks, routes,
  crowds and the policy. 1,000 of them had the sanitizers on. No crash, leak or repeated announcement.
- Empty, huge and malformed names, advice that outlives its desk, and four desks on four threads.
- About 200,000 small days, each planned with and without a service that's hours away (bug 1).
- 8,000 days on which the advice was followed to the second. No plan that got every train out jammed.
- README.md's figures for the search and for jams, on other seeds. All held but one (bug 3).
- 3,000 services at 20 platforms: all overdue, with couplings, with most ways out blocked, with the
  longest lookahead, and with every walk at 0 or 65,535. Advice took at most 0.8 s, and 3 s for 10,000.
- The gaps in README.md and NOTES.md that are listed below.

No unsafe plan was seen.

In the cases below, platforms are 250 m long and 240 seconds apart over the bridge. Lines 10 to 14
each have a 30-second route to every platform, with no crossings. The margin is 15 and the policy is
the default. Unless it says otherwise, a train is 100 m long, with 100 riders, 100 boarders and a
dwell of 60. Advice is asked for every 10 seconds from 0.

### Bugs

**1. A service that's eight hours away can get a near one announced as eight hours late, or suspended.**
There's only platform 1. Add these in order, and block line 13 until further notice.

| Train | From line | Arrives | Riders | To line | Departs |
|-|-|-|-|-|-|
| 1 | 10 | 600 | 10 | 12 | 1,000 |
| 2 | 11 | 100 | 500 | 12 | 200 |
| 3 | 10 | 400 | 500 | 12 | 700 |
| 4 | 11 | 100 | 100 | 13 | 300 |
| 5 | 10 | 30,000 | 100 | 12 | 30,200 |

- Right: trains 1 to 4 get the same plan with train 5 as without it. README.md says "Services that are
  hours away don't change it", and no coupling is waiting. Without train 5, train 2 enters at 1,045 and
  leaves at 1,135, and is announced as about 15 minutes late.
- Seen: advice at 0 holds train 2 outside until 30,245, though the platform is empty from 1,045 to
  30,000 and its routes are open. Advice at 90 says "Train 2 will leave about 502 minutes late."
  If the advice is followed, it leaves at 360.

It can be suspended instead. With the same station, block line 12 until further notice. As (line in,
arrival, line out, departure), add 1 (10, 700, 13, 1,100), 2 (11, 100, 13, 200), 3 (11, 200, 12, 400)
and 4 (10, 600, 13, 800), each with 500 riders, and then train 5 as above. Without train 5, train 2 is
planned out at 1,235. With it, train 2 has no platform, and advice at 90 says "Train 2 will not leave
until further notice."

Of 15,000 random days of four to eight services at two or three platforms, a distant service changed
the plan on 75 with a way out blocked. It did on 9 of 15,000 with couplings and no block at all, and on
one of those five services were announced as over 490 minutes late. It didn't on 24,000 days at the
demo's junction.

**2. A crowd is sent over the bridge for nothing, when holding its train gives the very same times.**
There are platforms 1 and 2. Train 1 has 900 riders, is reported into platform 1 from line 10 at 0, and
departs by line 11 at 600. Train 2 has 20 riders and 50 boarders, is due from line 11 at 599, is
timetabled at platform 2, and departs by line 12 at 900.

- Right: hold train 2 until 645, and bring it into platform 2, which is free throughout. That's the
  advice if it's due at 600. Weighing a wait against the bridge is the library's job in SPEC.md. The
  search needn't find the best plan, but nobody gains a second from this change.
- Seen: train 2 enters at 645 and leaves at 900 all the same, but at platform 1. Advice at 110 says
  "Train 2 will now leave from platform 1, not platform 2. Please cross the bridge."

**3. A figure in README.md only holds for its test's seed.** This one is slight. In src/search.tests,
give "the search usually finds the best plan for three trains when one divides" the seed 77 and 3,000
rounds. README.md says that the search is within 1% of the best. It was 1.15% worse: 608,684,373
against 601,752,134.

### For the owner to decide
Each was seen, and may be deliberate.

1. **Should cancelling a train that's standing free its platform at once?** Train 1 stands at platform
   1 until 900. Cancel it at 100, and a train that's due there at 200 is sent in, though nothing has
   been reported out. Amending does the same, since that's a cancel and an add: the desk takes train 1
   to be outside again, and plans it in at 345. The caller has to block the platform or report the
   entry again, and only a comment on `cancel` hints at that.
2. **Should the end of a suspension be announced at once?** NOTES.md can be read as saying so. It only
   is if the train is about to leave. A suspended train that departs at 800, and whose line is opened at
   200, is announced as on time at 290.
3. **May a crowd be moved and moved back, with no new report?** On 18 of the 8,000 days, a train's
   platform changed twice although the advice was followed exactly. On one, passengers were sent on a
   400-second walk at 150 and sent back at 250, and their train left 150 seconds late for it.
4. **Should a mistyped walk be final?** This is NOTES.md's open question. With a change announced at
   90, revise the walk to 40,000 and at once to 400. The train keeps its platform until 40,090, and is
   announced as 664 minutes late.
5. **Should a long walk that doesn't cross the bridge be mentioned?** Revise one from 20 seconds to 600.
   The train waits, but the platform change gives no time, so nobody is told that it takes ten minutes.
6. **Should a job be handed on when its attendant can no longer be in time?** One is sent at 100 to a
   dividing that ends at 490, and the walk is then revised to 900. A second attendant who's free on that
   very platform isn't sent, and the job isn't listed as unstaffed.
7. **Should any time be believed before the first advice?** An entry from line 10 that's mistyped as
   86,400 closes that line for a day, and can't be taken back. Later, a departure at 100 is accepted for
   a train that entered at 500.
8. **May a train that can't leave strand a later one?** You've decided that it may. At a single
   platform, one whose way out is blocked comes in at 100, and one due at 3,000 gets no platform.
