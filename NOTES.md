# Notes

## Rules that must always hold
Each rule about a train holds for each portion of one that divides. Comments in the code cite these numbers.

**Trains**

1. A train is only sent to a platform that it can reach and leave, and that's long enough for it and all that couples to it or has yet to divide from it.
2. Two trains are never given the same platform at once, unless they're planned to couple or are portions of one train. No portion is planned to leave before the one ahead of it has cleared the platform, and no other train is given that platform until the last has.
3. Once I'm told that my platform has changed, my train doesn't leave before I can get there without steps, even if a lift fails while I'm on my way. It waits there even if it's amended, unless I'm told of another change or of its cancellation.
4. No train is sent over a blocked track, or across the path of another.
5. My train never leaves early, or before it has stood long enough for me to board.
6. No train is planned to pass one that's waiting ahead of it on the same line.
7. My train isn't left waiting until further notice without cause: a block that has no end, a platform that doesn't suit it, or a partner, a portion ahead or another train that is itself left waiting.
8. My train is never held for a service that's hours away, which means two hours or more, unless a coupling is waiting for it.

**Passengers**

9. I'm never sent to a platform that doesn't suit my train. I'm not told of any other platform change until it has settled, and I'm always told once the train is on its way in.
10. I'm not sent to another platform when holding my train for mine would give every train the same times.
11. If I was told that my train is late or suspended, it doesn't leave two minutes or more sooner than that without my being told.
12. Once my train's timetabled departure is within the lookahead, what I was last told is never left two minutes or more wrong for longer than three settling times, however the estimate wobbles. That holds for each train of a coupling, by what its own passengers were last told.

**Attendants**

13. I'm never sent to a job that the same advice shows will be over when I get there.
14. A job is never left unstaffed while an attendant is left free who could reach it in time.
15. I'm never kept at a coupling or a dividing that's done.

**The station**

16. Revising one walk alters no other, and a revision that's refused changes nothing.

## Other rules
- A block starts when it's reported, and one with an end time lifts itself. Future works can't be booked. A train can't leave a blocked platform.
- A revised walk holds in both directions until it's revised again, for the plan, for when a platform change falls due and what it says, and for attendants. It crosses the bridge just if it did before. The revision isn't announced, but a delay that it causes is, like any other.
- A revision that names anything but a platform is refused as `unknown_platform`. Otherwise one that names a platform twice is `same_platform`.
- A revision has no time of its own, so it counts from the last advice. A passenger's or an attendant's walk that wasn't over by then takes the new time from its start, if that's longer, and any walk that follows it is put back. That includes the passengers of a cancelled service, in case it's amended. No walk that has been announced, or that an attendant has been sent on, is ever shortened, and one that's over stays over. The change isn't announced again, and the attendant keeps their job and gets no new move, even if they'll now be too late.
- Trains on a line come in by expected arrival, and on a tie in the order that they were added, even once they're uncoupled. One that has to follow a later partner in from the same line counts as arriving with it. A waiting train doesn't stop departures onto its line, so a single-track line is taken to have a loop at the home signal.
- If trains on two lines could come in at the same second, and nothing is gained either way, the lower-numbered line goes first.
- When several trains could leave in the same second but need the same track, the one with the most riders and boarders goes first, then the one that's timetabled to leave first, and then the one at the lower-numbered platform. A coupling counts all its trains, and a portion only itself. Portions keep their listed order. A service that's still outside and beyond the lookahead may be shown out of that order until it comes within it.
- A train that's overdue and hasn't been reported in is taken to be waiting at the signal.
- Trains that couple come in in the order that they were listed. One that's let in out of turn takes the next place in the formation.
- A dividing service has two or more portions, and can't also couple. One with fewer is refused as `too_few_portions` if no other reason applies, so one with none is `no_trains`. It comes in as one train, and any portion's id names it. Uncoupling it is refused as for a train with no partner: `no_partner` while it's outside, and `already_in` after.
- A platform suits a dividing service if it's long enough for all its remaining portions, with a route in, and a route out for each. No portion is planned to leave one that doesn't.
- Portions leave in the listed order, so if one can't leave, neither can those behind it. Each waits for the dwell. A departure is revised or reported for the named portion alone. One that's reported out of turn is believed, and the rest keep their order. The desk forgets a portion that has left.
- The library never calls off a coupling. If waiting for a partner jams the station, the services get no exit until the caller uncouples them.
- Getting every service and portion out, and then every train in, comes before any saving of time. After that, a wait with no end counts as a very long one, by the rule in README.md. Each portion's people are weighed by its own lateness. A train whose way out is blocked is still brought in if that strands nobody else within the lookahead. The search can miss a way to do either, and README.md says how often.
- Only services that are due in less than two hours are weighed against each other, however long the lookahead is. One that's due hours after the others could have gone changes neither their plan nor what's said of them, unless a coupling is waiting that long for a partner.
- A train is held for its passengers' platform if each of its movements could start there at the same second, and leave every other train its times. The plan is then made again, so a train may go sooner. Beyond the lookahead, that's only done once the passengers would need to set off.
- A service whose timetabled platform is too short or out of reach is moved. One that no platform suits is refused.
- While a service stands at a platform that doesn't suit it, no change to that platform is announced or begins to settle, and no attendant is sent on account of one. Its passengers stay where they are, and hear of the suspension. It only has a coupling or dividing job if that's the platform where they're waiting. If an uncoupling or a portion's leaving makes the platform suit it, the next advice announces the change. A block doesn't make a platform unsuitable.
- An entry is refused if there's no such route, another service is standing there, or the train's partner is at another platform. So report a departure before the entry that follows it.
- A cancellation is announced once, in the first advice that has the timetabled departure within the lookahead. It needs no settling. Cancellations come before that advice's other announcements, in the order that they were made. A train that's added again before then is left out, and if none is left, nothing is said. Cancelling a dividing service calls off all its remaining portions, and goes by the earliest timetabled departure of those that the announcement names.
- A dividing service's platform change is announced once, naming all its remaining portions. Each portion's delay or suspension is announced separately, against its own timetable, and names it alone. Those come after the platform change, in the listed order.
- If a platform change, a delay or a suspension had been announced for a cancelled service, one that's added with any of its trains takes over what its passengers were told: where they are, when they'll all be there, and the last delay. That holds even if the news was since taken back, and again if the new service is amended in turn. It may then have only trains of that cancelled service, or it's refused. News that was still settling starts again.
- A service can be amended to or from a dividing one. News of any portion counts as news of the service, even once that portion has left or been added again. Each new departure takes over the last delay announced for its first train. If another of its trains was said to be later than that, rule 11 still holds for it: the delay is announced after all, once the departure is within the settling time. Once that train is uncoupled or becomes the first, its own last delay counts again, and a difference from it begins to settle.
- If nothing had been announced, or once the cancellation has been, an added service is a new one, with its passengers at its timetabled platform.
- A delay is announced once it differs by two minutes from the last one announced, has held for the settling time, and the timetabled departure is within the lookahead. It holds from the first advice that shows it, while it stays within a minute of that figure, or grows no faster than the clock as an overdue train's does. It's an estimate, and the train may leave sooner. If it would do so within the settling time, that's announced at once. The end of a suspension has to settle like a delay, unless the train is to leave within the settling time.
- A delay that won't settle is announced as it stands once every piece of advice for three settling times has differed by two minutes or more from what was last said, and the timetabled departure is within the lookahead. A suspension differs from any delay. The count starts again after each announced delay or suspension, and after an amendment.
- Attendants are sent to couple trains, then to divide them, then to guide a moved crowd, then to help it board. Each job gets the free one who can be there soonest, if that's before it ends. The very second that it ends is too late. No train waits for an attendant.
- Guiding ends when the slowest passenger reaches the new platform. Boarding ends at the planned departure. A dividing service has one boarding job, which lasts until its last planned exit. A moved crowd's jobs outlast its first portion, even if nobody is to board the rest. Coupling ends when the last train has stopped and stood for the dwell, by the reports and the same advice's plan, whether or not the service can leave. From that second it's neither staffed nor listed. It has no end while the last train is outside with no planned entry.
- Dividing is needed once the train is in, or is planned in within the notice time, at the platform where its passengers are waiting. It ends when the train has stopped and stood for the dwell, or only one portion remains.
- A job that no free attendant can reach in time is listed as unstaffed, uses nobody up, and is considered afresh in each piece of advice.
- Nobody is taken off a job, even if the plan changes while they walk. They're free once the job itself is gone, as boarding is when a service is suspended. A job is named after its service's first train, and stays with its attendant if that changes, as when the first portion leaves. After an uncoupling, a guide or a helper stays with the train that was named.
- The clock may not go back, so a run past midnight keeps counting.
- Two movements over one track never start in the same second, even if the route and the margin take no time.

The owner has decided these:
- If the signaller puts a train where the library never would, the report is believed, since the train is really there. The platform is kept from other trains, and if it's too short or has no way out, no further move is planned for that train.
- When a platform changes twice, the slowest case is assumed: passengers finish the first walk, and then begin the second.
- A station has to give a step-free route for each pair of platforms. A lift that's out of order is reported by revising that walk's time.
- A train doesn't wait for passengers who were told that it would be later. It leaves as soon as it can, even in the second that the correction is made.
- A train that's due before its own first partner on the same line is taken to be behind it, so other trains are planned in ahead of it. Once it's uncoupled, its own time counts again.
- A train that can't leave may take a platform that's needed beyond the lookahead, in the hope that the block will lift. If it doesn't, the later service is stranded.
- Couplings may sometimes jam, and README.md says how often. A jam among services beyond the lookahead can get a nearer one announced as suspended, until they come into view and it's solved.
- An amendment's new timetabled departure isn't announced, since the simulator shows the timetable itself. The last delay is carried over in minutes, and rule 11 counts from the new time.
- A coupling that's made of former portions takes over the last delay of its first train, and not the longest of their delays.
- When a walk is revised while people are on it, the slowest case is assumed, and a mended lift shortens nobody's walk. So a mistyped time can't be taken back for those people, though their train can still be reported out.
- On the other questions in REVIEWS.md's two reviews of 2027-01-09, the behavior that they describe stands, except where rule 12 and the order of leaving changed it.
