# Notes

## Rules that must always hold
Each rule about a train holds for each portion of one that divides. Comments in the code cite these numbers.

**Trains**

1. A train is only sent to a platform that it can reach and leave, and that's long enough for it and all that couples to it or has yet to divide from it.
2. Two trains are never given the same platform at once, unless they're planned to couple or are portions of one train. No portion is planned to leave before the one ahead of it has cleared the platform, and no other train is given that platform until the last has.
3. Once I'm told that my platform has changed, my train doesn't leave before I can get there without steps, even if a lift fails while I'm on my way. It waits there even if it's amended, unless I'm told of another change or of its cancellation.
4. No train is sent over a blocked track, or across the path of another.
5. My train never leaves early, or before it has stood long enough for me to board.
6. No train is planned to pass one that's waiting ahead of it on the same line.
7. My train isn't left waiting until further notice without cause: a block that has no end, a platform that doesn't suit it, or a partner, a portion ahead or another train that is itself left waiting.
8. My train is never held for a service that's hours away, which means two hours or more, unless a coupling is waiting for it.

**Passengers**

9. I'm never sent to a platform that doesn't suit my train. I'm not told of any other platform change until it has settled, and I'm always told once the train is on its way in.
10. I'm not sent to another platform when holding my train for mine would give every train the same times.
11. If I was told that my train is late or suspended, it doesn't leave two minutes or more sooner than that without my being told.
12. Once my train's timetabled departure is within the lookahead, what I was last told is never left two minutes or more wrong for longer than three settling times, however the estimate wobbles. That holds for each train of a coupling, by what its own passengers were last told.

**Attendants**

13. I'm never sent to a job that the same advice shows will be over when I get there.
14. A job is never left unstaffed while an attendant is left free who could reach it in time.
15. I'm never kept at a coupling or a dividing that's done.

**The station**

16. Revising one walk alters no other, and a revision that's refused changes nothing.

## Other rules
These are the ones that neither SPEC.md nor README.md gives.

**Reports**

- The clock may not go back, so a run past midnight keeps counting.
- A block starts when it's reported, and one with an end time lifts itself. Future works can't be booked. A train can't leave a blocked platform, but a block doesn't make a platform unsuitable.
- A service whose timetabled platform is too short or out of reach is moved. One that no platform suits is refused.
- A dividing service can't also couple. One with no portions is refused as `no_trains`. Uncoupling it is refused as for a train with no partner: `no_partner` while it's outside, and `already_in` after.
- An entry is refused if there's no such route, another service is standing there, or the train's partner is at another platform. So report a departure before the entry that follows it.
- A departure is believed even if it's dated before its train's entry.
- If the signaller puts a train where the library never would, the platform is kept from other trains. If it's too short or has no way out, no further move is planned for that train.
- A partner that's let in out of turn takes the next place in the formation. A portion that's reported out of turn is believed, and the rest keep their order. The desk forgets a portion that has left.

**The plan**

- Trains on a line that are expected at the same time come in in the order that they were added, even once they're uncoupled. One that has to follow a later partner in from the same line counts as arriving with it, until it's uncoupled.
- A waiting train doesn't stop departures onto its line, so a single-track line is taken to have a loop at the home signal.
- A train that's overdue and hasn't been reported in is taken to be waiting at the signal.
- If trains on two lines could come in at the same second, and nothing is gained either way, the lower-numbered line goes first.
- In the order of leaving, a coupling counts all its trains' people, and a portion only its own. A service that's still outside and beyond the lookahead may be shown out of that order until it comes within it.
- Two movements over one track never start in the same second, even if the route and the margin take no time.
- Trains that couple come in in the order that they were listed. The library never calls off a coupling.
- A jam among couplings beyond the lookahead can get a nearer service announced as suspended, until they come into view and it's solved.
- A train whose way out is blocked is still brought in if that strands nobody else within the lookahead. It may take a platform that's needed beyond the lookahead, in the hope that the block will lift. If it doesn't, the later service is stranded.
- A lookahead of more than two hours still decides what's announced, though not which services are weighed against each other.
- For rule 10, a train is held for its passengers' platform if each of its movements could start there at the same second, and leave every other train its times. The plan is then made again, so a train may go sooner. Beyond the lookahead, that's only done once the passengers would need to set off.

**Platform changes and walks**

- A crowd may be moved and then moved back, even with no new report and the advice followed exactly.
- When a platform changes twice, the slowest case is assumed: passengers finish the first walk, and then begin the second. So a walk that gets longer puts back any that follows it.
- A change over the bridge gives the step-free time in whole minutes, rounded up, even if that's "about 0 minutes". One that doesn't cross the bridge gives no time, however long the walk is.
- A dividing service's platform change is announced once, naming all its remaining portions.
- A revised walk crosses the bridge just if it did before. A delay that it causes is announced like any other. Those who are on it get no new announcement or staff move.
- While a service stands at a platform that doesn't suit it, no change to that platform is announced or begins to settle, and no attendant is sent on account of one. Its passengers stay where they are, and hear of the suspension. It only has a coupling or dividing job if that's the platform where they're waiting. If an uncoupling or a portion's leaving makes the platform suit it, the next advice announces the change.

**Delays**

- A delay is announced once it differs by two minutes from the last one announced, has held for the settling time, and the timetabled departure is within the lookahead. It holds from the first advice that shows it, while it stays within a minute of that figure, or grows no faster than the clock as an overdue train's does.
- A suspension differs from any delay, and has to settle like one. So does its end, unless the train is to leave within the settling time, when rule 11 has it announced at once.
- A delay is an estimate. A train leaves as soon as it can, even in the second that passengers are told that it's sooner.
- Rule 12 has a delay that won't settle announced as it stands. Its count starts again after each announced delay or suspension.
- Each portion's delay or suspension is announced separately, and names it alone. Those come after the service's platform change, in the listed order.

**Cancellations and amendments**

- A cancellation needs no settling. It leaves out any train that has been added again. Cancelling a dividing service calls off all its remaining portions.
- An amended service takes over where its passengers are, when they'll all be there, and the last delay. That holds even if the news was since taken back, and again if the new service is amended in turn. News that was still settling starts again.
- A service that has had news can only gain a partner once its cancellation has been announced.
- An amendment's new timetabled departure isn't announced, since the simulator shows the timetable itself. The last delay is carried over in minutes, and rule 11 counts from the new time.
- A service can be amended to or from a dividing one. News of any portion counts as news of the service, even once that portion has left or been added again.
- Each new departure takes over the last delay announced for its first train, so a coupling of former portions doesn't take the longest of theirs. Rules 11 and 12 still hold for its other trains. Once one of those is uncoupled or becomes the first, its own last delay counts again, and a difference from it begins to settle.

**Attendants**

- Attendants are sent to couple trains, then to divide them, then to guide a moved crowd, then to help it board. Arriving in the very second that a job ends is too late. No train waits for an attendant.
- Guiding ends when the slowest passenger reaches the new platform. Boarding ends at the planned departure. A dividing service has one boarding job, which lasts until its last planned exit. A moved crowd's jobs outlast its first portion, even if nobody is to board the rest.
- Coupling ends when the last train has stopped and stood for the dwell, by the reports and the same advice's plan, whether or not the service can leave. From that second it's neither staffed nor listed. It has no end while the last train is outside with no planned entry.
- Dividing is needed once the train is in, or is planned in within the notice time, at the platform where its passengers are waiting. It ends when the train has stopped and stood for the dwell, or only one portion remains.
- A job that's listed as unstaffed uses nobody up, and is considered afresh in each piece of advice.
- An attendant is free once the job itself is gone, as boarding is when a service is suspended. A job is named after its service's first train, and stays with its attendant if that changes. After an uncoupling, a guide or a helper stays with the train that was named.
