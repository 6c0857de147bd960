# Notes

## Open questions
- **Should passengers hear that an amendment has moved the timetabled departure?** There's no news for that, so for now they don't, and the last delay is carried over in minutes. Rule 11 then counts from the new time. A train that was announced as ten minutes late, and is amended to leave five minutes sooner and is still ten minutes late, goes without a further word. The alternative is a new kind of news that gives the time.

## Rules that must always hold
1. A train is only sent to a platform that it can reach and leave, and that's long enough for it and all that couples to it.
2. Two trains are never given the same platform at once, unless they're planned to couple.
3. Once I'm told that my platform has changed, my train doesn't leave before I can get there without steps. It waits there even if it's amended, unless I'm told of another change or of its cancellation.
4. No train is sent over a blocked track, or across the path of another.
5. My train never leaves early, or before it has stood long enough for me to board.
6. I'm not told of a platform change until it has settled, and I'm always told once the train is on its way in, unless that platform doesn't suit it.
7. No train is planned to pass one that's waiting ahead of it on the same line.
8. I'm never sent to a job that the same advice shows will be over when I get there.
9. A job is never left unstaffed while an attendant is left free who could reach it in time.
10. My train isn't left waiting until further notice without cause: a block that has no end, a platform that doesn't suit it, or a partner or another train that is itself left waiting.
11. If I was told that my train is late or suspended, it doesn't leave two minutes or more sooner than that without my being told.
12. I'm never sent to a platform that doesn't suit my train.
13. I'm never kept at a coupling that's done.

## Other rules
- A block starts when it's reported, and one with an end time lifts itself. Future works can't be booked. A train can't leave a blocked platform.
- Trains on a line come in by expected arrival, and on a tie in the order that they were added, even once they're uncoupled. One that has to follow a later partner in from the same line counts as arriving with it. A waiting train doesn't stop departures onto its line, so a single-track line is taken to have a loop at the home signal.
- If trains on two lines could come in at the same second, and nothing is gained either way, the lower-numbered line goes first.
- A train that's overdue and hasn't been reported in is taken to be waiting at the signal.
- Trains that couple come in in the order that they were listed. One that's let in out of turn takes the next place in the formation. Trains that divide aren't modelled.
- The library never calls off a coupling. If waiting for a partner jams the station, the services get no exit until the caller uncouples them.
- Getting every service out, and then every train in, comes before any saving of time. A train whose way out is blocked is still brought in if that strands nobody else within the lookahead. The search can miss a way to do either, and README.md says how often.
- A service whose timetabled platform is too short or out of reach is moved. One that no platform suits is refused.
- While a service stands at a platform that doesn't suit it, no change to that platform is announced or begins to settle, and no attendant is sent on account of one. Its passengers stay where they are, and hear of the suspension. It only has a coupling job if that's the platform where they're waiting. If an uncoupling makes the platform suit it, the next advice announces the change. A block doesn't make a platform unsuitable.
- An entry is refused if there's no such route, another service is standing there, or the train's partner is at another platform. So report a departure before the entry that follows it.
- A cancellation is announced once, in the first advice that has the timetabled departure within the lookahead. It needs no settling. Cancellations come before that advice's other announcements, in the order that they were made. A train that's added again before then is left out, and if none is left, nothing is said.
- If a platform change, a delay or a suspension had been announced for a cancelled service, one that's added with any of its trains takes over what its passengers were told: where they are, when they'll all be there, and the last delay. That holds even if the news was since taken back, and again if the new service is amended in turn. It may then have only trains of that cancelled service, or it's refused. News that was still settling starts again.
- If nothing had been announced, or once the cancellation has been, an added service is a new one, with its passengers at its timetabled platform.
- A delay is announced once it differs by two minutes from the last one announced, has held for the settling time, and the timetabled departure is within the lookahead. It holds from the first advice that shows it, while it stays within a minute of that figure, or grows no faster than the clock as an overdue train's does. It's an estimate, and the train may leave sooner. If it would do so within the settling time, that's announced at once, as is the end of a suspension.
- Attendants are sent to couple trains, then to guide a moved crowd, then to help it board. Each job gets the free one who can be there soonest, if that's before it ends. The very second that it ends is too late. No train waits for an attendant.
- Guiding ends when the slowest passenger reaches the new platform. Boarding ends at the planned departure. Coupling ends when the last train has stopped and stood for the dwell, by the reports and the same advice's plan, whether or not the service can leave. From that second it's neither staffed nor listed. It has no end while the last train is outside with no planned entry.
- A job that no free attendant can reach in time is listed as unstaffed, uses nobody up, and is considered afresh in each piece of advice.
- Nobody is taken off a job, even if the plan changes while they walk. They're free once the job itself is gone, as boarding is when a service is suspended. A job is named after its service's first train, and stays with its attendant if that changes. After an uncoupling, a guide or a helper stays with the train that was named.
- The clock may not go back, so a run past midnight keeps counting.
- Two movements over one track never start in the same second, even if the route and the margin take no time.

The owner has decided these:
- If the signaller puts a train where the library never would, the report is believed, since the train is really there. The platform is kept from other trains, and if it's too short or has no way out, no further move is planned for that train.
- When a platform changes twice, the slowest case is assumed: passengers finish the first walk, and then begin the second.
- A station has to give a step-free route for each pair of platforms. A lift that's out of order can't be reported.
- A train doesn't wait for passengers who were told that it would be later. It leaves as soon as it can, even in the second that the correction is made.
- A train that's due before its own first partner on the same line is taken to be behind it, so other trains are planned in ahead of it. Once it's uncoupled, its own time counts again.
- A train that can't leave may take a platform that's needed beyond the lookahead, in the hope that the block will lift. If it doesn't, the later service is stranded.
- Couplings may sometimes jam, and README.md says how often. A jam among services beyond the lookahead can get a nearer one announced as suspended, until they come into view and it's solved.
