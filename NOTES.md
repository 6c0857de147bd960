# Notes

## Open questions
- **What if the signaller puts a train where the library never would?** The spec says only what the library may assign. For now the report is believed, since the train is really there. The platform is kept from other trains, and if it's too short or has no way out, no further move is planned for that train.
- **Where are the passengers when a platform changes twice?** Nobody knows, so the slowest case is assumed: they finish the first walk, and then begin the second.
- **Does every platform have a step-free route?** The spec speaks of "the" route, so a station has to give one for each pair of platforms. A lift that's out of order can't be reported.

## Rules that must always hold
1. A train is only sent to a platform that it can reach and leave, and that's long enough for it and all that couples to it.
2. Two trains are never given the same platform at once, unless they're planned to couple.
3. Once I'm told that my platform has changed, my train doesn't leave before I can get there without steps.
4. No train is sent over a blocked track, or across the path of another.
5. My train never leaves early, or before it has stood long enough for me to board.
6. I'm not told of a platform change until it has settled, and I'm always told once the train is on its way in.
7. No train is planned to pass one that's waiting ahead of it on the same line.
