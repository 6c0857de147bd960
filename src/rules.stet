// What a plan has to be, in the words of the spec and of NOTES.md. Only claims use these, and they
// share no code with what they check. `Desk.advise` claims them, in the order of their numbers.
//
// Rule 16 is about a report, so it's in reports.stet. Rules 8 and 10 are only tested.

part rules/layout
part rules/terms
part rules/services    // Rules 1, 3 and 5.
part rules/tracks      // Rules 2 and 4.
part rules/queues      // Rule 6.
part rules/waiting     // Rule 7.
part rules/changes     // Rule 9.
part rules/delays      // Rules 11 and 12.
part rules/news        // All announcements.
part rules/attendants  // Rules 13 to 15.
part proofs/rules

import ./announce { Announcement, News }
import ./policy { Policy }
import ./reports
import ./schedule { Assignment, Closure, Movement }
import ./staff { Attendant, Duty, Job, StaffMove }
import ./station { Route, Station, Track, Walk }
import ./visit { Berth, Departure, Train, TrainId, Visit }
import ./walking { Change }
