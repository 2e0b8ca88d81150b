# Notes
README.md explains the terms, and gives the main rules and the limits.

## Rules that must always hold
1. A broadcast heard by several receivers counts once, and a repeater's copy never counts again within three minutes.
2. A sentence with a bad checksum moves no vessel, and nor does a new report under a former number.
3. Passing a pier at speed is never a call.
4. Jitter while a ferry is moored never creates a second arrival, whenever her old number was listed.
5. One trip of one boat is never credited to two sailings, whatever managers correct.
6. A call that a manager has read is never lost, no correction changes it, and once its departure is logged it never changes. But listing a former number may join the two halves of one stay into one call, and their logged departure is kept.
7. A pier is never shown as skipped if the boat was heard there at two knots or less on that part of her way. On a sailing that has a boat, one that she passed at speed and didn't call at, while heard all the way, is shown as skipped.
8. A correction that was answered `OK` is never lost, even in a crash, and stays listed with who made it.
9. Once every correction is restored, every reply but CORRECTIONS is as if none had been made.
10. Giving a boat a new number, with the old one listed, changes no reply about her past.
11. When a boat keeps her timetable, a silence never costs her a sailing that she was heard to run from end to end. The exception is one that lasts from her lying at one pier to her lying at another within a kilometre.
12. On a route that comes to its last pier only once, a boat that's on the sailing and reaches that pier at or after its due time has ended it.

## Other rules
### Reports
- A report is dated by the second that it carries, within the 55 seconds before it was heard or the 5 after. A tag from the future is ignored for dating, but still meets `require_tags`.
- A report without a speed or a measured position is `no_fix`, and one under a former number is `not_in_fleet`. Only a report that gives a fleet boat's position can be `untagged`.
- A report is a `duplicate` if it has a counted one's time, or has its bits and is dated under three minutes later. A repeater's, whose repeat indicator is above 0, needs only the same position, speed and second, and to be heard under three minutes later. If the boat's latest report is dated three minutes or more after the one that's copied, the copy is `late` instead.
- While the disk is full, up to 500,000 reports wait in memory. A crash loses those that are waiting, and so does a shutdown, which logs that but still exits with 0.
- Istanbul's time is taken to be UTC+3 all year.

### Calls
- A call that hasn't yet lasted 20 seconds is dropped if a report is over one knot, or over 100 m outside the circle. It isn't logged until she has departed from her last pier.
- An arrival is timed by the first stopped report, and a departure by the first report after the last stopped one at the pier. A later silence doesn't put that in doubt. So if a boat's last report before she's switched off is over one knot, and she's next heard under way, she left at that report.
- A boat that goes silent at a pier, and is next heard at the same one, stayed there and has made one call. One that says she's stopped stays at her pier even if her position is at another, within a kilometre.
- A change to a pier's circle applies only to later calls and reports.

### Which stop a call serves
A **run** is the calls of one boat that serve one sailing. A **repeat call** is at the same pier as her call just before. An **extra call** is a spare call in the middle of a run that's no repeat.
- Her calls serve as many of a sailing's stops as they can, in order. Where two calls could serve as many, the earlier does. Calls at one pier alone aren't a run, even on a round trip.
- A call that still has a choice of stops serves the nearest in time, or the earlier on a tie. That goes by her departure, or by her arrival if the run ends there or the departure has `<`.
- A spare call in the middle of a run doesn't spoil the sailing, whether it's off the route or she puts back to a middle pier. It times no stop, and is listed with no sailing.
- A **second try** at mooring is a return to the pier that she has just served, with no other pier of the route between. It's a spare call, so the first try times the stop, except that the first pier is timed by the last try. Where the route comes back to that pier, it's a second try only if she was away for under half the planned time, or goes on to a pier in between. At the route's last stop, only the time counts.
- Going back to where she began, or to a pier that the route has only before that, ends her run, unless the call serves a later stop.
- A run passes over a call that could serve its last stop only if she was early, and the next call that serves a stop is nearer to its own time than this one is to the last stop's. Both go by her arrival. Otherwise, and on a tie, it ends at the first such call, even if it's assigned or she's putting back. If she makes a repeat call there before she's due, the first is compared. A call that serves an earlier stop at that pier isn't passed over, and nor is a second try at that stop.
- A sailing that has ended isn't begun again from a middle pier by her later calls, if she reached the last pier at or after its due time, or if only that call kept her from going on to serve more stops.

### Which boat ran a sailing
- Runs take turns by their **weighted delay**, the least first, and the earlier sailing on a tie. That's her delay in leaving, or in reaching her next stop if nobody heard her leave. A minute early counts as four late, a missed stop as five, and being a substitute as ten. Spare calls and later arrivals add nothing.
- Ties between boats, here and in CALLS' order, go to the lower number, which for a renumbered boat is that of her first call.
- **A part of a longer sailing.** If her run of another boat's sailing lies within her best run of one of her own, and serves fewer stops, it takes its turn after that one.
- **A rough cover** is a run of another boat's sailing that has an extra call or a missed stop. It doesn't get trips on which she makes every stop of her own sailing, unless hers went to a substitute or got every stop from other trips.
- **An overreach.** A run doesn't reach across a **break**, which is a silence, a missed stop or any spare call, to take the trips of a later sailing of her own, if she made every stop of that one and is nearer to its times. It can have them if that one is canceled or is run otherwise, or if the same calls make every stop of both. A silence in the middle of a call counts, unless that call is the run's first.
- She's nearer if, at the first stop that the earlier sailing would reach by those trips, she's further from its time than she is from the later one's, or than her weighted delay on the later one.
- A substitute's later sailings of the duty that she's covering are kept from an overreach too, but only from an unassigned run that has an extra call at one of its own piers.
- Each day is matched separately. If two days' matchings both take a trip, which needs a line that runs day and night, the earlier day's sailing keeps it and the other is `not_seen`.
- The matching may change while a sailing is running.

### Marks
- A boat's way includes the reports that time her departure and her arrival. So a pier isn't skipped if her next call is there, though too late for the sailing. And a boat that was last heard slow at a later pier hasn't skipped it, even while her departure is in doubt, unless she's then heard back at her berth.
- The span in which a spare call makes a stop `not_seen` includes both its ends. So a boat that leaves her first pier over an hour late hasn't skipped it, and one that leaves over 15 minutes early has, unless that departure is assigned.
- The time that's lost in a silence is measured from her logged departure, even if that's only when she was next heard. The stops that it leaves `untimed` show their times, but no delay.

### Corrections
- A malformed time or reason is `ERR wrong arguments`. ASSIGN's time has a date exactly when it's on another day than the sailing's. After that and the check of the date, the first of these that applies is given, and the connection stays open: `nothing to restore`, which is RESTORE's only one, `no such sailing on that day`, `no such vessel`, `no such departure`, `departure doesn't fit`, and `departure assigned to K1 on 2026-10-05`.
- A departure is assigned to one sailing at most. Assigning it to that sailing again is accepted and listed, and so is canceling a sailing twice.
- An assigned departure may be two hours early or late, inclusive, going by the time that's shown. It serves the nearest stop that it fits, or the earlier on a tie.
- Assigned sailings get their trips before all others, of any day. No other sailing gets the trip from an assigned departure, and no other boat gets its sailing, even if she serves no second pier and so it has no boat. So if she tried twice to leave her first pier, it's the last try that has to be assigned.
- An assigned run stops short of her own later sailing if it would overreach that. On another boat's sailing, it does so only if it has a silence. Where her next assigned departure cuts it short, a later pier may read `skipped`, although she called there on the other sailing.
- The matching ignores a correction while the config lacks its sailing on that day or its vessel, or its departure no longer fits. It's still listed, still holds its departure against other ASSIGNs, and can be restored.
- In CORRECTIONS, a space or a control character in a manager's name is written as `_`, so that the columns stay apart.

### Former names and numbers
- The log is never rewritten. While a former name or number is listed, whatever was logged under it goes by the current one, in every reply and correction.
- Her reports under the new number go on from her last under any listed one. So a call or a crossing carries on through the change, and a report that's older than that last one is `late`. Until she's next heard between piers, with her departure logged, her calls are still logged under the old number. That shows only if it's taken off the list.
- If the old number wasn't listed at the change, she counts as unheard across it. A call that was left open under it is joined to her next, if they're at one pier and all that was heard of her between them was jitter. Otherwise it ends when her next begins, marked with `<`.
- Calls can overlap under two of her numbers, if both were in use while neither was listed as former. They keep their logged departures, but the sailings around them may be misread, and the end that's shown for an open one may change until its own is logged. If two sailings were assigned her departures of the same second, under different numbers, the matching ignores the later sailing's correction.

### Data from earlier builds
- What an earlier build didn't note is never made up. A report that it counted may be known only by its time and its bits, its slow reports may leave a pier `skipped`, and a silence in the middle of one of its calls may be no break. If it logged her next call under a new number, and had heard her under that before, an open call isn't joined to that one.
