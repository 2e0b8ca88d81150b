# Notes

## Rules that must always hold
1. A broadcast heard by several receivers counts once.
2. A sentence with a bad checksum moves no vessel.
3. Passing a pier at speed is never a call.
4. Position jitter while a ferry is moored never creates a second arrival, whenever her old number was listed. Jitter is any reports of three knots or less, within a kilometre of her pier and inside no other.
5. One trip of one boat is never credited to two sailings, whatever managers correct.
6. A call that a manager has read is never lost, and once its departure is logged it never changes. But listing a former number may join the two halves of one stay into one call, and their logged departure is kept.
7. A pier is never shown as skipped if the boat was heard there at two knots or less on that part of its way.
8. On a sailing that has a boat, a pier that she passed at speed and didn't call at, while heard all the way, is still shown as skipped.
9. A repeater's copy never counts again within three minutes.
10. A correction that was answered `OK` is never lost, even in a crash, and stays listed with who made it.
11. No correction changes a logged call.
12. Once every correction is restored, every reply but CORRECTIONS is as if none had been made.
13. Giving a boat a new number, with the old one listed, changes no reply about her past.
14. A new report under a former number moves no vessel.
15. When a boat keeps her timetable, an outage never costs her a sailing that she was heard to run from end to end. The exception is an outage that lasts from her lying at one pier to her lying at another within a kilometre.
16. On a route that comes to its last pier only once, a boat that's on the sailing and reaches that pier at or after its due time has ended it.

## Other rules
Reports:
- A report is dated by the second that it carries, within the 55 seconds before it was heard or the 5 after. A tag from the future is ignored for dating, but still meets `require_tags`.
- Only a report that gives a fleet vessel's position can be `untagged`. One with no fix is still `no_fix`.
- A report that's older than the vessel's latest is dropped as `late`. So a receiver's backlog helps only if nobody has heard the vessel since.
- A repeater's three minutes run from when the counted report was heard to when the copy is. If the vessel's latest report is dated three minutes or more after the one that's copied, the copy is dropped as `late`, and not as a `duplicate`.
- A report that was counted by a build that didn't look for repeaters is known only by its time and its bits.
- A report without a speed or a measured position is ignored.
- While the disk is full, up to 500,000 reports wait in memory. A crash loses those that are waiting, and so does a shutdown, which logs that but still exits with 0.

Calls:
- A stop is one knot or less at a pier, in reports that span 20 seconds. A shorter touch isn't a call.
- An arrival is timed by the first stopped report, and a departure by the first report after the last stopped one at the pier.
- A boat is unheard after a gap of over 90 seconds, or over 4 minutes if it was stopped.
- A boat that goes silent at a pier, and is next heard at the same one, stayed there and has made one call. Until it's heard to leave, that call is listed on every day.
- A departure isn't marked as uncertain by a silence that comes after it. So if a boat's last report before it's switched off is over one knot, and it's next heard under way, it left at that report.
- A boat that says it's stopped stays at its pier even if its position is at another, within a kilometre.
- A change to a pier's circle applies only to later calls and reports.

Sailings:
- On time is leaving from one minute early to five minutes late, or arriving at the last pier no more than five minutes late.
- A boat can be matched to a sailing if it calls at two different piers of it in order, or has just left the first. It has to leave from 15 minutes early to an hour late, unless a manager assigned that departure, and reach each later pier within two hours of its time.
- A call at one pier alone isn't a sailing, even on a round trip. The sailing then has no boat, and its piers are `not_seen`.
- Among the boats that could have run a sailing, the least delayed wins. A minute early counts as four late, and a missed pier as five.
- The rostered boat is preferred unless another fits the timetable over ten minutes better, or exactly ten and wins the tie. So on a line with a boat every ten minutes or less, two boats that swap duties can be read as running late.
- Trips on which a boat makes every stop of her own sailing don't go to another boat's that they fit only with an extra call or a missed stop, unless hers went to a substitute or got every stop from other trips. A second try at mooring isn't an extra call for that.
- A sailing doesn't reach across an outage, a missed stop or an extra call to take the trips of a later one of her own, if she made every stop of that one and is nearer to its times. It can have them if that one is canceled or is run otherwise. An outage in the middle of a call counts, unless an earlier build logged it.
- She's nearer if, at the first stop that the earlier sailing would reach by those trips, she's further from its time than she is from the later one's, or than she was late in leaving on the later one. If the same calls make every stop of both, the least delayed wins as usual.
- A substitute's later sailings of the duty that she's covering are kept in the same way, but only from an unassigned run that has an extra call at one of its own piers.
- A sailing passes over a call that could serve its last stop only if the next call that serves one of its stops is nearer to that stop's time than this call is to the last stop's. Both go by her arrival. Otherwise, and on a tie, it ends there, even if it's assigned or she's putting back.
- A call that serves an earlier stop at that pier isn't passed over, and nor is a second try at it. If she calls at the last pier twice in a row before she's due, it's the first try that's compared. Of several calls there that it could end at, it ends at the first.
- A sailing that has ended isn't begun again from a middle pier by her later calls, if she reached the last pier at or after its due time, or if only that call kept her from going on to serve more stops.
- Within those limits, her calls serve as many of a sailing's stops as they can, in order. Where two calls could serve as many, the earlier does.
- A call that still has a choice of stops serves the nearest in time, or the earlier on a tie. That goes by her departure, or by her arrival if the run ends there or the departure is marked with `<`.
- Otherwise an extra call costs a boat nothing in the choice of boat, and nor does arriving late. So if two boats swap routes that have the same ends, each is shown on its own sailing, skipping a pier. And a boat that's moved to another line can be credited with its own sailing that didn't run, while those that it covered are `not_seen`, until a manager corrects them.
- A boat's way, for telling `skipped` from `not_seen`, includes the reports that time the departure and the arrival. So a pier isn't skipped if the boat's next call is there, though too late for the sailing. And a boat that was last heard slow at a later pier hasn't skipped it, even while its departure is in doubt, unless it's then heard back at its berth.
- A sailing has one boat, so one that changes boats partway is `partial`, and piers that only the other served may read `skipped`. Where it stops short, its last stop is timed by the arrival.
- An extra call at a pier that's off the route doesn't spoil a sailing, and is listed with no sailing. Nor does a second try at mooring. The first pier is timed by the last try, and any other by the first.
- A boat that goes back to a middle pier, which it passed or has served, can still complete its sailing, unless it has ended at its last pier. That call is an extra one, and doesn't time the stop. Going back to where she began, or to a pier that the route has only before that, ends her run, unless the call serves a later stop.
- A boat that leaves its first pier over 15 minutes early has skipped it, unless a manager assigned that departure.
- A leg is measured from the logged departure, even if that's only when she was next heard. So an outage that begins while she's alongside, and hides a round trip, can make the sailing late.
- A second try at mooring serves no stop, so it can be the spare call that makes another stop at that pier `not_seen`.
- Where a route comes back to a pier, a second call in a row there is a second try if the boat was away for under half the planned time, or if it goes on to a pier in between. At the route's last stop, only the time counts.
- Slow reports that were counted by a build that didn't note them leave a pier `skipped`.
- Each day is matched separately. If two days' matchings both take a trip, which needs a line that runs day and night, the earlier day's sailing keeps it and the other is `not_seen`.
- The matching may change while a sailing is running.
- Istanbul's time is taken to be UTC+3 all year.

Corrections:
- Any manager may cancel one sailing on one date, assign it a logged departure, or restore it. A sailing's new correction replaces its old one.
- A canceled sailing has no boat and is left out of the matching, so other sailings may take its trips. PUNCTUALITY counts it only as `canceled`, and its stops count against `delivered`.
- An assigned departure is from one of the sailing's stops but the last, within two hours of its due time either way, inclusive. It serves the nearest such stop in time, or the earlier on a tie. One that's marked with `<` goes by the time that's shown.
- Her later calls serve later stops by the usual rules, and stop short of her own later sailing, so a manager who means otherwise also cancels that one. A boat that's assigned another's sailing, and was heard all the way, doesn't stop short. The run ends at her next assigned departure at the latest. So if she tried twice to leave her first pier, it's the last try that has to be assigned.
- Where her next assigned departure cuts a run short, a later pier of it may read `skipped`, although she called there on the other sailing.
- Otherwise assigned sailings get their trips before all others, of any day. No other sailing gets the trip from an assigned departure, and no other boat gets its sailing, even if she serves no second pier and so it has no boat.
- A departure is assigned to one sailing at most. Assigning it to that sailing again is accepted and listed, and so is canceling a sailing twice.
- The matching ignores a correction while the config lacks its sailing on that day or its vessel, or its departure no longer fits. It's still listed, still holds its departure against other ASSIGNs, and can be restored.
- ASSIGN's time has a date exactly when it's on another day than the sailing's, as in replies. Any other form is `wrong arguments`.
- In CORRECTIONS, a space or a control character in a manager's name is written as `_`, so that the columns stay apart.

Former numbers:
- While a vessel lists a number in `former_mmsis`, whatever was logged under it is hers, in every reply and for every correction, whenever it was listed.
- A new report under a former number is `not_in_fleet`.
- The server doesn't start if a former number is any vessel's current one, or is listed twice.
- Her reports under the new number go on from her last under any listed one. So a call or a crossing carries on through the change, and a report that's older than that last one is `late`.
- Until she's next heard between piers, with her departure logged, her calls are still logged under the old number. That shows only if it's taken off the list.
- If the old number wasn't listed at the change, she counts as unheard across it. A call that was left open under it ends when her next begins, marked with `<`, unless the two are one call. They are if they're at one pier, and all that was heard of her between them was jitter.
- Calls can overlap under two of her numbers, if both were in use while neither was listed as former. They keep their logged departures, but the sailings around them may be misread, and the end that's shown for an open one may change until its own is logged. If two sailings were assigned her departures of the same second, under different numbers, the matching ignores the later sailing's correction.
- Ties between boats, in CALLS' order and in the matching, go to the lower number, which for a renumbered boat is that of her first call.
