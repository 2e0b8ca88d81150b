# Notes

## Open questions
SPEC.md is a brief. These are the choices that the operator should confirm.
- **What is a stop?** Here, one knot or less at a pier, in reports that span 20 seconds. A shorter touch isn't a call.
- **What is on time?** Here, leaving from one minute early to five minutes late, or arriving at the last pier no more than five minutes late.
- **Late, or a substitute?** AIS doesn't say which sailing a boat is running. Here the rostered boat is believed unless another fits the timetable over ten minutes better. So on a line with a boat every ten minutes or less, two boats that swap duties can be read as running late.
- **Where does a boat's way begin and end,** for telling `skipped` from `not_seen`? Here it includes the reports that time the departure and the arrival. So a pier isn't skipped if the boat's next call is there, though too late for the sailing. And a boat that was last heard slow at a later pier hasn't skipped it, even while its departure is in doubt, unless it's then heard back at its berth.
- **Has a boat that falls silent at a pier stayed there?** Here only if it's next heard at that pier. The piers that it never reached are `not_seen` during the silence, and `skipped` once it's heard at its berth after the sailing is over.

## Rules that must always hold
1. A broadcast heard by several receivers counts once.
2. A sentence with a bad checksum moves no vessel.
3. Passing a pier at speed is never a call.
4. Position jitter while a ferry is moored never creates a second arrival.
5. One trip of one boat is never credited to two sailings.
6. A call that a manager has read is never lost, and once its departure is logged it never changes.
7. A pier is never shown as skipped if the boat was heard there at two knots or less on that part of its way.
8. A pier that a boat passed at speed, while heard all the way, is still shown as skipped.

## Other rules
Reports:
- A report is dated by the second that it carries, within the 55 seconds before it was heard or the 5 after. So the server and any receiver that tags times need correct clocks. A tag from the future is ignored.
- A report that's older than the vessel's latest is dropped as `late`. So a receiver's backlog helps only if nobody has heard the vessel since, and if the server's clock is set back, reports are dropped until it catches up.
- A copy without a time tag that's held up for 2 minutes 55 seconds or more can't be told from a new broadcast.
- A report without a speed or a measured position is ignored.
- While the disk is full, up to 500,000 reports wait in memory. A crash loses those that are waiting.

Calls:
- An arrival is timed by the first stopped report, and a departure by the first report after the last stopped one at the pier.
- A boat is unheard after a gap of over 90 seconds, or over 4 minutes if it was stopped.
- A boat that goes silent at a pier, and is next heard at the same one, has made one call. Until it's heard to leave, that call is listed on every day.
- A boat that says it's stopped stays at its pier even if its position is at another, within a kilometre.
- A change to the piers applies only to later calls and reports.

Sailings:
- A boat can be matched to a sailing if it calls at two different piers of it in order, or has just left the first. It has to leave from 15 minutes early to an hour late, and reach each later pier within two hours of its time.
- Among the boats that could have run a sailing, the least delayed wins. A minute early counts as four late, and a missed pier as five.
- A sailing has one boat, so one that changes boats partway is `partial`. Where it stops short, its last stop is timed by the arrival.
- An extra call at a pier that's off the route doesn't spoil a sailing, and is listed with no sailing. Nor does a second try at mooring. The first pier is timed by the last try, and any other by the first.
- A boat that goes back for a pier that it passed can still complete its sailing. That call is an extra one, and the stop stays `skipped`.
- Where a route comes back to a pier, a second call in a row there is a second try if the boat was away for under half the planned time, or if it goes on to a pier in between. At the route's last stop, only the time counts.
- Slow reports that were counted by a build that didn't note them leave a pier `skipped`.
- Each day is matched separately. If two days' matchings both take a trip, which needs a line that runs day and night, the earlier day's sailing keeps it and the other is `not_seen`.
- The matching may change while a sailing is running.
- Istanbul's time is taken to be UTC+3 all year.
