# Reviews

## 2027-01-07, of df34255
Two bugs, of which the first matters. Every case here was seen on the built server. Unless it says otherwise, it starts with no data, on 2026-10-05, with the example's boats and piers. Boats send tagged reports every 10 seconds, at 0 knots at a pier's centre and at 10 knots elsewhere.

### Bugs
**1. One missed call at a last pier wipes out the boat's next sailings, though she was heard to run them on time.** The timetable has these, all rostered to Moda:

    S1  Kadıköy 08:00     Karaköy 08:20
    S2  Karaköy 08:25     Haydarpaşa 08:40
    S3  Haydarpaşa 08:45  Karaköy 09:00

She is at Kadıköy from 07:55, keeps every time to the second, and stays at Karaköy until 09:05. Her reports from 08:19:00 to 08:25:50 are lost, so her first call at Karaköy isn't logged.

S3 should be `completed Moda - +0:00 +0:00 -`. She's its rostered boat, both of its calls are logged at its exact times, and she was heard all the way. SPEC.md has managers read actual calls matched to the timetable, and README.md keeps `not_seen` for a sailing that no boat was heard to run. The program gives her 09:00 arrival to S1:

    S1 08:00:00 completed Moda - +0:00 - -
    S2 08:25:00 not_seen - - - - -
    S3 08:45:00 not_seen - - - - -

- It needs no outage. If she's heard throughout, but reports 1.2 knots while at Karaköy from 08:20 to 08:25, S1 reads `completed Moda - +0:00 +40:00 -` and S3 is again `not_seen`. PUNCTUALITY gives 50.0 percent for a boat that was never late.
- It can take several sailings. With two more piers and five sailings in a row, of which the fifth ends at Karaköy at 09:30, the same outage left all of the last four `not_seen`. Three of them were heard from end to end.
- It turns on seconds. If she leaves Kadıköy at 08:00:10, S3 is right. If she leaves on S1 a minute late and on S3 two minutes late, it's wrong again.

NOTES.md says that extra calls and late arrivals cost a boat nothing, and names what that does to boats that swap or change lines. This boat ran her own duty as published. `ASSIGN 2026-10-05 S3 Moda 08:45:00` put the five-sailing day's last three right, but a manager has to notice first.

**2. A substitute that fits exactly ten minutes better can beat the rostered boat.** The only sailing is K1, Kadıköy 08:00 to Karaköy 08:20, rostered to Suadiye. Both boats are at Kadıköy from 07:55. Moda leaves at 08:00:00 and reaches Karaköy at 08:20, and Suadiye leaves at 08:10:00 and reaches it at 08:30.

It should be `K1 08:00:00 completed Suadiye - +10:00 +10:00 -`, since NOTES.md prefers the rostered boat unless another fits *over* ten minutes better. The program gives `K1 08:00:00 completed Moda Suadiye +0:00 +0:00 -`. With the boats' parts exchanged, the rostered one does keep it. This is minor, as it takes that exact second.

### For the owner to decide
README.md or NOTES.md names all but the last of these. Each could still hurt a user.
1. **Should a number belong to a boat only between two dates?** A set that's lent within the fleet takes its past with it.
   - Moda runs K1, and Suadiye, at Karaköy from 08:10, covers K2, both on time. Moda then gets Suadiye's set: her `mmsi` is 271000002 with 271000001 listed, and Suadiye has a new number. The server starts without a word. CALLS now has Moda in two overlapping calls, K2 changes from `Suadiye Moda +0:00` to `Moda - -8:00`, and that day's 100.0 percent becomes 75.0. That's against NOTES.md's rule 13, and Suadiye isn't allowed to list the number to keep her past.
   - If Moda runs K1 on a spare set that later goes to Suadiye, that K1 becomes `completed Suadiye Moda`.
2. **Should the worst delays count?** K1 run 59 minutes late is three `late` stops. Run 61 minutes late, it's `not_seen` and counts against neither `percent` nor `delivered`, until a manager assigns it.
3. **Should two boats that swap routes with the same ends be read as skipping piers?** With both on time, each was shown on her own sailing with a `skipped` pier, and neither as a substitute.
4. **Should one report before switching off time a departure?** Moda's last report of the night, at Kadıköy, is 1.1 knots at 22:10. She's next heard leaving at 08:00. CALLS has her depart at 22:10:00, with no `<`, and K1 is `partial`.
5. **Should a boat that's moved while switched off stay at her old pier?** Moda is last heard at Haydarpaşa at night, and then lies at Kadıköy, 600 m away, from 07:55 to 08:00. That call is never logged, and K1 is `partial`.
6. **Should a receiver's backlog fill a gap?** Tagged reports from 08:02 to 08:06 that came after later ones were all dropped as `late`, and the call at Haydarpaşa was lost.
7. **Are these second arrivals acceptable for a moored boat?** Each of these gave one:
   - 40 seconds of reports at 0 knots from 1.5 km away, as from a GPS fault;
   - untagged reports from 600 m out at 10 knots, as in a receiver's backlog, unless `require_tags` is set;
   - a first report of 1.1 knots under a new number, when the old one was only listed later.
8. **Should a holiday sailing be able to keep its name?** The example's K2 has `"except": ["2026-10-29"]`. Adding a K2 whose `from` and `until` are that day stops the server with "sailing K2 is listed twice for the same days", though they share none.

### Tried, with nothing wrong
- 400 drawn days of three duties on shared piers, with round trips, skipped middle piers, a substitute and midnight. Every sailing was as it had been run.
- 100 of those again, with up to six changes of number for each boat, including going back. The replies were the same, apart from the order of tied rows in CALLS when a boat was renumbered before her first call, which NOTES.md gives.
- 60,000 damaged sentences with good checksums, odd time tags, a stranger's datagram, dates in the years 0 and 9999, odd reasons, a command with no login or no end of line, and mistyped configs.
- Eight managers assigning one departure at once, 15 kills during corrections, and a second server on the same data. Data files that were cut short or had a bit changed were refused or lost nothing, and a linked data folder worked. A full disk wasn't tried.
- A full year of 30 boats and 900 sailings a day, from 3.3 million reports. Its PUNCTUALITY took 5.5 s, or 14 s for eight managers at once, in 117 MB. No datagram was lost meanwhile.
