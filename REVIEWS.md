# Reviews

## 2027-01-07, of df34255
Two bugs, of which the first matters. Every case here was seen on the built server. Unless it says otherwise, it starts with no data, on 2026-10-05, with the example's boats and piers. Boats send tagged reports every 10 seconds, at 0 knots at a pier's centre and at 10 knots elsewhere.

### Bugs
**1. One missed call at a last pier wipes out the boat's next sailings, though she was heard to run them on time.** The timetable has these, all rostered to Moda:

    S1  Kadıköy 08:00     Karaköy 08:20
    S2  Karaköy 08:25     Haydarpaşa 08:40
    S3  Haydarpaşa 08:45  Karaköy 09:00

She is at Kadıköy from 07:55, keeps every time to the second, and stays at Karaköy until 09:05. Her reports from 08:19:00 to 08:25:50 are lost, so her first call at Karaköy isn't logged.

S3 should be `completed Moda - +0:00 +0:00 -`. She's its rostered boat, both of its calls are logged at its exact times, and she was heard all the way. SPEC.md has managers read actual calls matched to the timetable, and README.md keeps `not_seen` for a sailing that no boat was heard to run. The program gives her 09:00 arrival to S1:

    S1 08:00:00 completed Moda - +0:00 - -
    S2 08:25:00 not_seen - - - - -
    S3 08:45:00 not_seen - - - - -

- It needs no outage. If she's heard throughout, but reports 1.2 knots while at Karaköy from 08:20 to 08:25, S1 reads `completed Moda - +0:00 +40:00 -` and S3 is again `not_seen`. PUNCTUALITY gives 50.0 percent for a boat that was never late.
- It can take several sailings. With two more piers and five sailings in a row, of which the fifth ends at Karaköy at 09:30, the same outage left all of the last four `not_seen`. Three of them were heard from end to end.
- It turns on seconds. If she leaves Kadıköy at 08:00:10, S3 is right. If she leaves on S1 a minute late and on S3 two minutes late, it's wrong again.

NOTES.md says that extra calls and late arrivals cost a boat nothing, and names what that does to boats that swap or change lines. This boat ran her own duty as published. `ASSIGN 2026-10-05 S3 Moda 08:45:00` put the five-sailing day's last three right, but a manager has to notice first.

**2. A substitute that fits exactly ten minutes better can beat the rostered boat.** The only sailing is K1, Kadıköy 08:00 to Karaköy 08:20, rostered to Suadiye. Both boats are at Kadıköy from 07:55. Moda leaves at 08:00:00 and reaches Karaköy at 08:20, and Suadiye leaves at 08:10:00 and reaches it at 08:30.

It should be `K1 08:00:00 completed Suadiye - +10:00 +10:00 -`, since NOTES.md prefers the rostered boat unless another fits *over* ten minutes better. The program gives `K1 08:00:00 completed Moda Suadiye +0:00 +0:00 -`. With the boats' parts exchanged, the rostered one does keep it. This is minor, as it takes that exact second.

### For the owner to decide
README.md or NOTES.md names all but the last of these. Each could still hurt a user.
1. **Should a number belong to a boat only between two dates?** A set that's lent within the fleet takes its past with it.
   - Moda runs K1, and Suadiye, at Karaköy from 08:10, covers K2, both on time. Moda then gets Suadiye's set: her `mmsi` is 271000002 with 271000001 listed, and Suadiye has a new number. The server starts without a word. CALLS now has Moda in two overlapping calls, K2 changes from `Suadiye Moda +0:00` to `Moda - -8:00`, and that day's 100.0 percent becomes 75.0. That's against NOTES.md's rule 13, and Suadiye isn't allowed to list the number to keep her past.
   - If Moda runs K1 on a spare set that later goes to Suadiye, that K1 becomes `completed Suadiye Moda`.
2. **Should the worst delays count?** K1 run 59 minutes late is three `late` stops. Run 61 minutes late, it's `not_seen` and counts against neither `percent` nor `delivered`, until a manager assigns it.
3. **Should two boats that swap routes with the same ends be read as skipping piers?** With both on time, each was shown on her own sailing with a `skipped` pier, and neither as a substitute.
4. **Should one report before switching off time a departure?** Moda's last report of the night, at Kadıköy, is 1.1 knots at 22:10. She's next heard leaving at 08:00. CALLS has her depart at 22:10:00, with no `<`, and K1 is `partial`.
5. **Should a boat that's moved while switched off stay at her old pier?** Moda is last heard at Haydarpaşa at night, and then lies at Kadıköy, 600 m away, from 07:55 to 08:00. That call is never logged, and K1 is `partial`.
6. **Should a receiver's backlog fill a gap?** Tagged reports from 08:02 to 08:06 that came after later ones were all dropped as `late`, and the call at Haydarpaşa was lost.
7. **Are these second arrivals acceptable for a moored boat?** Each of these gave one:
   - 40 seconds of reports at 0 knots from 1.5 km away, as from a GPS fault;
   - untagged reports from 600 m out at 10 knots, as in a receiver's backlog, unless `require_tags` is set;
   - a first report of 1.1 knots under a new number, when the old one was only listed later.
8. **Should a holiday sailing be able to keep its name?** The example's K2 has `"except": ["2026-10-29"]`. Adding a K2 whose `from` and `until` are that day stops the server with "sailing K2 is listed twice for the same days", though they share none.

### Tried, with nothing wrong
- 400 drawn days of three duties on shared piers, with round trips, skipped middle piers, a substitute and midnight. Every sailing was as it had been run.
- 100 of those again, with up to six changes of number for each boat, including going back. The replies were the same, apart from the order of tied rows in CALLS when a boat was renumbered before her first call, which NOTES.md gives.
- 60,000 damaged sentences with good checksums, odd time tags, a stranger's datagram, dates in the years 0 and 9999, odd reasons, a command with no login or no end of line, and mistyped configs.
- Eight managers assigning one departure at once, 15 kills during corrections, and a second server on the same data. Data files that were cut short or had a bit changed were refused or lost nothing, and a linked data folder worked. A full disk wasn't tried.
- A full year of 30 boats and 900 sailings a day, from 3.3 million reports. Its PUNCTUALITY took 5.5 s, or 14 s for eight managers at once, in 117 MB. No datagram was lost meanwhile.

## 2027-01-07, second review, of 56e9931
Four more bugs, all in how calls are matched to sailings. The code is the same as in the review above, and so are the conditions of each case. The config also has Üsküdar (41.0275, 29.0150), Beşiktaş (41.0410, 29.0075) and Ortaköy (41.0470, 29.0260). Each case lists its whole timetable, which is rostered to Moda unless it says otherwise. She is at Kadıköy from 07:55.

### Bugs
**1. On an out-and-back route, an outage makes a punctual boat late and has her skip piers.**

    R1  Kadıköy 08:00  Üsküdar 08:15  Beşiktaş 08:22  Üsküdar 08:29  Kadıköy 08:44

She keeps every time, and stays a minute at each middle pier. Her reports from 08:13:00 to 08:22:50 are lost.

The two stops in the outage should be `not_seen` and the other three `on_time`. README.md allows `skipped` only if she was heard on the way where she would have made the stop, and her 08:29 departure is logged to the second. STOPS gives this, and `delivered` is 40.0 in place of 100.0:

    Üsküdar 08:15:00 08:28:00 08:29:00 +14:00 late
    Beşiktaş 08:22:00 - - - skipped
    Üsküdar 08:29:00 - - - skipped

A call can also go to a stop that's too late in the route, with no outage. Assigning her 08:00:00 departure changes neither of these:
- **Going back for a pier.** The route is Kadıköy 08:00, Üsküdar 08:15, Beşiktaş 08:25, Ortaköy 08:35, Beşiktaş 08:45, Üsküdar 08:55, Kadıköy 09:10. She reaches Beşiktaş at 08:19, goes back to Üsküdar at 08:26, and makes the last four stops on time. NOTES.md says that such a boat can still complete her sailing. It reads `partial Moda - +0:00 - Üsküdar,Ortaköy,Beşiktaş,Kadıköy`: four skipped, though CALLS has all seven calls.
- **One extra call.** The route is Kadıköy 08:00, Beşiktaş 08:25, Ortaköy 08:35, Üsküdar 08:55, Kadıköy 09:10. She keeps every time, and also calls at Üsküdar from 08:14 to 08:15. All five should be `on_time`. Beşiktaş and Ortaköy are `not_seen`, and Üsküdar is `-40:00 early`.

**2. When two lines run 12 minutes late, one boat is shown as the other's substitute, and her own sailings vanish.**

    U1  Kadıköy 07:48  Üsküdar 08:08   Suadiye
    U2  Üsküdar 08:15  Karaköy 08:35   Suadiye
    K1  Kadıköy 08:00  Karaköy 08:20   Moda

Each boat runs her own sailings, heard all the way, with every time exactly 12 minutes late.

All three should be `completed` by their own boats at `+12:00 +12:00`, for 0.0 percent. README.md keeps `not_seen` for a sailing that no boat was heard to run. The program gives 50.0 percent, and Moda's crossing has no sailing:

    U1 07:48:00 not_seen - - - - -
    K1 08:00:00 completed Suadiye Moda +0:00 +27:00 -
    U2 08:15:00 not_seen - - - - -

NOTES.md says that extra calls and late arrivals cost nothing, and names what that does to boats that swap or change lines. Here none did, and no call was missed, so it isn't the first review's bug either. It's right at 9 minutes late, and after `ASSIGN 2026-10-05 K1 Moda 08:12:00`.

**3. A boat that returns to a middle pier "skips" the last one, where she then calls.**

    L1  Kadıköy 08:00  Üsküdar 08:15  Beşiktaş 08:25  Ortaköy 08:35

She leaves the first three on time, puts back to Üsküdar from 08:31 to 08:32, as for a sick passenger, and reaches Ortaköy at 08:42.

It should be `completed Moda - +0:00 +7:00 -`. README.md says that a sailing is `completed` if a boat called at its first and last piers, and neither it nor NOTES.md says that going back ends one. It reads `partial Moda - +0:00 - Ortaköy`, and the late arrival is left out, so `percent` is 100.0. Assigning her 08:00:00 departure changes nothing.

**4. After an unheard departure, a punctual run goes to another boat's earlier sailing, as 20 minutes late.**

    K0  Kadıköy 07:40  Üsküdar 08:05  Karaköy 08:20   Suadiye, who is never heard
    K1  Kadıköy 08:00  Üsküdar 08:25  Karaköy 08:40   Moda

Moda keeps K1's times, and waits at Üsküdar from 08:18. Her reports from 07:55:40 to 08:00:00 are lost, so she departs at `<08:00:10`.

K1 should be `completed Moda - - +0:00 -`, and K0 `not_seen`. By NOTES.md the least delayed wins and the rostered boat is preferred, and she left no pier early or late. The program gives this, for 0.0 percent:

    K0 07:40:00 completed Moda Suadiye - +20:00 -
    K1 08:00:00 not_seen - - - - -

It's right without the outage, and once K0 is canceled.

### For the owner to decide
README.md or NOTES.md gives the rule behind each of the first four.
1. **Should a logged late departure count, if her last call is then missed?** On the example's K1, Moda lay at Haydarpaşa from 08:03 to 08:34, and went unheard before Karaköy. That stop reads `08:04:00 08:03:00 08:34:00 -1:00 on_time`, and the day 100.0 percent.
2. **Should piers that a relief boat served count as skipped?** On bug 3's L1, Moda stayed at Üsküdar, and Suadiye ran the rest on time. It reads `partial Moda - +0:00 - Beşiktaş,Ortaköy`, with no substitute and `delivered` 50.0.
3. **Should a failed try at mooring time a middle pier?** She touched for 30 seconds at 08:15, moored again at 08:18 and left at the due 08:20. The stop is `-4:30 early`.
4. **How should a boat be retired?** The server doesn't start without her while any sailing names her, even one whose `until` has passed. With those sailings deleted too, she's still in CALLS three months on, at the pier where she was switched off.
5. **Should a stop that loses reports exit with 0?** With writes failing, SIGTERM dropped the 3,000 reports that were waiting. It logs "stopping with unsaved reports". NOTES.md names only a crash as losing them.
6. **Do any receivers add to the standard line?** One with fields after its checksum (`*hh,r003,1791147620`) is `bad_checksum`. One whose tag has a fraction (`c:1791147610.250`), or that has two tag blocks, is `malformed`. Only STATS would show that such a receiver is of no use.

### How often
Each drawn day had three boats on five shared piers, with six sailings each, a quarter of them out and back. Every boat made every stop of her own sailings.
- With each boat steadily 0 to 9 minutes late, all 200 days were right. At 11 to 20 minutes, 34 of 200 had a false substitute, a false skip or a sailing that wasn't `completed`.
- With every boat on time and one outage of 2 to 40 minutes, 41 of 200 had a false skip, a false substitute, or a sailing outside the outage that wasn't `completed`. Of those, 19 showed bug 1, 29 a sailing that took a later one's call, and 7 both. So the first review's bug 1 is common, and it also gives false skips, when the outage hides the last two piers.

### Tried, with nothing wrong
- Failing writes, by a limit on file size in place of a full disk. Reads went on, CANCEL got `ERR try later`, and nothing was lost once the limit was lifted, or after a kill that followed.
- A night sailing at `25:58`, live on the real clock, with each untagged report sent twice. It went from `pending` to `running` to `completed`, and ASSIGN took its dated departure.
- One day of 30 sailings, which gave the same replies as types 2, 3, 18 and 19; with tags in milliseconds, two seconds off, and a repeater up to 150 seconds behind; and across 31 restarts that each renamed a pier and changed its radius.
- Data from the first saved layout (2bd58e6), killed at five points of a call and a crossing, and carried on by this build.
- One line to a datagram, at 800 a second, while a manager sent commands without pause. SIGTERM during a year's PUNCTUALITY kept the last report.
- A timetable of 18,000 entries over 20 seasons, with 30 boats laid up on different days. It started in 0.7 s, and CALLS took 0.3 s.
