# Reviews

The owner has answered every question below, so the figures are of the program as it was then. Far
relief stops, the missed three-tram cover, unmarked cards and slow terms were mended. The rest stand
as the rules in NOTES.md.

## 2027-01-08, at 8680a98
**No bug found.** Some gaps could hurt a user, and are listed below for the owner.

### What was tried
- 10,000 generated depots, with and without a mess room, against a separate model of README.md and
  NOTES.md. They had ties, one-way and zero-minute walks, and times from 00:00 to 99:59. Each roster
  was given back as it was, and then with spoiled cards and changed terms, walks or mess room. Every
  step, pay, verdict and exit code agreed, on about 53,000 given cards.
- Files that were empty, cut short, doubled, deeply nested or reached through a link. Repeated
  fields, odd times and numbers, control characters in names, and card numbers around 2^63.
- The program piped into its own `--keep`, a full disk, and the library called from another project.
- 256 days built from a known roster. None needed more duties than that roster. Four left up to
  three legs uncovered, all with a relief stop five hours' walk from the depot.
- 500 trams (12-28 s), 2,000 relief stops, 12,000 short workings, and the loosest limits.

### For the owner to decide
Unless stated, the depot is D, and the relief stop A is a 10-minute walk from it. The terms are
`max_continuous_driving` 240, `min_meal` 40, `max_without_meal` 300, `max_span` 720, `sign_on` 10
and `sign_off` 5.

1. **A misspelled stop changes the roster with no warning.** T1's workings are D 06:00, A 08:00,
   D 09:00 and D 10:30, A 11:00, D 12:00. That takes one duty, paid 5h35. With `d` for the D at 09:00
   and 10:30, the stand in the depot counts as driving. That takes two duties, paid 6h50, and the
   exit code is still 0. NOTES.md says that names are exact. Should a near match be reported?
2. **Far relief stops can leave hours uncovered that could be driven.** 13 trams leave D every 20
   minutes from 06:00. Each runs D, S1, ..., S26 and back, three times in one working, with 5 minutes
   between stops. Each Sn is a relief stop, 15n minutes' walk from D. The program leaves 31h35
   uncovered, or 14h00 with `--rounds 2000`. With S26 as the only relief stop it leaves 8h40, and
   giving that roster to `--keep` with all 26 leaves 4h00. The work is listed, and README.md allows
   the miss. It only showed where a round trip was over the driving limit.
3. **A driver can wait in the street for longer than a meal, and have none.** The mess room is D, T1
   is D 06:00, A 08:00, and T2 is A 08:59, D 10:40. The card has a 59-minute `wait` at A. This is the
   open question in NOTES.md. On test/large.py's 60-tram day, no fresh roster had such a wait, for
   any of the four mess rooms. Giving back the roster from before the mess room gave up to four,
   and dropped 38 to 54 of its 129 cards.
4. **A dropped duty's number can come back on other work.** T1 is D 06:00, D 09:00, and T2 is
   D 07:00, D 10:00. Withdraw T2 and use `--keep`, and duty 2 is dropped. Add T3, D 18:00, D 21:00,
   and keep that second roster: duty 2 is now an evening duty, while a driver may still hold the
   morning card. NOTES.md says that the file's `dropped` list is ignored.
5. **Terms given in hours by mistake are accepted, and can be slow.** 60 trams each run to S30 and
   back eight times, with relief stops 2 minutes apart. That takes 1 s. With the three limits as 4, 5
   and 12, it takes 78 s to list all the work as uncovered, though `sign_on` alone is over
   `max_without_meal`. With relief calls as far apart as in test/large.py, it's immediate.

The owner has already settled these three, which are in NOTES.md. This is what they can cost:
- B is 70 minutes' walk from D, and T1 is D 06:00, B 09:55, D 09:55, D 13:50. All 7h50 is uncovered,
  though two drivers could change at D.
- T1 stands at A from 07:00 to 11:30. The stand is uncovered, though two drivers could share it.
- The driving limit restarts at each meal, so a card with two meals had 10h20 of driving.

## 2027-01-08, at 30747cf
**No bug found.** This review looked where the one above didn't, mostly at how good the rosters are.
README.md allows the misses below, but the first is much larger than the one that was found above.

### What was tried
- 3,000 depots with a mess room and up to 16 legs, against an exact search. With walks of up to 25
  minutes from the depot, 7 in 1,500 had more duties than they needed, and none left out work that
  could be covered. With walks of up to two hours, 22 in 1,500 had more duties, and 8 left out work.
- Every term but `sign_off`, each changed alone over a wide range, on 30 trams with and without a
  mess room. No run took over 3 s, and a looser limit never cost more than one duty.
- One, two or five cards taken out of six rosters, in 1,163 ways, and the rest given to `--keep`.
  The work was always covered again, with no more duties than before.
- 600 days on one route, with three relief stops and then only one of them. Having three never left
  more uncovered, and took at worst 28 duties for 24.
- A byte-order mark, UTF-16, nulls, wide, blank and right-to-left names, odd options and file names,
  closed and non-blocking pipes, the two files mixed up, and a 115 MB day (41 s, 660 MB).
- Through the library: a depot and a report written as JSON and read back, and the extreme times.

### For the owner to decide
The depot, the stop A and the terms are as above, unless stated.

1. **Listing far relief stops can double the drivers, and still leave work uncovered.** 60 trams
   leave D every 3 minutes from 05:00. Each runs D, S1, ..., S65 and back, four times in one working,
   with 2 minutes between stops. Sn is 5n minutes' walk from D. `--keep` accepts the first roster
   below whole with all 65 stops, so it's a right answer for the second row too.

   | Relief stops | Duties | Paid | Uncovered | Time |
   |-|-|-|-|-|
   | S1 to S10 | 148 | 1163h43 | 0h00 | 4 s |
   | All 65 | 306 | 2530h28 | 72h00 | 32 s |
   | S1 to S10, mess room D | 159 | 1189h20 | 216h20 | 6 s |
   | All 65, mess room D | 239 | 1751h16 | 381h00 | 102 s |

   This is item 2 above, where it seemed to cost only some uncovered work. It isn't counted as a
   bug, since README.md names the gap, and it needs a round trip that's over the driving limit and
   relief stops that are hours away on foot. If the depot has such a route, it should be mended.
2. **More rounds and other seeds may not find a cover, even for three trams.** B is 101 minutes'
   walk from D. T1 is D 09:15, B 09:59, D 12:33. T2 is D 08:44, B 10:06, B 13:18, B 14:14, D 15:19.
   T3 is D 10:57, B 12:07, B 14:19, D 15:54. T2's 10:06-13:18 is uncovered with each of 200 seeds,
   and with `--rounds 20000`. Give `--keep` one card, with T1 09:15-09:59, T2 10:06-13:18 and
   T2 14:14-15:19, and four duties cover everything. So `no_duty_found` doesn't mean that none exists.
3. **Saving a duty can cost many paid hours.** T1 is D 06:00, D 08:00, and T2 is D 15:45, D 17:45.
   That gets one duty, paid 11h20, with a `meal` of 7h45. With T2 a minute later it gets two, paid
   4h30 in all. NOTES.md puts fewer duties ahead of pay, and no term limits the length of a break.
4. **A kept card can start earlier, with nothing to say so.** T1 is D 06:00, A 09:00, D 12:00, and
   duty 2 signs on at 08:40. Change the walk to 25 minutes and use `--keep`. Duty 2 is `(kept)` and
   the exit code is 0, but it signs on at 08:25, so a driver with the old card would miss the tram.
   README.md says that signing is worked out afresh. Should a card whose times moved be marked?
5. **A tram that's parked in the depot within one working gets a driver.** T1 is D 07:00, A 08:00,
   D 09:00, D 12:30, A 13:30, D 14:30. A whole duty then "drives" it from 09:00 to 12:30, and the exit
   code is 0. Split into two workings there, the day takes one duty instead of two. README.md gives
   this rule. Should a long stand in the depot be reported?
