# Reviews

## 2027-01-08, at 8680a98
**No bug found.** Some gaps could hurt a user, and are listed below for the owner.

### What was tried
- 10,000 generated depots, with and without a mess room, against a separate model of README.md and
  NOTES.md. They had ties, one-way and zero-minute walks, and times from 00:00 to 99:59. Each roster
  was given back as it was, and then with spoiled cards and changed terms, walks or mess room. Every
  step, pay, verdict and exit code agreed, on about 53,000 given cards.
- Files that were empty, cut short, doubled, deeply nested or reached through a link. Repeated
  fields, odd times and numbers, control characters in names, and card numbers around 2^63.
- The program piped into its own `--keep`, a full disk, and the library called from another project.
- 256 days built from a known roster. None needed more duties than that roster. Four left up to
  three legs uncovered, all with a relief stop five hours' walk from the depot.
- 500 trams (12-28 s), 2,000 relief stops, 12,000 short workings, and the loosest limits.

### For the owner to decide
Unless stated, the depot is D, and the relief stop A is a 10-minute walk from it. The terms are
`max_continuous_driving` 240, `min_meal` 40, `max_without_meal` 300, `max_span` 720, `sign_on` 10
and `sign_off` 5.

1. **A misspelled stop changes the roster with no warning.** T1's workings are D 06:00, A 08:00,
   D 09:00 and D 10:30, A 11:00, D 12:00. That takes one duty, paid 5h35. With `d` for the D at 09:00
   and 10:30, the stand in the depot counts as driving. That takes two duties, paid 6h50, and the
   exit code is still 0. NOTES.md says that names are exact. Should a near match be reported?
2. **Far relief stops can leave hours uncovered that could be driven.** 13 trams leave D every 20
   minutes from 06:00. Each runs D, S1, ..., S26 and back, three times in one working, with 5 minutes
   between stops. Each Sn is a relief stop, 15n minutes' walk from D. The program leaves 31h35
   uncovered, or 14h00 with `--rounds 2000`. With S26 as the only relief stop it leaves 8h40, and
   giving that roster to `--keep` with all 26 leaves 4h00. The work is listed, and README.md allows
   the miss. It only showed where a round trip was over the driving limit.
3. **A driver can wait in the street for longer than a meal, and have none.** The mess room is D, T1
   is D 06:00, A 08:00, and T2 is A 08:59, D 10:40. The card has a 59-minute `wait` at A. This is the
   open question in NOTES.md. On test/large.py's 60-tram day, no fresh roster had such a wait, for
   any of the four mess rooms. Giving back the roster from before the mess room gave up to four,
   and dropped 38 to 54 of its 129 cards.
4. **A dropped duty's number can come back on other work.** T1 is D 06:00, D 09:00, and T2 is
   D 07:00, D 10:00. Withdraw T2 and use `--keep`, and duty 2 is dropped. Add T3, D 18:00, D 21:00,
   and keep that second roster: duty 2 is now an evening duty, while a driver may still hold the
   morning card. NOTES.md says that the file's `dropped` list is ignored.
5. **Terms given in hours by mistake are accepted, and can be slow.** 60 trams each run to S30 and
   back eight times, with relief stops 2 minutes apart. That takes 1 s. With the three limits as 4, 5
   and 12, it takes 78 s to list all the work as uncovered, though `sign_on` alone is over
   `max_without_meal`. With relief calls as far apart as in test/large.py, it's immediate.

The owner has already settled these three, which are in NOTES.md. This is what they can cost:
- B is 70 minutes' walk from D, and T1 is D 06:00, B 09:55, D 09:55, D 13:50. All 7h50 is uncovered,
  though two drivers could change at D.
- T1 stands at A from 07:00 to 11:30. The stand is uncovered, though two drivers could share it.
- The driving limit restarts at each meal, so a card with two meals had 10h20 of driving.
