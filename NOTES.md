# Notes

## Open questions
None.

## Rules that must always hold
1. Every minute that a tram runs is on exactly one duty, or is listed once as uncovered.
2. Drivers take and leave a tram only at a relief stop, when the tram is there.
3. A driver always has time to walk to the next tram.
4. Every driver gets a full meal break in time, and walking never counts toward it.
5. Nobody drives for longer than the limit without a meal, or is on duty for longer than the span.
6. Every minute of driving, walking and signing on or off is paid.
7. Swapping pieces never makes the roster worse.
8. A leg (a stretch between two relief stops) that one driver could work alone is never uncovered.
9. Every card that's given back is kept, with the same number and drives, or is listed once as
   dropped, with a true reason. Only the six reasons in README.md drop one.
10. A kept duty obeys every rule that a new one does.
11. A roster that's given back with its own depot is kept whole, with no card marked as changed,
    whatever the rounds and seed.
12. If the depot names a mess room, every meal on every card is taken there.
13. A kept card that was given back as it was printed is marked as changed exactly when its steps
    differ.

## Other rules
- Only a full meal break ends a spell of continuous driving. A shorter wait or a walk isn't driving,
  but doesn't restart the count. A duty's total driving is limited only by its span.
- The limits on meals are the shortest break that counts as one, and the longest that a driver may
  be at work without one. A short duty needs no meal, and a long one may have several.
- With no mess room, a meal is taken at the relief stop where the driver takes the next tram, after
  walking there.
- With a mess room, a gap has a meal exactly when `min_meal` is left after the walk there and the
  walk on to the next tram. That holds even if a listed walk straight to that tram would be too
  slow.
- Both of those walks are work. The first counts toward `max_without_meal` before the meal, and the
  second toward it after the meal.
- A gap that's too short for those walks and a meal is a paid `wait` in the street. It may be as
  long as a meal or longer, and restarts neither limit.
- A duty is paid from signing on to signing off, less one meal of the shortest length if it has a
  meal. The depot may set a minimum for each duty.
- A standing tram needs a driver, unless it's in the depot between two workings.
- Drivers change only when a tram arrives or leaves, and not partway through a stand at a relief
  stop. So a stand that's over the driving limit is uncovered.
- If a tram calls at two relief stops in one minute, drivers change at the first, or at the last if
  the tram ends a spell on the road in that minute. That holds even if the other is nearer the depot.
- A move that takes no minute needs no driver, so it's on no card and isn't listed as uncovered. A
  tram that calls at Beach and then at the relief stop North, both at 05:00, is taken at North.
- The better roster has less uncovered work, then fewer duties, then less paid time. Each piece
  counts there as ten more minutes, so that nobody changes trams to save a few.
- A walk takes as long both ways, unless each way is listed. A listed time is always used. With none
  listed, a driver goes by way of the depot.
- Changing trams at one stop takes no time.
- Work before a tram's first relief stop, or after its last, is uncovered.
- Uncovered work is listed one leg at a time.
- Listing more relief stops should cost little or nothing in duties and uncovered work.
- Terms that allow no duty aren't refused. All the work is listed as uncovered, within a few
  seconds.
- Names are compared exactly. A call at a name that isn't a relief stop is an ordinary stop.
- A call's time is from 00:00 to 99:59, and a term or a walk is at most 5,999 minutes. A sign-on
  before the day's first midnight is shown with a minus, as in -00:05.
- These are refused: unknown fields, two trams with one name, times that run backward, a walk that
  names any but a relief stop, two times for one walk, and a walk from a stop to itself that takes
  any time.
- New duties are numbered in order of signing on. The same input, rounds and seed give the same
  roster.

## Rules for cards that are given back
- A drive is `not_in_timetable` if it changes drivers at the wrong one of two relief stops in a
  minute, or has a time outside 00:00 to 99:59.
- Drives that start in the same minute are taken as they're listed. Two drives that run into each
  other on one tram stay two drives.
- A card whose meal no longer fits, with the walks to and from the mess room, is kept with a wait in
  its place if it's still within the limits. Otherwise it's dropped for the limit that it breaks.
- Every step needs its `activity`. What's ignored may be left out or be out of date, but if it's
  there, it has to have the form that `--json` prints.
- Steps are compared in the order that they're listed, so a whole card with its steps shuffled is
  kept, but changed. A `tram` on any step but a drive is ignored.
- The file's own `dropped` list is ignored, so new duties may reuse a number that's only there.
- The cards are refused if a new duty would need a number above 9,223,372,036,854,775,807.
