# Notes

## Open questions
None.

## Rules that must always hold
1. Every minute that a tram runs is on exactly one duty, or is listed once as uncovered.
2. Drivers take and leave a tram only at a relief stop, when the tram is there.
3. A driver always has time to walk to the next tram.
4. Every driver gets a full meal break in time, and walking never counts toward it. If the depot
   names a mess room, every meal is taken there.
5. Nobody drives for longer than the limit without a meal, or is on duty for longer than the span.
6. Every minute of driving, walking and signing on or off is paid.
7. Swapping pieces never makes the roster worse.
8. A leg that one driver could work alone is never uncovered.
9. Every card that's given back is either kept, with the same number and drives, or listed once as
   dropped, with a true reason. Only the six reasons in README.md drop one, and a kept duty obeys
   every rule that a new one does.
10. A kept card that was given back as it was printed is marked as changed exactly when its steps
    differ. A roster that's given back with its own depot is kept whole, with no card marked,
    whatever the rounds and seed.

## Other rules
- A short duty needs no meal, and a long one may have several.
- A gap with time for a meal at the mess room has one, even if a listed walk straight to the next
  tram would be too slow.
- The walk to the mess room counts toward the spell before the meal, and the walk from it toward the
  spell after.
- If a tram calls at two relief stops in one minute, drivers change at the first, or at the last if
  the tram ends its run in that minute. That holds even if the other is nearer the depot.
- A move that takes no minute needs no driver, so it's on no card and isn't listed as uncovered. A
  tram that calls at Beach and then at the relief stop North, both at 05:00, is taken at North.
- A listed walking time is used even if going by way of the depot would be quicker.
- Changing trams at one stop takes no time.
- Listing more relief stops should cost little or nothing in duties and uncovered work.
- A call's time is from 00:00 to 99:59, and a term or a walk is at most 5,999 minutes. A sign-on
  before the day's first midnight is shown with a minus, as in -00:05.
- The same input, rounds and seed give the same roster.

## Other rules for cards that are given back
- A drive is `not_in_timetable` if it has a time outside 00:00 to 99:59.
- Drives that start in the same minute are taken as they're listed. Two drives that run into each
  other on one tram stay two drives.
- A card whose meal no longer fits, with the walks to and from the mess room, is kept with a wait in
  its place if it's still within the limits.
- Every step needs its `activity`. What's ignored may be left out or be out of date, but if it's
  there, it has to have the form that `--json` prints.
- A `tram` on any step but a drive is ignored.
- The file's own `dropped` list is ignored, so new duties may reuse a number that's only there.
- The cards are refused if a new duty would need a number above 9,223,372,036,854,775,807.
