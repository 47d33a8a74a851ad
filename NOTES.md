# Notes

## Open questions
SPEC.md leaves these open. Each has the answer that the program uses today.
- **What ends a spell of continuous driving?** Only a full meal break. A shorter wait or a walk
  isn't driving, but doesn't restart the count. This is "the driving limit": a duty's total driving
  is limited only by its span.
- **What are the limits on meals?** The shortest break that counts as one, and the longest that a
  driver may be at work without one. A short duty needs no meal, and a long one may have several.
- **Where are meals taken?** At the relief stop where the driver takes the next tram, after walking
  there. If they have to be taken in the depot's mess room, some breaks will be too short.
- **What is paid?** Everything from signing on to signing off, less one meal of the shortest length
  if the duty has a meal. The depot may set a minimum for each duty.
- **Does a standing tram need a driver?** Yes, unless it's in the depot between two workings.
- **Can drivers change partway through a stand at a relief stop?** No, only when the tram arrives or
  leaves. So a stand that's over the driving limit is uncovered, though two drivers could share it.
- **Where do drivers change if a tram calls at two relief stops in one minute?** At the first, or at
  the last if the tram ends a spell on the road in that minute. The other might be nearer the depot,
  so a leg can be uncovered that one driver could have worked from there.
- **Does a move that takes no minute need a driver?** No, so it's on no card and isn't listed as
  uncovered. A tram that calls at Beach and then at the relief stop North, both at 05:00, is taken
  at North. The alternative is to list that move as uncovered work of no length.
- **Which roster is better?** The one with less uncovered work, then fewer duties, then less paid
  time. Each piece counts there as ten more minutes, so that nobody changes trams to save a few.

## Rules that must always hold
1. Every minute that a tram runs is on exactly one duty, or is listed once as uncovered.
2. Drivers take and leave a tram only at a relief stop, when the tram is there.
3. A driver always has time to walk to the next tram.
4. Every driver gets a full meal break in time, and walking never counts toward it.
5. Nobody drives for longer than the limit without a meal, or is on duty for longer than the span.
6. Every minute of driving, walking and signing on or off is paid.
7. Swapping pieces never makes the roster worse.
8. A leg (a stretch between two relief stops) that one driver could work alone is never uncovered.

## Other rules
- A walk takes as long both ways, unless each way is listed. A listed time is always used. With none
  listed, a driver goes by way of the depot.
- Changing trams at one stop takes no time.
- Work before a tram's first relief stop, or after its last, is uncovered.
- Uncovered work is listed one leg at a time.
- Names are compared exactly. A call at a name that isn't a relief stop is an ordinary stop.
- A call's time is from 00:00 to 99:59, and a term or a walk is at most 5,999 minutes. A sign-on
  before the day's first midnight is shown with a minus, as in -00:05.
- These are refused: unknown fields, two trams with one name, times that run backward, a walk that
  names any but a relief stop, two times for one walk, and a walk from a stop to itself that takes
  any time.
- Duties are numbered in order of signing on. The same input, rounds and seed give the same roster.
