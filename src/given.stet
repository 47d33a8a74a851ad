// The cards that the depot gives back, to be kept if they still work.
import ./cards { Activity, Step }
import ./clock { Time }

// A card that was printed has each drive in both lists, but they have separate jobs, and nothing
// checks that they agree.
pub data GivenCard {
  number: Int,
  // These alone decide whether the card is kept, and what it then drives. They may be in any order.
  drives: List<Drive>,
  // These only decide whether a kept card is marked as `changed`. They're every step that the
  // driver was shown, in order, or none for a card that's given as drives alone.
  steps: List<GivenStep> = [],
}

pub data Drive { tram: Text, start: Time, from: Text, end: Time, to: Text }

// What's compared of a step, which doesn't include its tram. A detail that was left out is none,
// and so differs from any that's printed.
pub data GivenStep {
  activity: Activity,
  start: Time? = none,
  from: Text? = none,
  end: Time? = none,
  to: Text? = none,
}

pub spec fn GivenCard.is_sound(self) -> Bool {
  @number >= 1
    and @drives.size > 0
    and every drive in @drives { drive.start.minutes < drive.end.minutes }
}

pub fn GivenCard.drives_in_order(self) -> List<Drive> {
  claim is_permutation(result, @drives)
  claim every at in 1..result.size { result[at - 1].start.minutes <= result[at].start.minutes }

  @drives.sorted_by(drive => drive.start.minutes)
}

// A card that was given as drives alone has nothing to compare, so it never differs.
pub fn GivenCard.differs_from(self, steps: [Step]) -> Bool {
  @steps.any(step => step.activity is not :drive) and @steps != steps.map(step => step.as_given())
}
