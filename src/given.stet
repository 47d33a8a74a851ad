// The cards that the depot gives back, to be kept if they still work.
import json { Json }
import ./cards { Activity, Step }
import ./clock { Time }
import ./roster { Reason }

// All of a card that counts. Its drives may be in any order.
pub data GivenCard {
  number: Int,
  drives: List<Drive>,
  // Every step, with the drives, in the order given. They only decide whether it has `changed`.
  steps: List<GivenStep> = [],
}

pub data Drive { tram: Text, start: Time, from: Text, end: Time, to: Text }

// A detail that was left out is none.
pub data GivenStep {
  activity: Activity,
  start: Time? = none,
  from: Text? = none,
  end: Time? = none,
  to: Text? = none,
}

// A card is dropped for the first of these that applies anywhere in it.
pub type DropReason =
  | not_in_timetable
  | no_time_to_walk
  | too_much_driving
  | late_meal
  | over_span
  | already_driven

pub type GivenProblem =
  | number_below_one(number: Int)
  | number_used_twice(number: Int)
  | no_drive(number: Int)
  | runs_backward(number: Int, start: Time, end: Time)
  | no_numbers_left(highest: Int)

pub GivenProblem is Shown {
  fn text(self) -> Text {
    match self {
      :number_below_one(number) => "a card is numbered {number}, but numbers start at 1"
      :number_used_twice(number) => "two cards are numbered {number}"
      :no_drive(number) => "card {number} has no drive"
      :runs_backward(number, start, end) =>
        "card {number} has a drive from {start} to {end}, which doesn't end after it starts"
      :no_numbers_left(highest) => "there aren't enough numbers after {highest} for the new duties"
    }
  }
}

// Says whether the cards have to be accepted. Any others have to be refused.
pub spec fn are_sound(cards: [GivenCard]) -> Bool {
  (every card in cards { card.is_sound() }) and every later, card in cards {
    every earlier in 0..later { cards[earlier].number != card.number }
  }
}

pub spec fn GivenCard.is_sound(self) -> Bool {
  @number >= 1
    and @drives.size > 0
    and every drive in @drives { drive.start.minutes < drive.end.minutes }
}

pub fn GivenCard.drives_in_order(self) -> List<Drive> {
  claim is_permutation(result, @drives)
  claim every at in 1..result.size { result[at - 1].start.minutes <= result[at].start.minutes }

  @drives.sorted_by(drive => drive.start.minutes)
}

// A card that was given as drives alone has nothing to compare, so it never differs.
pub fn GivenCard.differs_from(self, steps: [Step]) -> Bool {
  @steps.any(step => step.activity is not :drive) and @steps != steps.map(step => step.as_given())
}

// Puts the cards in order of number, and refuses any that make no sense whatever the timetable.
pub fn checked_in_order(given: [GivenCard]) -> List<GivenCard> fails GivenProblem {
  claim succeeds == are_sound(given)
  claim if succeeds { is_permutation(result, given) }
  claim if succeeds {
    every later, card in result {
      every earlier in 0..later { result[earlier].number < card.number }
    }
  }

  cards = given.sorted_by(card => card.number)
  for at, card in cards {
    invariant every done in 0..at {
      cards[done].is_sound()
        and every earlier in 0..done { cards[earlier].number < cards[done].number }
    }

    number = card.number
    if number < 1 { fail GivenProblem.number_below_one(number) }
    if at > 0 and cards[at - 1].number == number { fail GivenProblem.number_used_twice(number) }
    if card.drives.is_empty() { fail GivenProblem.no_drive(number) }
    if card.drives.first_where(drive => drive.end.minutes <= drive.start.minutes) is some(drive) {
      fail GivenProblem.runs_backward(number, drive.start, drive.end)
    }
  }

  cards
}

// Reads a report's JSON, from which anything that doesn't count may have been left out.
pub fn read_cards(source: [u8]) -> List<GivenCard> fails json.Error {
  json.decode_strict<WrittenReport>(source).cards.map(card => GivenCard {
    number: card.number,
    drives: card.steps.filter_map(step => if step is :drive(drive) { drive } else { none }),
    steps: card.steps.map(step => step.as_given()),
  })
}

// The fields that are ignored are listed too, so that a misspelled one can be refused.
data WrittenReport {
  cards: List<WrittenCard>,
  dropped: List<IgnoredDrop> = [],
  uncovered: List<IgnoredWork> = [],
}

data WrittenCard {
  number: Int,
  kept: Bool?,
  changed: Bool?,
  paid_minutes: Int?,
  driving_minutes: Int?,
  steps: List<WrittenStep>,
}

type WrittenStep =
  | drive(Drive)
  | sign_on(OtherStep)
  | walk(OtherStep)
  | meal(OtherStep)
  | wait(OtherStep)
  | sign_off(OtherStep)

data OtherStep { tram: Text?, start: Time?, from: Text?, end: Time?, to: Text? }
data IgnoredWork { tram: Text?, start: Time?, from: Text?, end: Time?, to: Text?, reason: Reason? }
data IgnoredDrop { number: Int?, reason: DropReason? }

WrittenReport is Json
WrittenStep is Json { tag = :member("activity") }

fn WrittenStep.as_given(self) -> GivenStep {
  match self {
    :drive(drive) => GivenStep {
      activity: :drive,
      start: drive.start,
      from: drive.from,
      end: drive.end,
      to: drive.to,
    }
    :sign_on(step) => step.as_given(:sign_on)
    :walk(step) => step.as_given(:walk)
    :meal(step) => step.as_given(:meal)
    :wait(step) => step.as_given(:wait)
    :sign_off(step) => step.as_given(:sign_off)
  }
}

fn OtherStep.as_given(self, activity: Activity) -> GivenStep {
  GivenStep { activity, start: @start, from: @from, end: @end, to: @to }
}
