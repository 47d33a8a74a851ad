// Refusing given cards that make no sense, whatever the timetable.
import ./clock { Time }
import ./given { GivenCard }

pub type GivenProblem =
  | number_below_one(number: Int)
  | number_used_twice(number: Int)
  | no_drive(number: Int)
  | runs_backward(number: Int, start: Time, end: Time)
  | no_numbers_left(highest: Int)

pub GivenProblem is Shown {
  fn text(self) -> Text {
    match self {
      :number_below_one(number) => "a card is numbered {number}, but numbers start at 1"
      :number_used_twice(number) => "two cards are numbered {number}"
      :no_drive(number) => "card {number} has no drive"
      :runs_backward(number, start, end) =>
        "card {number} has a drive from {start} to {end}, which doesn't end after it starts"
      :no_numbers_left(highest) => "there aren't enough numbers after {highest} for the new duties"
    }
  }
}

// Says whether the cards have to be accepted. Any others have to be refused.
pub spec fn are_sound(cards: [GivenCard]) -> Bool {
  (every card in cards { card.is_sound() }) and every later, card in cards {
    every earlier in 0..later { cards[earlier].number != card.number }
  }
}

// Puts the cards in order of number, or fails for the first that isn't sound.
pub fn checked_in_order(given: [GivenCard]) -> List<GivenCard> fails GivenProblem {
  claim succeeds == are_sound(given)
  claim if succeeds { is_permutation(result, given) }
  claim if succeeds {
    every later, card in result {
      every earlier in 0..later { result[earlier].number < card.number }
    }
  }

  cards = given.sorted_by(card => card.number)
  for at, card in cards {
    invariant every done in 0..at {
      cards[done].is_sound()
        and every earlier in 0..done { cards[earlier].number < cards[done].number }
    }

    number = card.number
    if number < 1 { fail GivenProblem.number_below_one(number) }
    if at > 0 and cards[at - 1].number == number { fail GivenProblem.number_used_twice(number) }
    if card.drives.is_empty() { fail GivenProblem.no_drive(number) }
    if card.drives.first_where(drive => drive.end.minutes <= drive.start.minutes) is some(drive) {
      fail GivenProblem.runs_backward(number, drive.start, drive.end)
    }
  }

  cards
}
