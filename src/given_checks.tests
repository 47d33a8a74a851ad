import ./samples { given_card }

fn check_refusal(cards: [GivenCard]) -> Text {
  _ = checked_in_order(cards) catch e { return "{e}" }
  "accepted"
}

test "cards are put in order of number" {
  cards = [5, 1, 3].map(number => given_card(number, ["T1: 06:00 D, 06:01 A"]))
  expect checked_in_order(cards) == [cards[1], cards[2], cards[0]]
}

test "cards that make no sense are refused" {
  drives = ["T1: 06:00 D, 08:00 A"]
  expect check_refusal([given_card(0, drives)]) == "a card is numbered 0, but numbers start at 1"
  expect check_refusal([7, 2, 7].map(number => given_card(number, drives)))
    == "two cards are numbered 7"
  expect check_refusal([given_card(7, [])]) == "card 7 has no drive"

  end = each("08:00", "07:59")
  expect check_refusal([given_card(7, [drives[0], "T1: 08:00 A, {end} A"])])
    == "card 7 has a drive from 08:00 to {end}, which doesn't end after it starts"
}
