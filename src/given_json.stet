// Reading given cards from a report's JSON, or from the same form written by hand.
import json { Json }
import ./cards { Activity, DropReason }
import ./clock { Time }
import ./given { Drive, GivenCard, GivenStep }
import ./roster { Reason }

// A card needs only its number and its drives. Any other step may lack details, though the card
// then comes back as changed. The rest of a report is checked for its form, and then ignored.
pub fn read_cards(source: [u8]) -> List<GivenCard> fails json.Error {
  json.decode_strict<WrittenReport>(source).cards.map(card => GivenCard {
    number: card.number,
    drives: card.steps.filter_map(step => if step is :drive(drive) { drive } else { none }),
    steps: card.steps.map(read_step),
  })
}

// The fields that are ignored are listed too, so that a misspelled one can be refused.
data WrittenReport {
  cards: List<WrittenCard>,
  dropped: List<IgnoredDrop> = [],
  uncovered: List<IgnoredWork> = [],
}

data WrittenCard {
  number: Int,
  kept: Bool?,
  changed: Bool?,
  paid_minutes: Int?,
  driving_minutes: Int?,
  steps: List<WrittenStep>,
}

// Only a drive has to have all of its details.
type WrittenStep =
  | drive(Drive)
  | sign_on(Details)
  | walk(Details)
  | meal(Details)
  | wait(Details)
  | sign_off(Details)

data Details { tram: Text?, start: Time?, from: Text?, end: Time?, to: Text? }
data IgnoredWork { tram: Text?, start: Time?, from: Text?, end: Time?, to: Text?, reason: Reason? }
data IgnoredDrop { number: Int?, reason: DropReason? }

WrittenReport is Json
WrittenStep is Json { tag = :member("activity") }

fn read_step(written: WrittenStep) -> GivenStep {
  (activity, Details { start, from, end, to, .. }) = match written {
    :drive(Drive { start, from, end, to, .. }) => return GivenStep {
      activity: :drive,
      start,
      from,
      end,
      to,
    }
    :sign_on(details) => (Activity.sign_on, details)
    :walk(details) => (Activity.walk, details)
    :meal(details) => (Activity.meal, details)
    :wait(details) => (Activity.wait, details)
    :sign_off(details) => (Activity.sign_off, details)
  }

  GivenStep { activity, start, from, end, to }
}
