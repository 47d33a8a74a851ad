// Small depots for the tests, written in a shorthand.
import ./cards { Card }
import ./clock { Time }
import ./depot { Call, Depot, Terms, Tram, Walk, Working }
import ./given { Drive, GivenCard }
import ./network { Network }
import ./pieces { Piece }

pub const usual_terms = Terms {
  max_continuous_driving: 240,
  min_meal: 40,
  max_without_meal: 300,
  max_span: 600,
  sign_on: 10,
  sign_off: 5,
}

// Each tram is written as "05:00 Depot, 05:30 Beach; 05:40 Beach, 06:10 Depot", with a semicolon
// between workings, and is named by its position. North and South are the relief stops, 5 and 20
// minutes' walk from the depot.
pub fn depot_of(trams: [Str], terms: Terms = usual_terms) -> Depot {
  Depot {
    name: "Depot",
    relief_stops: ["North", "South"],
    walks: [
      Walk { from: "Depot", to: "North", minutes: 5 },
      Walk { from: "Depot", to: "South", minutes: 20 },
    ],
    terms,
    trams: List.filled_by(trams.size, at => tram_of("{at}", trams[at])),
  }
}

pub fn tram_of(name: Str, workings: Str) -> Tram {
  Tram { name, workings: workings.split(';').map(calls => Working(calls.split(',').map(call_of))) }
}

fn call_of(text: Str) -> Call {
  (time, some(stop)) = text.trim().cut(' ') else panic("a call is a time and a stop")
  Call { time: Time.read(time) else panic("a call begins with a time"), stop }
}

// Writes a piece as "0: 05:00 Depot, 06:10 North", beginning with its tram.
pub fn piece_text(network: Network, piece: Piece) -> Text {
  ends = [piece.start, piece.end].map(point => {
    "{Time { minutes: point.time }} {network.stops.name(point.stop)}"
  })

  "{piece.tram}: {ends.join(", ")}"
}

pub fn network_of(trams: [Str], terms: Terms = usual_terms) -> Network {
  Network(depot_of(trams, terms))
}

pub fn network_eating_at(mess_room: Str, trams: [Str]) -> Network {
  Network(Depot { ..depot_of(trams), mess_room })
}

// A tram that leaves the depot at one hour, passes North on each hour, and runs in at another.
pub fn hourly(from: Int, until: Int) -> Text {
  var calls = "{from}:00 Depot"
  for hour in from + 1..until { calls += ", {hour}:00 North" }
  "{calls}, {until}:00 Depot"
}

pub fn duty_text(network: Network, pieces: [Piece]) -> Text {
  pieces.map(piece => piece_text(network, piece)).join(" + ")
}

// Each drive is written as "0: 05:00 Depot, 06:10 North", beginning with its tram.
pub fn given_card(number: Int, drives: [Str]) -> GivenCard {
  GivenCard { number, drives: drives.map(written_drive) }
}

// Leaves out the steps, which don't decide whether a card is kept.
pub fn drives_alone(card: Card) -> GivenCard { GivenCard { ..card.as_given(), steps: [] } }

pub fn written_drive(text: Str) -> Drive {
  (tram, some(calls)) = text.cut(':') else panic("a drive begins with its tram")
  [start, end] = calls.split(',').map(call_of) else panic("a drive has two calls")
  Drive { tram, start: start.time, from: start.stop, end: end.time, to: end.stop }
}
