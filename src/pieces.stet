// Pieces of work: a stretch of one tram's day.
import ./clock { Minutes }
import ./stops { Stop }

// Where a tram is at some time.
pub data Point { time: Minutes, stop: Stop }

// `tram` is a position in the depot's list of trams.
pub data Piece { tram: Size, start: Point, end: Point } where start.time < end.time

pub fn Piece.minutes(self) -> Int { @end.time - @start.time }

// Says whether `next` is the same tram, carrying straight on from this piece.
pub fn Piece.runs_into(self, next: Piece) -> Bool { @tram == next.tram and @end == next.start }

// How many of the pieces have this tram during the minute that begins at `minute`.
pub spec fn times_covered(pieces: [Piece], tram: Int, minute: Int) -> Int {
  pieces.count(piece => piece.tram == tram and piece.start.time <= minute < piece.end.time)
}

pub spec fn driving_minutes(pieces: [Piece]) -> Int {
  pieces.sum(piece => piece.end.time - piece.start.time)
}

// Adds a piece to the end of a list, as part of the last one if it carries straight on from it.
pub fn push_joined(edit pieces: List<Piece>, piece: Piece) {
  if pieces.last() is some(last) and last.runs_into(piece) {
    pieces[pieces.size - 1] = Piece { ..piece, start: last.start }
  } else {
    pieces.push(piece)
  }
}
