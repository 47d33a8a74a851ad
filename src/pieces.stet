// Pieces of work: a stretch of one tram's day.
import ./clock { Minutes }
import ./stops { Stop }

// Where a tram is at some time.
pub data Point { time: Minutes, stop: Stop }

// `tram` is a position in the depot's list of trams.
pub data Piece { tram: Size, start: Point, end: Point } where start.time < end.time

pub fn Piece.minutes(self) -> Int { @end.time - @start.time }

// Says whether `next` is the same tram, carrying straight on from this piece.
pub fn Piece.runs_into(self, next: Piece) -> Bool { @tram == next.tram and @end == next.start }

// Pieces are ordered by tram and then by time. Where two touch, the tram is at one stop.
pub spec fn in_order(pieces: [Piece]) -> Bool {
  every later in 0..pieces.size {
    every earlier in 0..later { pieces[earlier].precedes(pieces[later]) }
  }
}

spec fn Piece.precedes(self, next: Piece) -> Bool {
  @tram < next.tram or (@tram == next.tram and (@end == next.start or @end.time < next.start.time))
}

// One minute of one tram's day, named by the time when it begins.
pub data TramMinute { tram: Int, time: Int }

pub spec fn Piece.covers(self, minute: TramMinute) -> Bool {
  @tram == minute.tram and @start.time <= minute.time < @end.time
}

pub spec fn times_covered(pieces: [Piece], minute: TramMinute) -> Int {
  pieces.count(piece => piece.covers(minute))
}

// Says whether the piece is made of whole legs, with no gap between them.
pub spec fn Piece.follows(self, legs: [Piece]) -> Bool {
  is_at_a_leg_end(legs, @tram, @start)
    and is_at_a_leg_end(legs, @tram, @end)
    and every time in @start.time..@end.time { is_running(legs, @tram, time) }
}

spec fn is_running(legs: [Piece], tram: Size, time: Int) -> Bool {
  any leg in legs { leg.tram == tram and leg.start.time <= time < leg.end.time }
}

spec fn is_at_a_leg_end(legs: [Piece], tram: Size, point: Point) -> Bool {
  any leg in legs {
    leg.tram == tram and (leg.start == point or leg.end == point)
  }
}

pub spec fn all_follow(pieces: [Piece], legs: [Piece]) -> Bool {
  every piece in pieces { piece.follows(legs) }
}

pub spec fn driving_minutes(pieces: [Piece]) -> Int {
  pieces.sum(piece => piece.end.time - piece.start.time)
}

// Adds a piece to the end of a list, as part of the last one if it carries straight on from it.
pub fn push_joined(edit pieces: List<Piece>, piece: Piece) {
  claim every minute: TramMinute {
    times_covered(pieces, minute) == times_covered(old pieces, minute) + Int(piece.covers(minute))
  }

  claim every legs: [Piece] {
    if all_follow(old pieces, legs) and piece.follows(legs) { all_follow(pieces, legs) }
  }

  if pieces.last() is some(last) and last.runs_into(piece) {
    pieces[pieces.size - 1] = Piece { ..piece, start: last.start }
  } else {
    pieces.push(piece)
  }
}

// Divides pieces into the work before a time and the work after it. A piece that spans the time is
// cut where the next of its legs begins. `legs` are in order of tram and then time.
fn split(legs: [Piece], pieces: [Piece], time: Int) -> (List<Piece>, List<Piece>) {
  claim every minute: TramMinute {
    times_covered(result.0, minute) + times_covered(result.1, minute)
      == times_covered(pieces, minute)
  }

  claim if all_follow(pieces, legs) { all_follow(result.0, legs) and all_follow(result.1, legs) }

  var before = List<Piece>(), after = List<Piece>()
  for piece in pieces {
    if time <= piece.start.time {
      after.push(piece)
    } else if next_cut(legs, piece, time) is some(point) {
      before.push(Piece { ..piece, end: point })
      after.push(Piece { ..piece, start: point })
    } else {
      before.push(piece)
    }
  }

  (before, after)
}

// Cuts pieces wherever they can be cut, which gives the legs that they were made of.
pub fn legs_in(legs: [Piece], pieces: [Piece]) -> List<Piece> {
  claim every minute: TramMinute {
    times_covered(result, minute) == times_covered(pieces, minute)
  }

  claim if all_follow(pieces, legs) and in_order(legs) {
    all_follow(result, legs) and every part in result { legs.has(part) }
  }

  var parts = List<Piece>()
  for piece in pieces { parts.append(legs_of(legs, piece)) }

  parts
}

fn legs_of(legs: [Piece], piece: Piece) -> List<Piece> {
  claim every minute: TramMinute { times_covered(result, minute) == Int(piece.covers(minute)) }
  claim if piece.follows(legs) { all_follow(result, legs) }
  claim if piece.follows(legs) and in_order(legs) {
    every part in result { legs.has(part) }
  }

  var parts = List<Piece>(), rest = piece
  while next_cut(legs, rest, rest.start.time + 1) is some(point) {
    invariant every minute: TramMinute {
      times_covered(parts, minute) + Int(rest.covers(minute)) == Int(piece.covers(minute))
    }

    invariant if piece.follows(legs) { all_follow(parts, legs) and rest.follows(legs) }

    part = Piece { ..rest, end: point }
    proof uncut_piece_is_a_leg(legs, part)
    parts.push(part)
    rest = Piece { ..rest, start: point }
  }

  parts + [rest]
}

spec fn has_no_leg_start(legs: [Piece], tram: Size, from: Int, until: Int) -> Bool {
  every leg in legs { not (leg.tram == tram and from <= leg.start.time < until) }
}

proof fn uncut_piece_is_a_leg(legs: [Piece], piece: Piece) {
  spec is_uncut = has_no_leg_start(legs, piece.tram, piece.start.time + 1, piece.end.time)

  claim if in_order(legs) and piece.follows(legs) and is_uncut { legs.has(piece) }
}

// Finds the first point inside a piece, at or after a time, where it can be cut.
fn next_cut(legs: [Piece], piece: Piece, time: Int) -> Point? {
  claim if result is some(point) {
    piece.start.time < point.time < piece.end.time and is_at_a_leg_end(legs, piece.tram, point)
  }

  claim if in_order(legs) and time > piece.start.time {
    has_no_leg_start(legs, piece.tram, time, result?.time else piece.end.time)
  }

  if time >= piece.end.time { return none }
  leg = try legs.get(first_leg_from(legs, piece.tram, time))
  is_inside = leg.tram == piece.tram and piece.start.time < leg.start.time < piece.end.time
  if is_inside { leg.start } else { none }
}

// Returns the position of a tram's first leg that starts at or after a time, or where it would be.
pub fn first_leg_from(legs: [Piece], tram: Size, time: Int) -> Size {
  claim if in_order(legs) {
    every at, leg in legs {
      (at < result) == (leg.tram < tram or (leg.tram == tram and leg.start.time < time))
    }
  }

  legs.partition_point(leg => leg.tram < tram or (leg.tram == tram and leg.start.time < time))
}

// Says whether a tram's legs fill the time from one of their starts until one of their ends.
pub spec fn are_filling(legs: [Piece], tram: Size, from: Int, until: Int) -> Bool {
  from < until
    and (any leg in legs { leg.tram == tram and leg.start.time == from })
    and (any leg in legs { leg.tram == tram and leg.end.time == until })
    and every time in from..until { is_running(legs, tram, time) }
}

// Joins a tram's legs from one time until another. Returns none unless they fill just that time.
pub fn stretch_between(legs: [Piece], tram: Size, from: Int, until: Int) -> Piece? {
  claim if result is some(piece) {
    piece.tram == tram
      and piece.start.time == from
      and piece.end.time == until
      and piece.follows(legs)
  }

  claim if in_order(legs) and are_filling(legs, tram, from, until) { result is not none }

  first = first_leg_from(legs, tram, from)
  var stretch = try legs.get(first)
  if stretch.tram != tram or stretch.start.time != from { return none }
  for at in first + 1..legs.size {
    // The stretch is always whole legs, so it can't cross a time when the tram needs no driver.
    invariant stretch.tram == tram and stretch.start.time == from and stretch.follows(legs)
    invariant legs[at - 1].tram == tram and stretch.end == legs[at - 1].end
    invariant if in_order(legs) and are_filling(legs, tram, from, until) {
      stretch.end.time <= until
    }

    leg = legs[at]
    if stretch.end.time >= until or not stretch.runs_into(leg) { break }
    stretch = Piece { ..stretch, end: leg.end }
  }

  if stretch.end.time == until { stretch } else { none }
}

// Has two drivers trade all their work between two times. Depending on the times, that swaps two
// pieces, gives one away, moves a handover along a tram, or merges two duties.
pub fn exchange(
  legs: [Piece],
  one: [Piece],
  other: [Piece],
  from: Int,
  until: Int,
) -> (List<Piece>, List<Piece>) {
  claim every minute: TramMinute {
    times_covered(result.0, minute) + times_covered(result.1, minute)
      == times_covered(one, minute) + times_covered(other, minute)
  }

  claim if all_follow(one, legs) and all_follow(other, legs) {
    all_follow(result.0, legs) and all_follow(result.1, legs)
  }

  (crossed_one, crossed_other) = exchange_from(legs, one, other, from)
  exchange_from(legs, crossed_one, crossed_other, until)
}

fn exchange_from(
  legs: [Piece],
  one: [Piece],
  other: [Piece],
  time: Int,
) -> (List<Piece>, List<Piece>) {
  (one_before, one_after) = split(legs, one, time)
  (other_before, other_after) = split(legs, other, time)
  (joined(one_before, other_after), joined(other_before, one_after))
}

pub fn joined(take pieces: List<Piece>, more: [Piece]) -> List<Piece> {
  claim every minute: TramMinute {
    times_covered(result, minute) == times_covered(old pieces, minute) + times_covered(more, minute)
  }

  claim every legs: [Piece] {
    if all_follow(old pieces, legs) and all_follow(more, legs) { all_follow(result, legs) }
  }

  for piece in more { push_joined(edit pieces, piece) }
  pieces
}
