// Judging a card that's given back, against today's trams, walks and terms.
import ./cards { DropReason }
import ./clock { Time }
import ./given { Drive }
import ./keep_promises {
  at_work_since, drives_too_long, driving_since_meal, eats_too_late, first_broken_rule,
  fits_timetable, free_after, free_until, has_meal_before, has_rival_stop, rest_before,
}
import ./legal {
  break_between, changes_at_relief_stops, has_meal_after, has_meal_between, has_time_to_walk,
  has_meal_in_time, has_relief_ends, keeps_rules, rest_after, sign_off_time, sign_on_time, work_end,
  work_start,
}
import ./network { Network }
import ./pieces { Piece, TramMinute, are_filling, driving_minutes, stretch_between, times_covered }

part proofs/judging

pub spec fn drives_of(network: Network, pieces: [Piece]) -> [Drive] {
  pieces.map(piece => as_drive(network, piece))
}

// This is `drive_of` for claims, which need a value for any piece.
pub spec fn as_drive(network: Network, piece: Piece) -> Drive {
  Drive {
    tram: network.tram_names.get(piece.tram) else "",
    start: Time { minutes: piece.start.time },
    from: network.stops.names.get(piece.start.stop) else "",
    end: Time { minutes: piece.end.time },
    to: network.stops.names.get(piece.end.stop) else "",
  }
}

fn drive_of(network: Network, piece: Piece) -> Drive {
  claim result == as_drive(network, piece)

  Drive {
    tram: network.tram_names[piece.tram],
    start: Time { minutes: piece.start.time },
    from: network.stops.name(piece.start.stop),
    end: Time { minutes: piece.end.time },
    to: network.stops.name(piece.end.stop),
  }
}

// Returns none if the drive isn't in the timetable.
pub fn piece_of(network: Network, drive: Drive) -> Piece? {
  spec is_ready = network.has_every_leg() and drive.start.minutes < drive.end.minutes
  spec is_plain = fits_timetable(network.depot, drive) and not has_rival_stop(network.depot, drive)

  claim if result is some(piece) {
    piece.follows(network.legs)
      and has_relief_ends(network, piece)
      and as_drive(network, piece) == drive
  }

  claim if is_ready and result is not none { fits_timetable(network.depot, drive) }
  claim if is_ready and is_plain { result is not none }

  tram = try network.tram_names.find(drive.tram)
  proof if is_ready and is_plain { fitting_drive_is_whole_legs(network, tram, drive) }
  piece = try stretch_between(network.legs, tram, drive.start.minutes, drive.end.minutes)
  proof if is_plain { stretch_has_its_stops(network, piece, drive) }
  proof if is_ready and has_relief_ends(network, piece) { stretch_fits_timetable(network, piece) }
  if has_relief_ends(network, piece) and drive_of(network, piece) == drive { piece } else { none }
}

// Finds the first reason why one driver can't work these pieces. `is_legal` stops at the first
// fault in the day, which is quicker, but a later one may be for an earlier reason.
pub fn broken_rule(network: Network, pieces: [Piece]) -> DropReason? {
  require pieces.size > 0
  proved require changes_at_relief_stops(network, pieces)

  spec depot = network.depot
  spec drives = drives_of(network, pieces)

  claim result == first_broken_rule(depot, drives)
  claim if result is none { keeps_rules(network, pieces) }

  proof drives_keep_same_times(network, pieces)
  terms = network.terms
  signs_on = sign_on_time(network, pieces[0])
  signs_off = sign_off_time(network, pieces[pieces.size - 1])
  var working_since = signs_on, driving = 0, is_overworked = false, is_hungry = false
  for at, piece in pieces {
    invariant working_since == at_work_since(depot, drives, max(at - 1, 0))
    invariant driving == if at == 0 { 0 } else { driving_since_meal(depot, drives, at - 1) }
    invariant every gap in 1..min(at + 1, pieces.size) { rest_before(depot, drives, gap) >= 0 }
    invariant is_overworked == any done in 0..at { drives_too_long(depot, drives, done) }
    invariant is_hungry == any done in 0..at { eats_too_late(depot, drives, done) }

    if at > 0 {
      before = break_between(network, pieces[at - 1], piece)
      if before.is_meal { (working_since, driving) = (before.end, 0) }
    }

    var free_at = signs_off
    if pieces.get(at + 1) is some(next) {
      free_at = break_between(network, piece, next).start
      if free_at > next.start.time { return :no_time_to_walk }
    }

    driving += piece.minutes()
    if driving > terms.max_continuous_driving { is_overworked = true }
    if free_at - working_since > terms.max_without_meal { is_hungry = true }
  }

  if is_overworked { return :too_much_driving }
  if is_hungry { return :late_meal }
  proof unbroken_rules_are_kept(network, pieces, drives)
  if signs_off - signs_on > terms.max_span { :over_span } else { none }
}
