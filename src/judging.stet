// Judging a card that's given back, against today's trams, walks and terms.
import ./clock { Time }
import ./given { Drive, DropReason }
import ./legal { arrival_time, has_relief_ends, is_meal, sign_off_time, sign_on_time }
import ./network { Network }
import ./pieces { Piece, stretch_between }

pub fn drive_of(network: Network, piece: Piece) -> Drive {
  Drive {
    tram: network.tram_names[piece.tram],
    start: Time { minutes: piece.start.time },
    from: network.stops.name(piece.start.stop),
    end: Time { minutes: piece.end.time },
    to: network.stops.name(piece.end.stop),
  }
}

// Returns none if the drive isn't in the timetable.
pub fn piece_of(network: Network, drive: Drive) -> Piece? {
  tram = try network.tram_names.find(drive.tram)
  piece = try stretch_between(network.legs, tram, drive.start.minutes, drive.end.minutes)
  if has_relief_ends(network, piece) and drive_of(network, piece) == drive { piece } else { none }
}

// Finds the first reason why one driver can't work these pieces. `is_legal` stops at the first
// fault in the day, which is quicker, but a later one may be for an earlier reason.
pub fn broken_rule(network: Network, pieces: [Piece]) -> DropReason? {
  require pieces.size > 0

  terms = network.terms
  signs_on = sign_on_time(network, pieces[0])
  signs_off = sign_off_time(network, pieces[pieces.size - 1])
  var working_since = signs_on, driving = 0, drives_too_long = false, eats_too_late = false
  for at, piece in pieces {
    if at > 0 and is_meal(network, pieces[at - 1], piece) {
      (working_since, driving) = (piece.start.time, 0)
    }

    var free_at = signs_off
    if pieces.get(at + 1) is some(next) {
      free_at = arrival_time(network, piece, next)
      if free_at > next.start.time { return :no_time_to_walk }
    }

    driving += piece.minutes()
    if driving > terms.max_continuous_driving { drives_too_long = true }
    if free_at - working_since > terms.max_without_meal { eats_too_late = true }
  }

  if drives_too_long { return :too_much_driving }
  if eats_too_late { return :late_meal }
  if signs_off - signs_on > terms.max_span { :over_span } else { none }
}
