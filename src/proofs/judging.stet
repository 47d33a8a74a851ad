// The lemmas that tie pieces, which use the planner's tables, to drives, which use the depot's
// names.
part of judging

// Says whether the drives take as long as the pieces, with the same walks and meals.
spec fn keep_same_times(network: Network, pieces: [Piece], drives: [Drive]) -> Bool {
  drives.size == pieces.size
    and pieces.size > 0
    and at_work_since(network.depot, drives, 0) == work_start(network, pieces, 0)
    and every at in 0..pieces.size {
      drives[at].start.minutes == pieces[at].start.time
        and drives[at].end.minutes == pieces[at].end.time
        and free_after(network.depot, drives, at) == work_end(network, pieces, at)
        and (at == 0 or free_until(network.depot, drives, at) == work_start(network, pieces, at))
        and (at == 0
          or has_meal_before(network.depot, drives, at) == has_meal_after(network, pieces, at - 1))
    }
}

proof fn drives_keep_same_times(network: Network, pieces: [Piece]) {
  require pieces.size > 0, changes_at_relief_stops(network, pieces)

  claim keep_same_times(network, pieces, drives_of(network, pieces))
}

proof fn stretch_fits_timetable(network: Network, piece: Piece) {
  require network.has_every_leg(), piece.follows(network.legs), has_relief_ends(network, piece)

  claim fits_timetable(network.depot, as_drive(network, piece))

  prove every time in piece.start.time..piece.end.time {
    times_covered(network.legs, TramMinute { tram: piece.tram, time }) > 0
  }
}

// A tram that's running is taken over at each of its relief calls.
proof fn fitting_drive_is_whole_legs(network: Network, tram: Size, drive: Drive) {
  require network.has_every_leg(), network.tram_names.get(tram) == drive.tram
  require drive.start.minutes < drive.end.minutes, fits_timetable(network.depot, drive)

  spec from = drive.start.minutes
  spec until = drive.end.minutes

  claim are_filling(network.legs, tram, from, until)

  prove network.depot.has_relief_call(network.depot.trams[tram].workings, from)
  prove network.depot.has_relief_call(network.depot.trams[tram].workings, until)
  prove every time in from..until { times_covered(network.legs, TramMinute { tram, time }) > 0 }
  prove times_covered(network.legs, TramMinute { tram, time: from }) > 0
  prove times_covered(network.legs, TramMinute { tram, time: until - 1 }) > 0
}

proof fn stretch_has_its_stops(network: Network, piece: Piece, drive: Drive) {
  require piece.follows(network.legs), network.tram_names.get(piece.tram) == drive.tram
  require piece.start.time == drive.start.minutes, piece.end.time == drive.end.minutes
  require fits_timetable(network.depot, drive), not has_rival_stop(network.depot, drive)

  claim has_relief_ends(network, piece) and as_drive(network, piece) == drive

  spec tram = network.depot.trams[piece.tram]
  prove network.depot.has_relief_call(tram.workings, piece.start.time)
  prove network.depot.has_relief_call(tram.workings, piece.end.time)
  prove has_relief_ends(network, piece)
}

proof fn unbroken_rules_are_kept(network: Network, pieces: [Piece], drives: [Drive]) {
  require changes_at_relief_stops(network, pieces), keep_same_times(network, pieces, drives)

  claim if first_broken_rule(network.depot, drives) is none { keeps_rules(network, pieces) }

  if first_broken_rule(network.depot, drives) is none {
    prove every last in 0..pieces.size { has_meal_in_time(network, pieces, last) } by {
      prove every first in 0..last + 1 {
        has_meal_between(network, pieces, first, last)
          or is_within_spell(network, pieces, drives, first, last)
      } by {
        pieces_are_within_spell(network, pieces, drives, first, last)
      }
    }
  }
}

// Says whether the pieces from `first` to `last` are no more work than the spell so far.
spec fn is_within_spell(
  network: Network,
  pieces: [Piece],
  drives: [Drive],
  first: Int,
  last: Int,
) -> Bool {
  require 0 <= first <= last < pieces.size, drives.size == pieces.size

  driving_minutes(pieces[first..last + 1]) <= driving_since_meal(network.depot, drives, last)
    and at_work_since(network.depot, drives, last) <= work_start(network, pieces, first)
}

proof fn pieces_are_within_spell(
  network: Network,
  pieces: [Piece],
  drives: [Drive],
  first: Int,
  last: Int,
) {
  require keep_same_times(network, pieces, drives), has_time_to_walk(network, pieces)
  require 0 <= first <= last < pieces.size
  decreases last

  claim has_meal_between(network, pieces, first, last)
    or is_within_spell(network, pieces, drives, first, last)

  if last > 0 {
    pieces_are_within_spell(network, pieces, drives, min(first, last - 1), last - 1)
  }
}
