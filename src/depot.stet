// What the depot supplies, as it's written. network.stet checks that it makes sense.
import json { Json }
import ./clock { Minutes, Time, last_minute }

pub data Depot {
  // The stop where drivers sign on and off, and trams are stabled. It's always a relief stop.
  name: Text,
  relief_stops: List<Text> = [],
  // The relief stop where every meal is taken. With none, a driver eats where the next tram is.
  mess_room: Text? = none,
  walks: List<Walk> = [],
  terms: Terms,
  trams: List<Tram>,
}

// A walk takes as long in either direction, unless the other direction is listed too.
pub data Walk { from: Text, to: Text, minutes: Minutes }

pub type Limit = Minutes where it >= 1

// The drivers' terms of work, in minutes.
pub data Terms {
  max_continuous_driving: Limit,
  min_meal: Limit,
  max_without_meal: Limit,
  max_span: Limit,
  sign_on: Minutes = 0,
  sign_off: Minutes = 0,
  min_paid: Minutes = 0,
}

// Each working lists the tram's calls in order. It may be one trip or a whole run, which is the
// tram's time on the road between two stays in the depot.
pub data Tram { name: Text, workings: List<Working> }
pub type Working = List<Call> where it.size >= 2, "must have at least two calls"
pub data Call { time: Time, stop: Text }

pub Depot is Json { name as "depot" }

// Unknown fields are refused, since a misspelled term would otherwise take its default.
pub fn Depot.from_json(source: [u8]) -> Depot fails json.Error { json.decode_strict<Depot>(source) }

// The rest says what a depot's lists mean, for claims. It uses none of the planner's tables.

pub spec fn Depot.is_relief(self, stop: Str) -> Bool { stop == @name or @relief_stops.has(stop) }

pub spec fn Depot.allows_meal_at(self, stop: Str) -> Bool {
  @mess_room is none or @mess_room == stop
}

// Says whether a driver with this long to get from one tram to the next has time for a meal.
pub spec fn Depot.fits_meal(self, from: Str, to: Str, minutes: Int) -> Bool {
  stop = @mess_room else to
  @walking_time(from, stop) + @terms.min_meal + @walking_time(stop, to) <= minutes
}

pub spec fn Tram.calls_at(self, time: Int, stop: Str) -> Bool {
  any working in @workings {
    any call in working { call.time.minutes == time and call.stop == stop }
  }
}

// Says whether a tram calls at a relief stop at this time, on any of these workings.
pub spec fn Depot.has_relief_call(self, workings: [Working], time: Int) -> Bool {
  any working in workings {
    any call in working { call.time.minutes == time and @is_relief(call.stop) }
  }
}

// Says whether the depot has to be accepted. Any other has to be refused.
pub spec fn Depot.is_sound(self) -> Bool {
  @has_sound_walks()
    and @has_sound_mess_room()
    and @has_distinct_trams()
    and every tram in @trams { tram.is_sound() }
}

pub spec fn Depot.has_sound_mess_room(self) -> Bool { @is_relief(@mess_room else @name) }

pub spec fn Tram.is_sound(self) -> Bool {
  every at, working in @workings {
    has_sound_times(working) and (at == 0 or carries_on(@workings[at - 1], working))
  }
}

pub spec fn has_sound_times(calls: [Call]) -> Bool {
  every at, call in calls {
    0 <= call.time.minutes <= last_minute
      and (at == 0 or calls[at - 1].time.minutes <= call.time.minutes)
  }
}

pub spec fn carries_on(working: Working, next: Working) -> Bool {
  last = working[working.size - 1]
  last.stop == next[0].stop and last.time.minutes <= next[0].time.minutes
}

pub spec fn Depot.has_distinct_trams(self) -> Bool {
  every later, tram in @trams {
    every earlier in 0..later { @trams[earlier].name != tram.name }
  }
}

// With no walk listed either way, a driver goes by way of the depot.
pub spec fn Depot.walking_time(self, from: Str, to: Str) -> Int {
  if @direct_walk(from, to) is some(minutes) { return minutes }
  (@direct_walk(from, @name) else 0) + (@direct_walk(@name, to) else 0)
}

pub spec fn Depot.direct_walk(self, from: Str, to: Str) -> Minutes? {
  if from == to { return 0 }
  listed_walk(@walks, from, to) else listed_walk(@walks, to, from)
}

pub spec fn listed_walk(walks: [Walk], from: Str, to: Str) -> Minutes? {
  at = try walks.find_where(walk => walk.from == from and walk.to == to)
  walks[at].minutes
}

// Says whether the walks give exactly one time between any two relief stops.
pub spec fn Depot.has_sound_walks(self) -> Bool {
  (every walk in @walks { @is_sound_walk(walk) })
    and every stop in @relief_stops { @direct_walk(stop, @name) is not none }
}

pub spec fn Depot.is_sound_walk(self, walk: Walk) -> Bool {
  @is_relief(walk.from)
    and @is_relief(walk.to)
    and (walk.from != walk.to or walk.minutes == 0)
    and listed_walk(@walks, walk.from, walk.to) == walk.minutes
}
