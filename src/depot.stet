// What the depot supplies, as it's written. network.stet checks that it makes sense.
import json { Json }
import ./clock { Minutes, Time }

pub data Depot {
  // The stop where drivers sign on and off, and trams are stabled. It's always a relief stop.
  name: Text,
  relief_stops: List<Text> = [],
  walks: List<Walk> = [],
  terms: Terms,
  trams: List<Tram>,
}

// A walk takes as long in either direction, unless the other direction is listed too.
pub data Walk { from: Text, to: Text, minutes: Minutes }

pub type Limit = Minutes where it >= 1

// The drivers' terms of work, in minutes.
pub data Terms {
  max_continuous_driving: Limit,
  min_meal: Limit,
  max_without_meal: Limit,
  max_span: Limit,
  sign_on: Minutes = 0,
  sign_off: Minutes = 0,
  min_paid: Minutes = 0,
}

// Each working lists the tram's calls in order. It may be one trip, or a whole spell on the road.
pub data Tram { name: Text, workings: List<Working> }
pub type Working = List<Call> where it.size >= 2, "must have at least two calls"
pub data Call { time: Time, stop: Text }

pub Depot is Json { name as "depot" }

// Unknown fields are refused, since a misspelled term would otherwise take its default.
pub fn Depot.from_json(source: [u8]) -> Depot { json.decode_strict<Depot>(source) }
