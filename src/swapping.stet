// Swapping pieces between drafts, for the searches in mending.stet and improving.stet. Both are
// simulated annealing: they accept some swaps that cost a little, and more of them at a higher
// temperature. Each has its own energy, which is the number that it tries to bring down.
import random
import ./drafts { Draft, is_regrouping }
import ./legal { is_legal }
import ./network { Network }
import ./pieces { Piece, exchange, first_leg_from }

pub const default_rounds = 200

// How long to search. The same effort always gives the same roster.
pub data Effort { rounds: Size = default_rounds, seed: Int = 0 }

// Goes from `first` toward `last` by the same factor in each round.
pub fn temperature_in(round: Int, effort: Effort, first: F64, last: F64) -> F64 {
  first * (last / first).pow(F64(round + 1) / F64(effort.rounds))
}

pub type Search {
  pub readonly drafts: List<Draft> = [],
  // For each of the network's legs, the draft that has it. It's only used to suggest partners.
  holders: List<Size?> = [],
  rng: random.Rng,
}

pub fn Search.new(network: Network, take drafts: List<Draft>, seed: Int) -> Search {
  claim is_regrouping(old drafts, result.drafts, network.legs)

  var search = Search { rng: random.new(seed) }
  search.restart(network, drafts)
  search
}

pub fn Search.restart(edit self, network: Network, take drafts: List<Draft>) {
  claim is_regrouping(old drafts, @drafts, network.legs)

  @holders = List.filled(network.legs.size, none)
  for at, draft in drafts { mark_holder(edit @holders, network.legs, draft, at) }

  // Covering more work may take more drivers, and a swap can only reach a draft that's there.
  drafts.grow_by(drafts.count(draft => not is_legal(network, draft)), [])
  @drafts = drafts
}

// Draws one of these positions, by the same random numbers as the swaps.
pub fn Search.pick_among(edit self, positions: [Size]) -> Size? { try @rng.choice(positions) }

// Proposes a swap between one draft and some other, and makes it or not by its change in energy.
pub fn Search.try_swap(
  edit self,
  network: Network,
  one: Size,
  temperature: F64,
  energy_of: fn([Piece]) -> F64,
) {
  claim is_regrouping(old @drafts, @drafts, network.legs)

  if @drafts[one].is_empty() { return }
  other = @pick_partner(network, one) else return
  if other == one { return }

  (time, other_time) = (@pick_time(one, other), @pick_time(one, other))
  if time == other_time { return }

  (from, until) = (min(time, other_time), max(time, other_time))
  (new_one, new_other) = exchange(network.legs, @drafts[one], @drafts[other], from, until)
  before = energy_of(@drafts[one]) + energy_of(@drafts[other])
  after = energy_of(new_one) + energy_of(new_other)
  damping = cut_damping(@drafts[one].size + @drafts[other].size, new_one.size + new_other.size)
  if @rng.float() >= ((before - after) / temperature - damping).exp() { return }

  mark_holder(edit @holders, network.legs, new_one, one)
  mark_holder(edit @holders, network.legs, new_other, other)
  @drafts[one] = new_one
  @drafts[other] = new_other
}

const usual_pieces_per_pair = 8

// A swap's chance is divided by e to this power, which is about 150, for each piece that it adds.
const damping_per_cut = 5.0

// Where trams are often at a relief stop together, far more swaps cut pieces than rejoin them, and
// while the search is hot, the cost of a piece is too little to stop duties from being shredded. So
// once two drafts have many pieces between them, each new one makes a swap far less likely. Moving
// pieces is still free, since a duty may have to be made of many short workings.
fn cut_damping(old_pieces: Int, new_pieces: Int) -> F64 {
  if new_pieces <= usual_pieces_per_pair { return 0.0 }
  damping_per_cut * F64(max(new_pieces - old_pieces, 0))
}

// Half the time this is any draft, and otherwise one that hands a tram to or from this one.
fn Search.pick_partner(edit self, network: Network, one: Size) -> Size? {
  if @rng.chance(0.5) { return @rng.below(@drafts.size) }
  piece = try @rng.choice(@drafts[one])
  neighbour = if @rng.chance(0.5) {
    first_leg_from(network.legs, piece.tram, piece.start.time) - 1
  } else {
    first_leg_from(network.legs, piece.tram, piece.end.time)
  }

  try @holders.get(neighbour)
}

// Picks an end of one of the two drafts' pieces, or a time inside one.
fn Search.pick_time(edit self, one: Size, other: Size) -> Int {
  count = @drafts[one].size
  at = @rng.below(count + @drafts[other].size)
  piece = if at < count { @drafts[one][at] } else { @drafts[other][at - count] }
  match @rng.below(3) {
    0 => piece.start.time
    1 => piece.end.time
    else => @rng.between(piece.start.time, piece.end.time)
  }
}

fn mark_holder(edit holders: [Size?], legs: [Piece], draft: [Piece], holder: Size) {
  for piece in draft {
    first = first_leg_from(legs, piece.tram, piece.start.time)
    for at in first..first_leg_from(legs, piece.tram, piece.end.time) { holders[at] = holder }
  }
}
