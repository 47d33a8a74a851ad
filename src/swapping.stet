// The last stages of planning, which both swap pieces between drafts. `mend` makes illegal drafts
// legal, and `improve` makes the duties cheaper. Both are simulated annealing: they accept some
// swaps that cost a little, and more of them at a higher temperature.
import random
import ./drafts {
  Draft, are_broken_up, break_up_illegal, drafts_follow, gather_illegal, is_regrouping,
}
import ./legal { is_legal, keeps_rules, overrun }
import ./network { Network }
import ./pay { minutes_owed, paid_minutes }
import ./pieces { Piece, driving_minutes, exchange, first_leg_from }

pub const default_rounds = 200

// How long to search. The same effort always gives the same roster.
pub data Effort { rounds: Size = default_rounds, seed: Int = 0 }

// Costs are compared field by field, in this order. `minutes` is the paid time, plus a charge for
// each piece so that nobody changes trams to save a minute or two.
pub data Cost { uncovered: Int = 0, duties: Int = 0, minutes: Int = 0 }

pub Cost is Ordered

const piece_charge = 10

// What a roster is judged by, for claims. The search's own `Cost` is proved to agree with it.
pub spec data Outcome { uncovered: Int, duties: Int, paid_minutes: Int, pieces: Int }

// Uncovered work comes first, then duties, and then paid time with ten minutes for each piece.
pub spec fn Outcome.is_no_worse_than(self, other: Outcome) -> Bool {
  if @uncovered != other.uncovered { return @uncovered < other.uncovered }
  if @duties != other.duties { return @duties < other.duties }
  @paid_minutes + 10 * @pieces <= other.paid_minutes + 10 * other.pieces
}

pub spec fn Outcome.plus(self, other: Outcome) -> Outcome {
  Outcome {
    uncovered: @uncovered + other.uncovered,
    duties: @duties + other.duties,
    paid_minutes: @paid_minutes + other.paid_minutes,
    pieces: @pieces + other.pieces,
  }
}

pub spec fn outcome_of(network: Network, drafts: [Draft]) -> Outcome {
  Outcome {
    uncovered: drafts.sum(draft => draft_outcome(network, draft).uncovered),
    duties: drafts.sum(draft => draft_outcome(network, draft).duties),
    paid_minutes: drafts.sum(draft => draft_outcome(network, draft).paid_minutes),
    pieces: drafts.sum(draft => draft_outcome(network, draft).pieces),
  }
}

spec fn draft_outcome(network: Network, draft: [Piece]) -> Outcome {
  if not keeps_rules(network, draft) {
    return Outcome { uncovered: driving_minutes(draft), duties: 0, paid_minutes: 0, pieces: 0 }
  }

  Outcome {
    uncovered: 0,
    duties: 1,
    paid_minutes: minutes_owed(network, draft),
    pieces: draft.size,
  }
}

spec fn Cost.measures(self, outcome: Outcome) -> Bool {
  @uncovered == outcome.uncovered
    and @duties == outcome.duties
    and @minutes == outcome.paid_minutes + piece_charge * outcome.pieces
}

// Each round tries this many swaps for every draft.
const tries_per_round = 100

// These are in paid minutes, and were tuned on made-up depots of 20 and 60 trams.
const first_temperature = 60.0
const last_temperature = 2.0
const filling_weight = 300.0
const duty_weight = 1_000.0
const uncovered_weight = 1_000_000.0

const usual_pieces_per_pair = 8
const damping_per_cut = 5.0

// These are in minutes of overrun, and were tuned on made-up days with far relief stops.
const first_mending_temperature = 0.3
const last_mending_temperature = 150.0
const illegal_weight = 30.0

// A round of mending has this many passes, which each try this many swaps for each draft that
// was illegal at the start.
const passes_per_round = 20
const tries_per_pass = 15

// Mends each sketch, which has the same work as `drafts`, and returns the cheapest of them all.
pub fn mend_best(
  network: Network,
  take drafts: List<Draft>,
  sketches: [List<Draft>],
  effort: Effort,
) -> List<Draft> {
  proved require every sketch in sketches { is_regrouping(drafts, sketch, network.legs) }

  claim is_regrouping(old drafts, result, network.legs)
  claim outcome_of(network, result).is_no_worse_than(outcome_of(network, old drafts))
  claim if effort.rounds == 0 { result == old drafts }
  claim if drafts_follow(old drafts, network.legs) and are_broken_up(network, old drafts) {
    are_broken_up(network, result)
  }

  if effort.rounds == 0 { return drafts }

  // The sketch with fewer duties at first may be the one that can't be improved, so rivals are
  // judged after a short trial.
  trial = Effort { ..effort, rounds: if sketches.size > 1 { effort.rounds / 10 } else { 0 } }
  var best = drafts
  for sketch in sketches {
    tried = improve(network, mend(network, sketch, effort), trial)
    if total_cost(network, tried) < total_cost(network, best) { best = tried }
  }

  best
}

// Looks for duties that take several swaps to put together, which `improve` can't, since it sees no
// gain until the last of them. It starts cold, to disturb little where a small change will do, and
// only heats up while some work is still uncovered.
fn mend(network: Network, sketch: [Draft], effort: Effort) -> List<Draft> {
  claim is_regrouping(sketch, result, network.legs)
  claim if drafts_follow(sketch, network.legs) { are_broken_up(network, result) }

  // Tight terms can leave hundreds of illegal drafts for each tram, which mustn't take any longer.
  needy = min(illegal_positions(network, sketch).size, network.tram_names.size)
  var search = Search(network, sketch, effort.seed)
  var best = break_up_illegal(network, sketch), best_cost = total_cost(network, best)
  for round in 0..effort.rounds {
    invariant is_regrouping(sketch, search.drafts, network.legs)

    if best_cost.uncovered == 0 { break }
    temperature = temperature_in(round, effort, first_mending_temperature, last_mending_temperature)
    search.run_mending_round(network, temperature, needy)
    candidate = break_up_illegal(network, search.drafts)
    cost = total_cost(network, candidate)
    if cost < best_cost { (best, best_cost) = (candidate, cost) }
  }

  best
}

// Returns the cheapest drafts that any round ended with, once the illegal ones are broken up.
pub fn improve(network: Network, take drafts: List<Draft>, effort: Effort) -> List<Draft> {
  claim is_regrouping(old drafts, result, network.legs)
  claim outcome_of(network, result).is_no_worse_than(outcome_of(network, old drafts))
  claim if effort.rounds == 0 { result == old drafts }
  claim if drafts_follow(old drafts, network.legs) and are_broken_up(network, old drafts) {
    are_broken_up(network, result)
  }

  var search = Search(network, gather_illegal(network, drafts), effort.seed)
  var best = drafts, best_cost = total_cost(network, best)
  for round in 0..effort.rounds {
    invariant is_regrouping(old drafts, search.drafts, network.legs)
    invariant best_cost.measures(outcome_of(network, best))

    // The search may get worse, but `best` is only ever replaced by something better.
    invariant outcome_of(network, best).is_no_worse_than(outcome_of(network, old drafts))

    search.run_round(network, temperature_in(round, effort, first_temperature, last_temperature))
    candidate = break_up_illegal(network, search.drafts)
    cost = total_cost(network, candidate)
    if cost < best_cost { (best, best_cost) = (candidate, cost) }

    // Every draft gets its share of a round, and there may be thousands of uncovered legs.
    if cost.uncovered > 0 { search.restart(network, gather_illegal(network, candidate)) }
  }

  best
}

fn temperature_in(round: Int, effort: Effort, first: F64, last: F64) -> F64 {
  first * (last / first).pow(F64(round + 1) / F64(effort.rounds))
}

pub fn total_cost(network: Network, drafts: [Draft]) -> Cost {
  claim result.measures(outcome_of(network, drafts))

  costs = drafts.map(draft => cost_of(network, draft))
  Cost {
    uncovered: costs.sum(cost => cost.uncovered),
    duties: costs.sum(cost => cost.duties),
    minutes: costs.sum(cost => cost.minutes),
  }
}

fn cost_of(network: Network, draft: [Piece]) -> Cost {
  claim result.measures(draft_outcome(network, draft))

  if not is_legal(network, draft) {
    return Cost { uncovered: draft.sum(piece => piece.minutes()) }
  }

  Cost { duties: 1, minutes: paid_minutes(network, draft) + piece_charge * draft.size }
}

// A draft's cost as the one number that steers the search. A half-full duty gets an extra charge,
// which drains short duties into long ones until the short ones can be dropped.
fn energy(network: Network, draft: [Piece]) -> F64 {
  cost = cost_of(network, draft)
  if cost.duties == 0 { return uncovered_weight * F64(cost.uncovered) }
  fullness = F64(draft.sum(piece => piece.minutes())) / F64(network.terms.max_span)
  duty_weight + F64(cost.minutes) + filling_weight * fullness * (1.0 - fullness)
}

// While mending, all that counts is how far a draft is from being legal. The extra charge stops one
// draft's overrun from being shared out among several.
fn mending_energy(network: Network, draft: [Piece]) -> F64 {
  minutes = if draft.is_empty() { 0 } else { overrun(network, draft) }
  if minutes == 0 { 0.0 } else { illegal_weight + F64(minutes) }
}

// Where trams are often at a relief stop together, far more swaps cut pieces than mend them, and
// while the search is hot, `piece_charge` is too little to stop duties from being shredded. So once
// two drafts have many pieces between them, each new one makes a swap about 150 times less likely.
// Moving pieces is still free, since a duty may have to be made of many short workings.
fn cut_damping(old_pieces: Int, new_pieces: Int) -> F64 {
  if new_pieces <= usual_pieces_per_pair { return 0.0 }
  damping_per_cut * F64(max(new_pieces - old_pieces, 0))
}

type Search {
  drafts: List<Draft> = [],
  // For each of the network's legs, the draft that has it. It's only used to suggest partners.
  holders: List<Size?> = [],
  rng: random.Rng,
}

fn Search.new(network: Network, take drafts: List<Draft>, seed: Int) -> Search {
  claim is_regrouping(old drafts, result.drafts, network.legs)

  var search = Search { rng: random.new(seed) }
  search.restart(network, drafts)
  search
}

fn Search.restart(edit self, network: Network, take drafts: List<Draft>) {
  claim is_regrouping(old drafts, @drafts, network.legs)

  @holders = List.filled(network.legs.size, none)
  for at, draft in drafts { mark_holder(edit @holders, network.legs, draft, at) }

  // Covering more work may take more drivers, and a swap can only reach a draft that's there.
  drafts.grow_by(drafts.count(draft => not is_legal(network, draft)), [])
  @drafts = drafts
}

fn Search.run_round(edit self, network: Network, temperature: F64) {
  claim is_regrouping(old @drafts, @drafts, network.legs)

  count = @drafts.size
  for attempt in 0..tries_per_round * count {
    @try_swap(network, attempt % count, temperature, draft => energy(network, draft))
  }
}

// Only an illegal draft starts a swap here, so the rest are left alone unless they can help. A swap
// may pass an overrun on to another draft, so each pass finds the illegal ones afresh.
fn Search.run_mending_round(edit self, network: Network, temperature: F64, needy: Size) {
  claim is_regrouping(old @drafts, @drafts, network.legs)

  for _ in 0..passes_per_round {
    illegal = illegal_positions(network, @drafts)
    for _ in 0..tries_per_pass * needy {
      one = @rng.choice(illegal) else return
      @try_swap(network, one, temperature, draft => mending_energy(network, draft))
    }
  }
}

fn illegal_positions(network: Network, drafts: [Draft]) -> List<Size> {
  var positions = List<Size>()
  for at, draft in drafts {
    if not draft.is_empty() and not is_legal(network, draft) { positions.push(at) }
  }

  positions
}

fn Search.try_swap(
  edit self,
  network: Network,
  one: Size,
  temperature: F64,
  energy_of: fn([Piece]) -> F64,
) {
  claim is_regrouping(old @drafts, @drafts, network.legs)

  if @drafts[one].is_empty() { return }
  other = @pick_partner(network, one) else return
  if other == one { return }

  (time, other_time) = (@pick_time(one, other), @pick_time(one, other))
  if time == other_time { return }

  (from, until) = (min(time, other_time), max(time, other_time))
  (new_one, new_other) = exchange(network.legs, @drafts[one], @drafts[other], from, until)
  before = energy_of(@drafts[one]) + energy_of(@drafts[other])
  after = energy_of(new_one) + energy_of(new_other)
  damping = cut_damping(@drafts[one].size + @drafts[other].size, new_one.size + new_other.size)
  if @rng.float() >= ((before - after) / temperature - damping).exp() { return }

  mark_holder(edit @holders, network.legs, new_one, one)
  mark_holder(edit @holders, network.legs, new_other, other)
  @drafts[one] = new_one
  @drafts[other] = new_other
}

// Half the time this is any draft, and otherwise one that hands a tram to or from this one.
fn Search.pick_partner(edit self, network: Network, one: Size) -> Size? {
  if @rng.chance(0.5) { return @rng.below(@drafts.size) }
  piece = try @rng.choice(@drafts[one])
  neighbour = if @rng.chance(0.5) {
    first_leg_from(network.legs, piece.tram, piece.start.time) - 1
  } else {
    first_leg_from(network.legs, piece.tram, piece.end.time)
  }

  try @holders.get(neighbour)
}

// Picks an end of one of the two drafts' pieces, or a time inside one.
fn Search.pick_time(edit self, one: Size, other: Size) -> Int {
  count = @drafts[one].size
  at = @rng.below(count + @drafts[other].size)
  piece = if at < count { @drafts[one][at] } else { @drafts[other][at - count] }
  match @rng.below(3) {
    0 => piece.start.time
    1 => piece.end.time
    else => @rng.between(piece.start.time, piece.end.time)
  }
}

fn mark_holder(edit holders: [Size?], legs: [Piece], draft: [Piece], holder: Size) {
  for piece in draft {
    first = first_leg_from(legs, piece.tram, piece.start.time)
    for at in first..first_leg_from(legs, piece.tram, piece.end.time) { holders[at] = holder }
  }
}
