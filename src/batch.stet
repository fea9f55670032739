// Makes the formulas of generator.stet with vector code, a batch at a time.
//
// A formula gets 16 slots, and its first 16 draws are made side by side, one in each. A slot is
// left empty if its draw repeats an ingredient or isn't needed. The formulas that are still short
// then take one more draw each, until none is.

part proofs/batch

import masks
import splitmix
import cpu/filters
import cpu/simd
import cpu/simd512
import ./formula { Formula }
import ./boldness
import ./catalog { family_size, ingredient_count }
import ./generator {
  family_lottery, max_ingredients, min_ingredients, rank_lottery, strength_lottery, theme_chance,
}

pub const size = 256
pub const slot_count = 16

// An empty slot has a strength of 0, and an ingredient that isn't in the catalog.
pub data Recipe { formula: Formula, ingredients: [u8; slot_count], strengths: [u8; slot_count] }

pub const no_ingredient: u8 = ingredient_count

// The slots of four formulas.
const row_size = 64
type Row = [u8; row_size]

// A lottery in tables that are small enough to be read by shuffles. Its tickets are cut into 64
// runs. `first` has each run's first choice, and `rises` the places in the run where that goes up.
data SmallLottery<rise_count> { first: Row, rises: [Row; rise_count] }

fn shrink<rise_count>(tickets: [u8]) -> SmallLottery<rise_count> {
  var small = SmallLottery<rise_count> { first: [0; row_size], rises: [[0; row_size]; rise_count] }
  for i, run in tickets.chunks(tickets.size / row_size).list() {
    if run.any(choice => choice > run[0] + rise_count) { panic("a run rises too often") }
    small.first[i] = run[0]
    for rise in 0..rise_count {
      small.rises[rise][i] = u8(run.count(choice => choice <= run[0] + rise))
    }
  }

  small
}

inline fn choices<rise_count>(lottery: SmallLottery<rise_count>, runs: Row, places: Row) -> Row {
  var chosen = [u8(0); row_size]
  first = lottery.first
  for k in 0..row_size { chosen[k] = first[runs[k] % row_size] }
  for rise in 0..rise_count {
    rises = lottery.rises[rise]
    for k in 0..row_size {
      chosen[k] +%= if places[k] >= rises[runs[k] % row_size] { 1 } else { 0 }
    }
  }

  chosen
}

const families: SmallLottery<1> = shrink<1>(family_lottery)
const ranks: SmallLottery<3> = shrink<3>(rank_lottery)

// Four tickets to a word, since a gather can't load single bytes.
const family_words: List<u32> = family_lottery.load_le32s(word => word)
const rank_words: List<u32> = rank_lottery.load_le32s(word => word)
const strength_words: List<u32> = strength_lottery.map(step => step + 1).load_le32s(word => word)

type Lanes = [u32; slot_count]

inline fn gather(words: [u32], tickets: Lanes) -> [u8; slot_count] {
  var found = [u32(0); slot_count], bytes = [u8(0); slot_count]
  for k in 0..slot_count { found[k] = words[(tickets[k] / 4) % u32(words.size)] }
  for k in 0..slot_count { found[k] >>= Int(tickets[k] % 4 * 8) }
  for k in 0..slot_count { bytes[k] = u8.wrap(found[k]) }
  bytes
}

// Each of `tickets` has its family's ticket in the low byte, and its rank's in the high half.
data Draws { tickets: Lanes, strengths: [u8; slot_count] }

inline fn draws_at(states: [u64; slot_count], themes: Lanes) -> Draws {
  var draws = [u64(0); slot_count], low = [u32(0); slot_count], top = [u32(0); slot_count]
  for k in 0..slot_count { draws[k] = splitmix.mix(states[k]) }
  for k in 0..slot_count { low[k] = u32.wrap(draws[k]) }
  for k in 0..slot_count { top[k] = u32(draws[k] >> 32) }
  for k in 0..slot_count { top[k] >>= 16 }
  for k in 0..slot_count {
    low[k] = if low[k] & 0xff00 < theme_chance << 8 {
      (low[k] & 0xffff_ff00) | themes[k]
    } else {
      low[k]
    }
  }

  Draws { tickets: low, strengths: gather(strength_words, top) }
}

// How far the generator's state has moved on at each slot's draw.
const strides: List<u64> = List.filled_by(slot_count, slot => u64(slot + 1) *% splitmix.increment)

pub type Batch {
  first: Formula = 0,

  // These have an item for each formula. `missing` is how many ingredients it still needs.
  states: [u64; size] = [0; size],
  theme_tickets: [u32; size] = [0; size],
  missing: [u8; size] = [0; size],

  // These have one for each slot.
  tickets: [u32; size * slot_count] = [0; size * slot_count],
  ingredients: [u8; size * slot_count] = [0; size * slot_count],
  strengths: [u8; size * slot_count] = [0; size * slot_count],
}

pub fn Batch.new() -> Batch { Batch {} }

// Replaces the batch with the formulas from `first` on.
pub fn Batch.generate(edit self, seed: u64, first: Formula) {
  @first = first
  @open(seed, first)
  @draw()
  @choose()
  @top_up()
}

// The strengths of one formula.
pub spec fn Batch.slots(self, i: Int) -> [u8] {
  require 0 <= i < size

  @strengths[i * slot_count..(i + 1) * slot_count]
}

pub inline fn Batch.recipe(self, i: u8) -> Recipe {
  claim result.formula == @first + i and result.strengths[..] == @slots(i)

  Recipe {
    formula: @first + i,
    ingredients: slots_of(@ingredients, i),
    strengths: slots_of(@strengths, i),
  }
}

inline fn slots_of(all: [u8; size * slot_count], i: u8) -> [u8; slot_count] {
  var slots = [u8(0); slot_count]
  for k in 0..slot_count { slots[k] = all[Int(i) * slot_count + k] }
  slots
}

// A formula's total is under this, so one sum can carry its energy above that.
const total_limit = 1 << 12

// Returns each formula's tier.
pub simd fn Batch.tiers(self) -> [u8; size] {
  claim every i in 0..size {
    result[i] < boldness.tier_count and boldness.tiers[result[i]].admits(@slots(i))
  }

  simd512.enable()
  var quarters = [u32(0); size * 4], sums = [u32(0); size], tiers = [u8(0); size]
  for i in 0..size * 4 {
    invariant every done in 0..i {
      quarters[done] == packed_sums(@strengths[4 * done..4 * done + 4])
    }

    four = @strengths.load_le32(4 * i)
    (a, b, c, d) = (four & 0xff, (four >> 8) & 0xff, (four >> 16) & 0xff, four >> 24)
    quarters[i] = (a * a + b * b + c * c + d * d) * total_limit + a + b + c + d
  }

  for i in 0..size {
    invariant every done in 0..i { sums[done] == packed_sums(@slots(done)) }

    proof quarters_add_up(@strengths, i)
    sums[i] = quarters[4 * i] + quarters[4 * i + 1] + quarters[4 * i + 2] + quarters[4 * i + 3]
  }

  for i in 0..size {
    invariant every done in 0..i {
      tiers[done] < boldness.tier_count and boldness.tiers[tiers[done]].admits(@slots(done))
    }

    proof sums_come_apart(@slots(i))
    tiers[i] = boldness.tier_of(sums[i] % total_limit, sums[i] / total_limit)
  }

  tiers
}

const size_choices = max_ingredients - min_ingredients + 1

simd fn Batch.open(edit self, seed: u64, first: Formula) {
  simd512.enable()
  key = splitmix.mix(seed)
  for i in 0..size {
    state = splitmix.mix(key ^ (u64(first) + u64(i))) +% splitmix.increment
    opening = splitmix.mix(state)
    @states[i] = state
    @theme_tickets[i] = u32.wrap(opening) & 0xff

    // This has the same remainder as `opening >> 8`, and fits a lane that vectors can divide.
    folded = (opening >> 38) * ((1 << 30) % size_choices) + ((opening >> 8) & 0x3fff_ffff)
    @missing[i] = u8(min_ingredients + u32(folded) % size_choices)
  }
}

simd fn Batch.draw(edit self) {
  simd512.enable()
  simd.enable_gathers()
  for i in 0..size {
    state = @states[i]
    var states = [u64(0); slot_count]
    for k in 0..slot_count { states[k] = state +% strides[k] }
    Draws { tickets, strengths } = draws_at(states, [@theme_tickets[i]; slot_count])
    for k in 0..slot_count { @tickets[i * slot_count + k] = tickets[k] }
    for k in 0..slot_count { @strengths[i * slot_count + k] = strengths[k] }
  }
}

// Moves each formula's slots along by `distance`, and fills in with zeros.
inline fn slid(row: Row, distance: Int) -> Row {
  var moved = [u8(0); row_size]
  for k in 0..row_size {
    moved[k] = if k % slot_count >= distance { row[(k - distance) & (row_size - 1)] } else { 0 }
  }

  moved
}

// Returns 1 for each slot whose ingredient isn't in an earlier slot of its formula, and
// otherwise 0.
inline fn first_uses(ingredients: Row) -> Row {
  // Flipping the bits keeps every ingredient apart from the zeros that slide in.
  var flipped = [u8(0); row_size], is_first = [u8(1); row_size]
  for k in 0..row_size { flipped[k] = ~ingredients[k] }

  var earlier = copy flipped
  for _ in 1..slot_count {
    earlier = slid(earlier, 1)
    for k in 0..row_size { is_first[k] = min(is_first[k], flipped[k] ^ earlier[k]) }
  }

  is_first
}

inline fn plus_slid(row: Row, distance: Int) -> Row {
  var sums = slid(row, distance)
  for k in 0..row_size { sums[k] +%= row[k] }
  sums
}

simd fn Batch.choose(edit self) {
  simd512.enable()
  for row in 0..size * slot_count / row_size {
    at = row * row_size
    var low = [u16(0); row_size], high = [u16(0); row_size]
    for k in 0..row_size { low[k] = u16.wrap(@tickets[at + k]) }
    for k in 0..row_size { high[k] = u16(@tickets[at + k] >> 16) }

    var runs = [u8(0); row_size], places = [u8(0); row_size]
    for k in 0..row_size { runs[k] = u8.wrap(low[k]) >> 2 }
    for k in 0..row_size { places[k] = u8.wrap(low[k]) & 3 }
    family = choices(families, runs, places)
    for k in 0..row_size { runs[k] = u8.wrap(high[k] >> 6) }
    for k in 0..row_size { places[k] = u8.wrap(high[k]) & 63 }
    var ingredients = choices(ranks, runs, places)
    for k in 0..row_size { ingredients[k] +%= family[k] *% family_size }

    is_first = first_uses(ingredients)
    so_far = plus_slid(plus_slid(plus_slid(plus_slid(is_first, 1), 2), 4), 8)
    four_counts = @missing.load_le32(row * 4)
    var wanted = [u8(0); row_size], is_kept = [u8(0); row_size], strengths = [u8(0); row_size]
    for k in 0..row_size { wanted[k] = u8.wrap(four_counts >> (k / slot_count * 8)) }
    for k in 0..row_size {
      is_kept[k] = if so_far[k] <= wanted[k] { is_first[k] } else { 0 }
    }

    for k in 0..row_size { strengths[k] = @strengths[at + k] }
    for k in 0..row_size {
      @strengths[at + k] = if is_kept[k] != 0 { strengths[k] } else { 0 }
    }

    for k in 0..row_size {
      @ingredients[at + k] = if is_kept[k] != 0 { ingredients[k] } else { no_ingredient }
    }
  }
}

// Nothing here branches on a draw, since the processor couldn't predict it.
simd fn Batch.top_up(edit self) {
  simd512.enable()
  simd.enable_gathers()
  var short = [u8(0); size], missing = [u8(0); size]
  for i in 0..size {
    short[i] = u8(i)
    filled = masks.bitmask_x16(k => @strengths[i * slot_count + k] != 0)
    missing[i] = @missing[i] - u8(filled.count_ones())
  }

  var ingredients = [u8(0); size], strengths = [u8(0); size]
  var count = keep_short(edit short, edit missing, size), stride = strides[slot_count - 1]
  while count > 0 {
    stride +%= splitmix.increment
    for at in 0..count by slot_count {
      var formulas = [u32(0); slot_count]
      var states = [u64(0); slot_count]
      var themes = [u32(0); slot_count]
      for k in 0..slot_count { formulas[k] = short[at + k] }
      for k in 0..slot_count { states[k] = @states[formulas[k] % size] +% stride }
      for k in 0..slot_count { themes[k] = @theme_tickets[formulas[k] % size] }
      draws = draws_at(states, themes)

      var rank_tickets = [u32(0); slot_count]
      for k in 0..slot_count { rank_tickets[k] = draws.tickets[k] >> 16 }
      family = gather(family_words, draws.tickets)
      rank = gather(rank_words, rank_tickets)
      for k in 0..slot_count { ingredients[at + k] = family[k] *% family_size +% rank[k] }
      for k in 0..slot_count { strengths[at + k] = draws.strengths[k] }
    }

    for i, formula in short[..count] {
      missing[i] -= u8(Int(@add_if_new(formula, ingredients[i], strengths[i])))
    }

    count = keep_short(edit short, edit missing, count)
  }
}

inline fn Batch.add_if_new(edit self, formula: u8, ingredient: u8, strength: u8) -> Bool {
  ingredients = slots_of(@ingredients, formula)
  strengths = slots_of(@strengths, formula)
  is_new = masks.bitmask_x16(k => ingredients[k] == ingredient) == 0
  first_empty = masks.bitmask_x16(k => strengths[k] == 0).trailing_zeros()
  slot = u8(first_empty + slot_count * Int(not is_new))
  at = Int(formula) * slot_count
  for k in 0..slot_count {
    @ingredients[at + k] = if u8(k) == slot { ingredient } else { ingredients[k] }
  }

  for k in 0..slot_count {
    @strengths[at + k] = if u8(k) == slot { strength } else { strengths[k] }
  }

  is_new
}

// Drops the formulas that miss nothing from the first `count`, and returns how many are left.
inline fn keep_short(edit short: [u8; size], edit missing: [u8; size], count: Int) -> Int {
  var kept = 0
  for at in 0..count by row_size {
    var formulas = [u8(0); row_size], counts = [u8(0); row_size]
    for k in 0..row_size { formulas[k] = short[at + k] }
    for k in 0..row_size { counts[k] = missing[at + k] }
    in_use = ~u64(0) >> max(at + row_size - count, 0)
    is_short = masks.bitmask_x64(k => counts[k] != 0) & in_use
    _ = filters.append_selected_u8(counts, is_short, edit missing, kept)
    kept = filters.append_selected_u8(formulas, is_short, edit short, kept)
  }

  kept
}
