// Makes the formulas of generator.stet with vector code, a batch at a time.
//
// A formula gets 16 slots, and its first 16 draws are made side by side, one in each. A slot is
// left empty if its draw repeats an ingredient or isn't needed. The formulas that are still short
// then take one more draw each, until none is.

import masks
import splitmix
import cpu/filters
import cpu/simd
import cpu/simd512
import ./formula { Formula }
import ./catalog { family_size, ingredient_count }
import ./generator {
  family_lottery, max_ingredients, min_ingredients, rank_lottery, strength_lottery, theme_chance,
}

pub const size = 256
pub const slot_count = 16

// An empty slot has a strength of 0, and an ingredient that isn't in the catalog.
pub data Recipe { ingredients: [u8; slot_count], strengths: [u8; slot_count] }

pub const no_ingredient: u8 = ingredient_count

// The slots of four formulas.
const row_size = 64
type Row = [u8; row_size]

// A lottery in tables that are small enough to be read by shuffles. Its tickets are cut into 64
// runs. `first` has each run's first choice, and `rises` the places in the run where that goes up.
data SmallLottery<rise_count> { first: Row, rises: [Row; rise_count] }

fn shrink<rise_count>(tickets: [u8]) -> SmallLottery<rise_count> {
  var small = SmallLottery<rise_count> { first: [0; row_size], rises: [[0; row_size]; rise_count] }
  for i, run in tickets.chunks(tickets.size / row_size).list() {
    if run.any(choice => choice > run[0] + rise_count) { panic("a run rises too often") }
    small.first[i] = run[0]
    for rise in 0..rise_count {
      small.rises[rise][i] = u8(run.count(choice => choice <= run[0] + rise))
    }
  }

  small
}

inline fn choices<rise_count>(lottery: SmallLottery<rise_count>, runs: Row, places: Row) -> Row {
  var chosen = [u8(0); row_size]
  first = lottery.first
  for k in 0..row_size { chosen[k] = first[runs[k] % row_size] }
  for rise in 0..rise_count {
    rises = lottery.rises[rise]
    for k in 0..row_size {
      chosen[k] +%= if places[k] >= rises[runs[k] % row_size] { 1 } else { 0 }
    }
  }

  chosen
}

const families: SmallLottery<1> = shrink<1>(family_lottery)
const ranks: SmallLottery<3> = shrink<3>(rank_lottery)

// Four tickets to a word, since a gather can't load single bytes.
const strength_words: List<u32> = strength_lottery.map(step => step + 1).load_le32s(word => word)

// How far the generator's state has moved on at each slot's draw.
const strides: List<u64> = List.filled_by(slot_count, slot => u64(slot + 1) *% splitmix.increment)

pub type Batch {
  // These have an item for each formula. `missing` is how many ingredients it still needs.
  states: [u64; size] = [0; size],
  theme_tickets: [u8; size] = [0; size],
  missing: [u8; size] = [0; size],

  // These have one for each slot. `tickets` has its family's in the low byte, and its rank's in
  // the high half.
  tickets: [u32; size * slot_count] = [0; size * slot_count],
  ingredients: [u8; size * slot_count] = [0; size * slot_count],
  strengths: [u8; size * slot_count] = [0; size * slot_count],
}

pub fn Batch.new() -> Batch { Batch {} }

// Replaces the batch with the formulas from `first` on.
pub fn Batch.generate(edit self, seed: u64, first: Formula) {
  @open(seed, first)
  @draw()
  @choose()
  @top_up()
}

pub inline fn Batch.recipe(self, i: Size) -> Recipe {
  require i < size

  var ingredients = [u8(0); slot_count], strengths = [u8(0); slot_count]
  for k in 0..slot_count { ingredients[k] = @ingredients[i * slot_count + k] }
  for k in 0..slot_count { strengths[k] = @strengths[i * slot_count + k] }
  Recipe { ingredients, strengths }
}

const size_choices = max_ingredients - min_ingredients + 1

simd fn Batch.open(edit self, seed: u64, first: Formula) {
  simd512.enable()
  key = splitmix.mix(seed)
  for i in 0..size {
    state = splitmix.mix(key ^ (u64(first) + u64(i))) +% splitmix.increment
    opening = splitmix.mix(state)
    @states[i] = state
    @theme_tickets[i] = u8.wrap(opening)

    // This has the same remainder as `opening >> 8`, and fits a lane that vectors can divide.
    folded = (opening >> 38) * ((1 << 30) % size_choices) + ((opening >> 8) & 0x3fff_ffff)
    @missing[i] = u8(min_ingredients + u32(folded) % size_choices)
  }
}

simd fn Batch.draw(edit self) {
  simd512.enable()
  simd.enable_gathers()
  words = strength_words[..1 << 14]
  for i in 0..size {
    state = @states[i]
    theme = u32(@theme_tickets[i])
    var draws = [u64(0); slot_count], low = [u32(0); slot_count], high = [u32(0); slot_count]
    for k in 0..slot_count { draws[k] = splitmix.mix(state +% strides[k]) }
    for k in 0..slot_count { low[k] = u32.wrap(draws[k]) }
    for k in 0..slot_count { high[k] = u32(draws[k] >> 32) }
    for k in 0..slot_count {
      is_themed = low[k] & 0xff00 < theme_chance << 8
      @tickets[i * slot_count + k] = if is_themed { (low[k] & 0xffff_ff00) | theme } else { low[k] }
    }

    var strengths = [u32(0); slot_count]
    for k in 0..slot_count { strengths[k] = words[high[k] >> 18] }
    for k in 0..slot_count { strengths[k] >>= Int((high[k] >> 13) & 24) }
    for k in 0..slot_count { @strengths[i * slot_count + k] = u8.wrap(strengths[k]) }
  }
}

// Moves each formula's slots along by `distance`, and fills in with zeros.
inline fn slid(row: Row, distance: Int) -> Row {
  var moved = [u8(0); row_size]
  for k in 0..row_size {
    moved[k] = if k % slot_count >= distance { row[(k - distance) & (row_size - 1)] } else { 0 }
  }

  moved
}

// Returns 1 for each slot whose ingredient isn't in an earlier slot of its formula, and
// otherwise 0.
inline fn first_uses(ingredients: Row) -> Row {
  // Flipping the bits keeps every ingredient apart from the zeros that slide in.
  var flipped = [u8(0); row_size], is_first = [u8(1); row_size]
  for k in 0..row_size { flipped[k] = ~ingredients[k] }

  var earlier = copy flipped
  for _ in 1..slot_count {
    earlier = slid(earlier, 1)
    for k in 0..row_size { is_first[k] = min(is_first[k], flipped[k] ^ earlier[k]) }
  }

  is_first
}

inline fn plus_slid(row: Row, distance: Int) -> Row {
  var sums = slid(row, distance)
  for k in 0..row_size { sums[k] +%= row[k] }
  sums
}

simd fn Batch.choose(edit self) {
  simd512.enable()
  for row in 0..size * slot_count / row_size {
    at = row * row_size
    var low = [u16(0); row_size], high = [u16(0); row_size]
    for k in 0..row_size { low[k] = u16.wrap(@tickets[at + k]) }
    for k in 0..row_size { high[k] = u16(@tickets[at + k] >> 16) }

    var runs = [u8(0); row_size], places = [u8(0); row_size]
    for k in 0..row_size { runs[k] = u8.wrap(low[k]) >> 2 }
    for k in 0..row_size { places[k] = u8.wrap(low[k]) & 3 }
    family = choices(families, runs, places)
    for k in 0..row_size { runs[k] = u8.wrap(high[k] >> 6) }
    for k in 0..row_size { places[k] = u8.wrap(high[k]) & 63 }
    var ingredients = choices(ranks, runs, places)
    for k in 0..row_size { ingredients[k] +%= family[k] *% family_size }

    is_first = first_uses(ingredients)
    so_far = plus_slid(plus_slid(plus_slid(plus_slid(is_first, 1), 2), 4), 8)
    four_counts = @missing.load_le32(row * 4)
    var wanted = [u8(0); row_size], is_kept = [u8(0); row_size], strengths = [u8(0); row_size]
    for k in 0..row_size { wanted[k] = u8.wrap(four_counts >> (k / slot_count * 8)) }
    for k in 0..row_size {
      is_kept[k] = if so_far[k] <= wanted[k] { is_first[k] } else { 0 }
    }

    for k in 0..row_size { strengths[k] = @strengths[at + k] }
    for k in 0..row_size {
      @strengths[at + k] = if is_kept[k] != 0 { strengths[k] } else { 0 }
    }

    for k in 0..row_size {
      @ingredients[at + k] = if is_kept[k] != 0 { ingredients[k] } else { no_ingredient }
    }
  }
}

// Nothing here branches on a draw, since the processor couldn't predict it.
simd fn Batch.top_up(edit self) {
  var short = [u8(0); size], missing = [u8(0); size]
  for i in 0..size {
    short[i] = u8(i)
    filled = masks.bitmask_x16(k => @strengths[i * slot_count + k] != 0)
    missing[i] = @missing[i] - u8(filled.count_ones())
  }

  var ingredients = [u8(0); size], strengths = [u8(0); size]
  var count = keep_short(edit short, edit missing, size), stride = strides[slot_count - 1]
  while count > 0 {
    stride +%= splitmix.increment
    for i, formula in short[..count] {
      draw = splitmix.mix(@states[formula] +% stride)
      themed = u8(0) -% u8(Int((draw >> 8) & 0xff < theme_chance))
      family = family_lottery[(@theme_tickets[formula] & themed) | (u8.wrap(draw) & ~themed)]
      ingredients[i] = family * family_size + rank_lottery[Int((draw >> 16) & 0xfff)]
      strengths[i] = strength_lottery[Int(draw >> 48)] + 1
    }

    for i, formula in short[..count] {
      missing[i] -= u8(Int(@add_if_new(formula, ingredients[i], strengths[i])))
    }

    count = keep_short(edit short, edit missing, count)
  }
}

inline fn Batch.add_if_new(edit self, formula: u8, ingredient: u8, strength: u8) -> Bool {
  Recipe { ingredients, strengths } = @recipe(formula)
  is_new = masks.bitmask_x16(k => ingredients[k] == ingredient) == 0
  first_empty = masks.bitmask_x16(k => strengths[k] == 0).trailing_zeros()
  slot = u8(first_empty + slot_count * Int(not is_new))
  at = Int(formula) * slot_count
  for k in 0..slot_count {
    @ingredients[at + k] = if u8(k) == slot { ingredient } else { ingredients[k] }
  }

  for k in 0..slot_count {
    @strengths[at + k] = if u8(k) == slot { strength } else { strengths[k] }
  }

  is_new
}

// Drops the formulas that miss nothing from the first `count`, and returns how many are left.
inline fn keep_short(edit short: [u8; size], edit missing: [u8; size], count: Int) -> Int {
  var kept = 0
  for at in 0..count by row_size {
    var formulas = [u8(0); row_size], counts = [u8(0); row_size]
    for k in 0..row_size { formulas[k] = short[at + k] }
    for k in 0..row_size { counts[k] = missing[at + k] }
    in_use = ~u64(0) >> max(at + row_size - count, 0)
    is_short = masks.bitmask_x64(k => counts[k] != 0) & in_use
    _ = filters.append_selected_u8(counts, is_short, edit missing, kept)
    kept = filters.append_selected_u8(formulas, is_short, edit short, kept)
  }

  kept
}
