// Counts tiles of the grid by table lookups, for scales with so few points that lines keep having
// the same totals. A cell's entry is exact and takes one byte, so this is faster than using keys.
part proofs/coarse

import masks
import ./arrangement
import ./bits { next_bit, sum_over }
import ./counter { Counter, Strip }
import ./edge { Edge, side }
import ./lines { Lines, Needs, has_line, line_count }
import ./strength { Strength, is_at_least, is_transitive, spread_of }
import ./study { Study }
import ./tally { Hits }
import ./walk

// How many attributes' real strengths a cell reaches. Since they're in order, it reaches the one at
// position `i` if this is above `i`.
type Height = u8

// For one attribute. Totals are numbered with a digit for each recipe but the first, so that the
// numbers of different tasters' totals simply add.
type Table<bytes> {
  radix: Int,
  slots: List<u16>,              // by the number of a line's totals: where its cells are
  cells: List<[Height; bytes]>,  // by group of columns and then slot. Spare lanes reach nothing
  slot_count: Size,
}

pub type Tables<bytes> { by_attribute: List<Table<bytes>> }

// Larger tables would spend more time waiting for memory than they save.
const max_table_bytes = 48 << 20

// Making a line's entry costs about as much as using it this many times.
const min_uses = 64

// Are the tables possible, and worth making? It counts every number, though few are real totals.
pub fn pays(study: Study, column_tasters: Size) -> Bool {
  column_count = arrangement.count_of_few(column_tasters, study.recipe_count)
  line_total = arrangement.count_of_few(study.taster_count - column_tasters, study.recipe_count)
  var bytes = 0.0
  for attribute in study.attributes {
    numbers = F64(attribute.reach + 1).powi(study.recipe_count - 1)
    if numbers > F64(min(line_total / min_uses, 1 << 16)) { return false }
    bytes += numbers * F64(column_count)
  }

  study.attributes.size <= Height.max_value() and bytes <= F64(max_table_bytes)
}

// The first `column_tasters` make the columns, in groups of `group_size`.
pub fn Tables.new<bytes>(study: Study, column_tasters: Size, group_size: Size) -> Tables<bytes> {
  require group_size <= bytes, study.attributes.size <= Height.max_value()

  Tables {
    by_attribute: List.filled_by(
      study.attributes.size,
      attribute => Table<bytes>.new(study, attribute, column_tasters, group_size),
    ),
  }
}

fn Table.new<bytes>(
  study: Study,
  attribute: Size,
  column_tasters: Size,
  group_size: Size,
) -> Table<bytes> {
  (own, radix) = (study.only(attribute), study.attributes[attribute].reach + 1)
  heights = heights_of(study, attribute, radix)

  // Only totals that some line has get a slot.
  var line_numbers: List<Int> = [0]
  for taster in column_tasters..study.taster_count {
    var is_possible = List.filled(heights.size, false)
    for added in Set.of(numbers_of(own, taster, taster + 1, radix)) {
      for earlier in line_numbers { is_possible[earlier + added] = true }
    }

    line_numbers.clear()
    for number, possible in is_possible {
      if possible { line_numbers.push(number) }
    }
  }

  var slots = List.filled(heights.size, u16(0))
  for slot, number in line_numbers { slots[number] = u16(slot) }

  column_numbers = numbers_of(own, 0, column_tasters, radix)
  var cells =
    List.filled(column_numbers.size.ceil_div(group_size) * line_numbers.size, [Height(0); bytes])
  for at, edit line in cells {
    from_line = heights[line_numbers[at % line_numbers.size]..]
    for lane, number in column_numbers.chunk_up_to(at / line_numbers.size, group_size) {
      line[lane] = from_line[number]
    }
  }

  Table { radix, slots, cells, slot_count: line_numbers.size }
}

// The attribute's height with each number's totals, over all of the tasters.
fn heights_of(study: Study, attribute: Size, radix: Int) -> List<Height> {
  (sum, divisor) = (study.sum(attribute), study.attributes[attribute].observed.divisor)
  var totals = List.filled(study.recipe_count, 0)
  List.filled_by(radix.pow(study.recipe_count - 1), number => {
    var rest = number
    for edit total in reverse totals[1..] { (total, rest) = (rest % radix, rest / radix) }
    totals[0] = sum - totals[1..].sum()
    height_of(study, Strength { spread: spread_of(totals), divisor })
  })
}

fn height_of(study: Study, own: Strength) -> Height {
  // It's above just the attributes whose real strength is tied or beaten.
  claim every i, attribute in study.attributes {
    (result > i) == is_at_least(own, attribute.observed)
  }

  Height(study.attributes.partition_point(each => own.reaches(each.observed)))
}

// Numbers the totals of each arrangement of the tasters `from..to`, in a study of one attribute.
fn numbers_of(study: Study, from: Size, to: Size, radix: Int) -> List<Int> {
  var numbers = List<Int>()
  end = arrangement.count_of_few(to - from, study.recipe_count)
  walk.each_totals(study, from, to, 0, end, (_, totals) => numbers.push(totals.number(0, radix)))
  numbers
}

// The lists are by attribute, unless they say otherwise.
pub type TableCounter<bytes> {
  tables: read Tables<bytes>,
  group: Size,
  column_count: Size,
  step_numbers: List<[u16; side]>,  // for each tile of a band in turn
  row_numbers: List<[u16; side]>,
  lines: Lines,
  highest: List<[Height; bytes]>,  // by line: each cell's height among the attributes so far
  hits: List<Int>,
} where lines.needs.size == hits.size, highest.size == line_count

pub fn TableCounter.new<bytes, lanes>(
  tables: Tables<bytes>,
  strip: Strip<lanes>,
) -> TableCounter<bytes> {
  count = tables.by_attribute.size
  var step_numbers = List.filled(strip.steps.size * count, [u16(0); side])
  for tile, steps in strip.steps {
    tables.write_numbers(steps, edit step_numbers.chunk(tile, count))
  }

  TableCounter {
    tables,
    group: strip.group,
    column_count: strip.columns.count,
    step_numbers,
    row_numbers: List.filled(count, [u16(0); side]),
    lines: copy strip.lines,
    highest: List.filled(line_count, [Height(0); bytes]),
    hits: List.filled(count, 0),
  }
}

pub TableCounter<bytes> is Counter {
  fn start_band(edit self, rows: Edge<side>) { @tables.write_numbers(rows, edit @row_numbers) }

  fn add_tile(edit self, tile: Size, rows: Edge<side>, steps: Edge<side>) {
    @lines.plan(rows, steps)
    @count_tile(tile, proof_only(rows), proof_only(steps))
  }

  fn finish_band(edit self, edit hits: [Hits]) {
    for attribute, edit own in @hits { hits[attribute].add(Hits { family: replace(edit own, 0) }) }
  }
}

fn Tables.write_numbers<bytes>(self, own: Edge<side>, edit numbers: [[u16; side]]) {
  for i, totals in own.totals[..own.count] {
    for attribute, each in @by_attribute {
      numbers[attribute][i] = u16(totals.number(attribute, each.radix))
    }
  }
}

// Does what `Tally.add` does for the family counts, an attribute at a time.
pub simd fn TableCounter.count_tile<bytes>(
  edit self,
  tile: Size,
  rows: ProofOnly<Edge<side>>,
  steps: ProofOnly<Edge<side>>,
) {
  spec view = (old self).view(tile, rows, steps)
  proved require view.is_planned()

  // If the lines' bounds hold, it counts just the cells where the tables reach each real strength.
  claim every a, hits in @hits { view.is_counted(a, hits - (old @hits)[a]) }

  for edit line in @highest { line = [0; bytes] }
  for attribute in 0..@hits.size {
    // Only a line that the tile doesn't have could wrap.
    (from_rows, from_steps) =
      (@row_numbers[attribute], @step_numbers[tile * @hits.size + attribute])
    var numbers = [u16(0); line_count]
    for k in 0..line_count { numbers[k] = from_rows[k / side] +% from_steps[k % side] }
    own = @tables.by_attribute[attribute]
    entries = Entries {
      slots: own.slots[..],
      cells: own.cells.chunk(@group, own.slot_count),
      numbers,
    }

    prove every k in 0..line_count { entries.at(k) == view.heights(attribute, k) }

    needs = @lines.needs[attribute]
    spec before = @highest
    contested = count_lines(edit @highest, entries, needs, Height(attribute))
    proof stays_highest(view, attribute, entries, before, @highest)
    proof adds_up(view, attribute, @highest, bytes)
    @hits[attribute] += needs.all_hit.count_ones() * @column_count + contested
  }
}

// Where one attribute's heights are, for each of a tile's lines.
data Entries<bytes> { slots: [u16], cells: [[Height; bytes]], numbers: [u16; line_count] }

// Brings one attribute's heights into the lines that need them, and counts the contested lines'
// cells that are above its position.
inline fn count_lines<bytes>(
  edit highest: [[Height; bytes]],
  entries: Entries<bytes>,
  needs: Needs,
  position: Height,
) -> Int {
  require highest.size == line_count
  claim entries.are_raised(old highest, highest, needs.keys, 0)
  claim result == cells_above(highest, needs.contested, position, bytes)

  (slots, cells, numbers) = (entries.slots, entries.cells, entries.numbers)

  // For each column, 1 for each line that will be above the position.
  spec flags = entries.flags(highest, needs.keys, position)
  proof bits.splits(needs.keys, needs.contested)
  proof bits.splits(needs.contested, needs.keys)

  // Each kind of line has its own loop, since a branch on the kind would be unpredictable.
  var left = needs.keys & ~needs.contested
  while left != 0 {
    invariant entries.are_raised(old highest, highest, needs.keys & ~needs.contested, left)

    line = next_bit(edit left)
    _ = raise(edit highest[line], cells[slots[numbers[line]]])
  }

  if needs.contested == 0 { return 0 }
  spec before = highest
  var counts = [u8(0); bytes]
  left = needs.contested & needs.keys
  while left != 0 {
    invariant entries.are_raised(before, highest, needs.contested & needs.keys, left)
    invariant every c, own in flags {
      counts[c] + sum_over(left, own) == sum_over(needs.contested & needs.keys, own)
    }

    proof sums_lose_first(left, flags)
    line = next_bit(edit left)
    compare(raise(edit highest[line], cells[slots[numbers[line]]]), position, edit counts)
  }

  prove entries.are_raised(old highest, highest, needs.keys, 0)
  prove every c, own in flags { own == column_above(highest, c, position) }
  left = needs.contested & ~needs.keys
  prove every c, own in flags {
    counts[c] + sum_over(left, own) == sum_over(needs.contested, own)
  }

  while left != 0 {
    invariant every c, own in flags {
      counts[c] + sum_over(left, own) == sum_over(needs.contested, own)
    }

    proof sums_lose_first(left, flags)
    compare(highest[next_bit(edit left)], position, edit counts)
  }

  var sum = 0
  for k in 0..bytes { sum += counts[k] }

  sum
}

// Brings one attribute's heights into a line's cells, and returns what they then hold.
inline fn raise<bytes>(edit cells: [Height; bytes], heights: [Height; bytes]) -> [Height; bytes] {
  claim every k, height in heights {
    cells[k] == max((old cells)[k], height) and result[k] == cells[k]
  }

  var raised = [Height(0); bytes]
  for k in 0..bytes { raised[k] = max(cells[k], heights[k]) }
  for k in 0..bytes { cells[k] = raised[k] }
  raised
}

// A tile has too few lines for a count to wrap.
inline fn compare<bytes>(cells: [Height; bytes], position: Height, edit counts: [u8; bytes]) {
  claim every k, before in old counts {
    if before <= line_count { counts[k] == before + Int(cells[k] > position) }
  }

  for k in 0..bytes {
    counts[k] = if cells[k] > position { counts[k] +% 1 } else { counts[k] }
  }
}
