// Reads a panel's scores from CSV, with one row for each taster and recipe.
part proofs/panel

import csv
import unicode
import ./scale { Scale }
import ./score { Billionths, Score, has_too_many_places, read_score, score_form, use_totals }

// Every taster has scored every recipe on every attribute. Names are in the file's order.
pub type Panel {
  pub readonly tasters: List<Text>,
  pub readonly recipes: List<Text>,
  pub readonly attributes: List<Text>,
  sheets: List<List<Score>>,  // by taster and then recipe, each with a score for every attribute
} where tasters.size >= 1, recipes.size >= 2, attributes.size >= 1
  // A spreadsheet's summary row is never counted as a taster.
  claim every taster in @tasters { not is_summary(taster) }

// What spreadsheets call their summary rows. Counted as a taster, one would back up the others.
const summary_names: List<Text> = ["average", "avg", "mean", "median", "sum", "total"]

// Why a panel can't be tested, in words for the person who made the file.
pub data BadPanel { message: Text }

pub fn Panel.score(self, taster: Size, recipe: Size, attribute: Size) -> Score {
  claim @sheet(taster, recipe)?.get(attribute) == result

  @sheets[taster * @recipes.size + recipe][attribute]
}

// The panel of just two of the recipes, in the order that's given.
pub fn Panel.only(self, first: Size, second: Size) -> Panel {
  require first < @recipes.size, second < @recipes.size

  // Each taster keeps their place and their own sheets for those two, and there are no others.
  claim result.tasters == @tasters and result.attributes == @attributes
  claim result.recipes == [@recipes[first], @recipes[second]]
  claim result.sheets.size == 2 * @tasters.size
  claim every t in 0..@tasters.size {
    result.sheet(t, 0) == @sheet(t, first) and result.sheet(t, 1) == @sheet(t, second)
  }

  var sheets = List<List<Score>>()
  for taster in 0..@tasters.size {
    invariant sheets.size == 2 * taster
    invariant every t in 0..taster {
      sheets.get(2 * t) == @sheet(t, first) and sheets.get(2 * t + 1) == @sheet(t, second)
    }

    sheets.push(@sheets[taster * @recipes.size + first])
    sheets.push(@sheets[taster * @recipes.size + second])
  }

  recipes: List<Text> = [@recipes[first], @recipes[second]]
  Panel { tasters: @tasters, recipes, attributes: @attributes, sheets }
}

pub fn Panel.parse(text: Str, scale: Scale = Scale {}) -> Panel {
  // A panel has each row that was read, and just one for each taster and recipe.
  claim if succeeds {
    every Header.parse_row returned each { result.has_row(each) }
  }

  claim if succeeds {
    Header.parse_row never failed
      and Header.parse_row.calls.size == result.tasters.size * result.recipes.size
  }

  claim if succeeds { result.is_on(scale) }

  var reader = csv.reader(text, ',')
  if not next_row(edit reader) { fail BadPanel { message: "the file is empty" } }
  header = Header.parse(reader.row)

  var tasters = Names {}, recipes = Names {}, sheets: Sheets = Map()
  while next_row(edit reader) {
    invariant Header.parse_row.calls.size == sheets.size
    invariant every Header.parse_row returned each { is_filed(each, sheets, tasters, recipes) }
    invariant every _, sheet in sheets { scale.has_all(sheet) }
    invariant every name in tasters.spellings { not is_summary(name) }

    row = header.parse_row(reader.row, scale) catch e { fail at_line(reader.line, e.message) }
    key = (tasters.number(row.taster), recipes.number(row.recipe))
    if sheets.has(key) {
      problem = "taster {row.taster} has already scored recipe {row.recipe}"
      fail at_line(reader.line, "{problem}; add up repeat tastings in one row")
    }

    sheets[key] = row.scores
  }

  if recipes.spellings.size < 2 {
    fail BadPanel { message: "there must be scores for at least two recipes" }
  }

  spec (filed, taster_names, recipe_names) = (sheets, tasters, recipes)
  ordered = in_order(sheets, tasters.spellings, recipes.spellings)
  panel = Panel {
    tasters: tasters.spellings,
    recipes: recipes.spellings,
    attributes: header.attributes.map(column => column.name),
    sheets: ordered,
  }

  prove every each: Row {
    if is_filed(each, filed, taster_names, recipe_names) { panel.has_row(each) }
  }

  panel
}

// Lists the sheets by taster and then recipe, and fails if one is missing.
fn in_order(take sheets: Sheets, tasters: [Text], recipes: [Text]) -> List<List<Score>> {
  proved require every key, _ in sheets { key.0 < tasters.size and key.1 < recipes.size }
  claim if succeeds {
    result.size == sheets.size
      and result.size == tasters.size * recipes.size
      and every key, scores in sheets { result.get(key.0 * recipes.size + key.1) == scores }
  }

  claim if succeeds {
    every sheet in result { is_among(sheet, sheets) }
  }

  spec all = sheets
  var left = sheets, ordered = List<List<Score>>()
  for t, taster in tasters {
    for r, recipe in recipes {
      invariant are_moved(all, left, ordered, t, r, recipes.size)

      sheet = left.swap_remove((t, r))
        else fail BadPanel { message: "taster {taster} has no scores for recipe {recipe}" }
      ordered.push(sheet)
    }
  }

  ordered
}

// Skips rows of empty cells, which spreadsheets leave at the end of a file.
fn next_row(edit reader: csv.Reader) -> Bool {
  loop {
    has_row = reader.next() catch e { fail at_line(e.line, "{e.kind.message()}") }
    if not has_row { return false }
    if not reader.row.all(cell => cell.is_blank()) { return true }
  }
}

fn at_line(line: Int, message: Str) -> BadPanel { BadPanel { message: "line {line}: {message}" } }

// By the numbers of a taster and a recipe.
type Sheets = Map<(Size, Size), List<Score>>

data Column { name: Text, position: Size }
data Header { taster: Size, recipe: Size, attributes: List<Column> }
data Row { taster: Text, recipe: Text, scores: List<Score> }

// Columns are found by name, since a file with tasters and recipes swapped would still look valid.
fn Header.parse(cells: [Text]) -> Header {
  // Each position is that of the column with its name, and the two columns of names aren't scores.
  claim if succeeds {
    cells.get(result.taster) is some(taster_cell)
      and unicode.name_key(unicode.trim(taster_cell)) == "taster"
      and cells.get(result.recipe) is some(recipe_cell)
      and unicode.name_key(unicode.trim(recipe_cell)) == "recipe"
      and every column in result.attributes {
        cells.get(column.position) is some(own)
          and column.name == unicode.trim(own)
          and column.position != result.taster
          and column.position != result.recipe
      }
  }

  var columns = Map<Text, Column>()
  for position, cell in cells {
    invariant every known, column in columns {
      column.position < position
        and column.name == unicode.trim(cells[column.position])
        and known == unicode.name_key(column.name)
    }

    name = unicode.trim(cell)
    key = unicode.name_key(name)
    if name.is_empty() {
      fail BadPanel { message: "column {position + 1} has no name" }
    }

    if columns.has(key) { fail BadPanel { message: "two columns are named {name}" } }
    columns[key] = Column { name, position }
  }

  taster = columns.get("taster") else fail BadPanel { message: "no column is named taster" }
  recipe = columns.get("recipe") else fail BadPanel { message: "no column is named recipe" }
  attributes = columns.values().filter(column => column != taster and column != recipe)
  if attributes.is_empty() { fail BadPanel { message: "there's no column of scores" } }
  Header { taster: taster.position, recipe: recipe.position, attributes }
}

fn Header.parse_row(self, cells: [Text], scale: Scale) -> Row {
  // Each name and score comes from its own column, and no cell is left over.
  claim if succeeds {
    cells.size == @attributes.size + 2
      and result.taster == unicode.trim(cells[@taster])
      and result.recipe == unicode.trim(cells[@recipe])
      and result.scores.size == @attributes.size
      and every a, column in @attributes {
        Billionths.read(unicode.trim(cells[column.position])) == result.scores[a]
      }
  }

  width = @attributes.size + 2
  if cells.size != width {
    fail BadPanel { message: "expected {width} cells, but found {cells.size}" }
  }

  taster = unicode.trim(cells[@taster])
  recipe = unicode.trim(cells[@recipe])
  if taster.is_empty() { fail BadPanel { message: "the taster has no name" } }
  if summary_names.has(unicode.name_key(taster)) {
    fail BadPanel { message: "{taster} is a summary row, not a taster" }
  }

  if recipe.is_empty() { fail BadPanel { message: "the recipe has no name" } }
  scores = @attributes.map(column => {
    parse_score(unicode.trim(cells[column.position]), column.name, scale)
  })

  Row { taster, recipe, scores }
}

fn parse_score(cell: Str, attribute: Str, scale: Scale) -> Score {
  // A score is the number that's written, and nothing else ever stands in for one. All that a scale
  // does is to refuse those that are off it.
  claim if Billionths.read(cell) is some(written)
      and -1_000_000_000 < written < 1_000_000_000
      and scale.has(written) {
    succeeds and result == written
  } else {
    fails
  }

  if cell.is_empty() {
    fail BadPanel { message: "the score for {attribute} is missing" }
  }

  if read_score(cell) is some(score) {
    side = scale.side_of(score) else return score
    fail BadPanel { message: "{attribute} is {cell}, {side.name} the scale" }
  }

  problem = "{attribute} is {cell}, not {score_form}"
  fail BadPanel {
    message: if has_too_many_places(cell) { "{problem}; {use_totals}" } else { problem },
  }
}

// Numbers names in the order that they appear. "Ann" and "ann" are one name.
type Names { numbers: Map<Text, Size> = Map(), spellings: List<Text> = [] }
  claim every key, number in @numbers {
    @spellings.get(number) is some(name) and unicode.name_key(name) == key
  }

fn Names.number(edit self, name: Str) -> Size {
  key = unicode.name_key(name)
  if @numbers.get(key) is some(known) { return known }
  @numbers[key] = @spellings.size
  @spellings.push(name)
  @spellings.size - 1
}
