import ./catalog
import ./samples { Estimates }

// Standard units, other spellings of them, and units that the program doesn't know.
type Letters = ls | lot | sf | sy | sq | lf | ft | ea | gal | sheet

table Mark | text: Str {
  nothing  | ""
  dot      | "."
  slash    | "/"
  dash     | "-"
  space    | " "
  spaced   | ". "
  unbroken | "\u{a0}"
}

data Spelling { letters: Letters, between: Mark, after: Mark, is_upper: Bool }

fn Spelling.punctuated(self) -> Text {
  text = @letters.name.char_list().map(letter => "{letter}").join(@between.text) + @after.text
  if @is_upper { text.upper_ascii() } else { text }
}

fn rows_in(unit: Str, price: Int) -> List<Text> {
  ["Den,Paint", "Hall,Finish", "Shed,Tarp"].map(work => "{work},{price}0,{unit},{price},")
}

// The units are in each place that a catalog or an estimate has one. A refusal is an answer too.
fn answer_with_units(units: [Text]) -> Text {
  template = `
    {"tasks": [{"name": "Paint", "unit": "<0>", "other_units": {"<1>": 4}}],
     "bundles": [{"name": "Finish", "unit": "<2>", "includes": [{"item": "Paint", "quantity": 2}]}]}
    `
  source = template.replace("<0>", units[0]).replace("<1>", units[1]).replace("<2>", units[2])
  known = catalog.read(source) catch _ { return "refused" }
  Estimates(rows_in(units[3], 2), rows_in(units[4], 3), known).sheet()
}

test "a lump sum's spelling never changes the sheet, in an estimate or the catalog" (
  others: [Letters?; 5],
) {
  spelling = each("Lot", "Job", "JOBS", "allowance", "Allowances", "Bid", "bids")
  expect answer_with_units(others.map(letters => Text(letters?.name else spelling)))
    == answer_with_units(others.map(letters => Text(letters?.name else "LS")))
}

test "punctuation between a unit's letters never changes the sheet" (spellings: [Spelling; 5]) {
  expect answer_with_units(spellings.map(spelling => spelling.punctuated()))
    == answer_with_units(spellings.map(spelling => Text(spelling.letters.name)))
}
