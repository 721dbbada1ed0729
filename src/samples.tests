// Inputs that several modules' tests share, and the one way that they set up a comparison.
import ./agreements
import ./catalog { Catalog }
import ./differences { Difference }
import ./estimate { Line, Side }
import ./groups { Alignment, Index }
import ./rooms { Rooms }
import ./sheet

pub const example_json: [u8] = embed "../example/catalog.json"
pub const header = "room,item,quantity,unit,unit_price,amount"

pub fn example_catalog() -> Catalog {
  catalog.read(example_json.utf8() else panic("the example is UTF-8"))
}

// What the bundle "Replace roof" includes.
pub type Roof = with_felt | without_felt | with_some_drip_edge

fn one_of(item: Str) -> Text { `{"item": "ITEM", "quantity": 1}`.replace("ITEM", item) }

// The catalog that most of the command's tests use, as JSON.
pub fn house_catalog(roof: Roof = :with_felt) -> Text {
  includes: List<Text> = match roof {
    :with_felt => [one_of("Tear off"), one_of("Felt"), one_of("Shingles")]
    :without_felt => [one_of("Tear off"), one_of("Shingles")]
    :with_some_drip_edge => [one_of("Shingles"), one_of("Felt"), `{"item": "Drip edge"}`]
  }

  template = `
    {"tasks": [
       {"name": "Tear off", "unit": "SQ"}, {"name": "Shingles", "unit": "SQ"},
       {"name": "Felt", "unit": "SQ", "other_units": {"roll": 4}},
       {"name": "Drip edge", "unit": "LF"}, {"name": "Gutters", "unit": "LF"},
       {"name": "Drywall", "unit": "SF"}, {"name": "Primer", "unit": "SF"},
       {"name": "Paint", "unit": "SF"}, {"name": "Carpet", "unit": "SF"},
       {"name": "Baseboard", "unit": "LF"}, {"name": "Cabinets", "unit": "LF"},
       {"name": "Window screen", "unit": "EA"}],
     "bundles": [
       {"name": "Replace roof", "unit": "SQ", "aliases": ["Total roof"], "includes": [ROOF]},
       {"name": "Replace ceiling", "unit": "SF", "includes": [{"item": "Drywall", "quantity": 1},
         {"item": "Primer", "quantity": 1}, {"item": "Paint", "quantity": 1}]},
       {"name": "Prime and paint", "unit": "SF",
        "includes": [{"item": "Primer", "quantity": 1}, {"item": "Paint", "quantity": 1}]}],
     "rooms": [{"name": "Master bedroom", "aliases": ["MBR"]}],
     "markups": [{"name": "O&P", "aliases": ["Overhead", "Profit"]}, {"name": "Tax"},
       {"name": "Service fee"}]}
    `
  template.replace("ROOF", includes.join(", "))
}

pub fn csv_of(rows: [Str]) -> Text { "{header}\n{rows.join("\n")}\n" }

pub fn lines_of(side: Side, rows: [Str]) -> List<Line> {
  estimate.read(csv_of(rows), side, example_catalog())
}

pub fn agreed_csv(rows: [Str]) -> Text { "line,agreed\n{rows.join("\n")}\n" }

// Both sides' lines, with their rooms paired by name or alias.
pub data Estimates { lines: List<Line>, rooms: Rooms }

pub fn Estimates.new(
  adjuster: [Str],
  contractor: [Str],
  known: Catalog = example_catalog(),
) -> Estimates {
  lines = estimate.read(csv_of(adjuster), :adjuster, known)
    + estimate.read(csv_of(contractor), :contractor, known)
  paired = rooms.pair(lines, known, [])
  Estimates { lines, rooms: paired }
}

// The other lines keep their row numbers, and the rooms stay paired as they were.
pub fn Estimates.without(self, dropped: [Line]) -> Estimates {
  Estimates { lines: @lines.filter(line => not dropped.has(line)), rooms: @rooms }
}

pub fn Estimates.alignment(self) -> Alignment {
  groups.align(@lines, Index(@lines, @rooms), @rooms)
}

// `agreed` has the rows of a file of agreements.
pub fn Estimates.differences(self, agreed: [Str] = []) -> List<Difference> {
  differences.find(@lines, @rooms, agreements.read(agreed_csv(agreed)))
}

pub fn Estimates.sheet(self, agreed: [Str] = []) -> Text {
  sheet.render(@lines, @rooms, @differences(agreed), shows_now: not agreed.is_empty())
}
