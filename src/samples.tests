// Inputs that several modules' tests share, and the one way that they set up a comparison.
import ./agreements
import ./catalog { Catalog }
import ./differences { Difference }
import ./estimate { Line, Side }
import ./groups { Alignment, Index }
import ./rooms { Rooms }
import ./sheet

pub const catalog_json: [u8] = embed "../example/catalog.json"
pub const header = "room,item,quantity,unit,unit_price,amount"

pub fn example_catalog() -> Catalog {
  catalog.read(catalog_json.utf8() else panic("the example is UTF-8"))
}

pub fn csv_of(rows: [Str]) -> Text { "{header}\n{rows.join("\n")}\n" }

pub fn lines_of(side: Side, rows: [Str]) -> List<Line> {
  estimate.read(csv_of(rows), side, example_catalog())
}

pub fn agreed_csv(rows: [Str]) -> Text { "line,agreed\n{rows.join("\n")}\n" }

// Both sides' lines, with their rooms paired by name or alias.
pub data Estimates { lines: List<Line>, rooms: Rooms }

pub fn Estimates.new(
  adjuster: [Str],
  contractor: [Str],
  known: Catalog = example_catalog(),
) -> Estimates {
  lines = estimate.read(csv_of(adjuster), :adjuster, known)
    + estimate.read(csv_of(contractor), :contractor, known)
  paired = rooms.pair(lines, known, [])
  Estimates { lines, rooms: paired }
}

// The other lines keep their row numbers, and the rooms stay paired as they were.
pub fn Estimates.without(self, dropped: [Line]) -> Estimates {
  Estimates { lines: @lines.filter(line => not dropped.has(line)), rooms: @rooms }
}

pub fn Estimates.alignment(self) -> Alignment {
  groups.align(@lines, Index(@lines, @rooms), @rooms)
}

// `agreed` has the rows of a file of agreements.
pub fn Estimates.differences(self, agreed: [Str] = []) -> List<Difference> {
  differences.find(@lines, @rooms, agreements.read(agreed_csv(agreed)))
}

pub fn Estimates.sheet(self, agreed: [Str] = []) -> Text {
  sheet.render(@lines, @rooms, @differences(agreed), shows_now: not agreed.is_empty())
}
