// Inputs that several modules' tests share.
import ./agreements { Agreement }
import ./catalog { Catalog }
import ./estimate { Line, Side }

pub const catalog_json: [u8] = embed "../example/catalog.json"
pub const header = "room,item,quantity,unit,unit_price,amount"

pub fn example_catalog() -> Catalog {
  catalog.read(catalog_json.utf8() else panic("the example is UTF-8"))
}

pub fn csv_of(rows: [Str]) -> Text { "{header}\n{rows.join("\n")}\n" }

pub fn lines_of(side: Side, rows: [Str]) -> List<Line> {
  estimate.read(csv_of(rows), side, example_catalog())
}

pub fn agreed_csv(rows: [Str]) -> Text { "line,agreed\n{rows.join("\n")}\n" }

pub fn agreements_of(rows: [Str]) -> List<Agreement> { agreements.read(agreed_csv(rows)) }
