// Reads what the two sides have agreed, from CSV.
import ./estimate { LineId, Side }
import ./money
import ./names
import ./spreadsheet { Cells, Columns }

// What both sides use for a group.
pub type Terms =
  | figures(Side)
  | amount(cents: Int)
  | quantities(Side)  // each at its own prices
  | prices(Side)      // each at its own quantities
  | both(quantities: Side, prices: Side)

// What two rows for one group come to, or none if a group can't have both.
pub fn Terms.and_also(self, other: Terms) -> Terms? {
  match (self, other) {
    (:quantities(measured_by), :prices(priced_by))
      | (:prices(priced_by), :quantities(measured_by)) => :both(measured_by, priced_by)
    else => none
  }
}

// One row of the file. It's about the whole group that its line is in.
pub data Agreement { row: Size, line: LineId, terms: Terms }

const columns = Columns { required: ["line", "agreed"] }

pub fn read(source: Str) -> List<Agreement> { spreadsheet.read(source, columns, read_row) }

fn read_row(cells: Cells) -> Agreement {
  (cited, agreed) = (cells.text("line"), cells.text("agreed"))
  line = read_line(cited) else fail cells.invalid(
    "the line \"{cited}\" isn't on the sheet (write it as in \"Adjuster row 2\")"
  )
  terms = read_terms(agreed) else fail cells.invalid(
    "\"{agreed}\" isn't an amount in dollars and cents, or \"adjuster\" or \"contractor\", "
      + "which may be followed by \"quantities\" or \"prices\""
  )
  Agreement { row: cells.row, line, terms }
}

fn read_line(text: Str) -> LineId? {
  key = names.key(text)
  [side, "row", digits] = key.words().list() else return none
  (try Side.from_name(side), try Size.of(try digits.parse_digits(10)))
}

// An amount is tried first, since its punctuation matters. In a key, "adjuster's" is two words.
fn read_terms(text: Str) -> Terms? {
  if money.read_number(text, 2) is some(cents) { return :amount(cents) }

  key = names.key(text)
  match key.words().list() {
    [side] | [side, "s", "figures"] | ["the", side, "s", "figures"] =>
      :figures(try Side.from_name(side))
    [side, "quantities"] | [side, "s", "quantities"] | ["the", side, "s", "quantities"] =>
      :quantities(try Side.from_name(side))
    [side, "prices"] | [side, "s", "prices"] | ["the", side, "s", "prices"] =>
      :prices(try Side.from_name(side))
    else => none
  }
}

test read_line {
  "Adjuster row 2"                    => (Side.adjuster, 2)
  "CONTRACTOR, row #12."              => (Side.contractor, 12)
  "Adjuster 2"                        => none
  "Adjuster row 2.5"                  => none
  "Adjuster row two"                  => none
  "Owner row 2"                       => none
  "Adjuster row 99999999999999999999" => none
  ""                                  => none
}

test read_terms {
  "adjuster"             => :figures(:adjuster)
  "(Contractor.)"        => :figures(:contractor)
  "Adjuster: QUANTITIES" => :quantities(:adjuster)
  "contractor_prices"    => :prices(:contractor)
  "adjuster's prices"    => :prices(:adjuster)
  "prices"               => none
  "$4,500.00"            => :amount(450000)
  "0"                    => :amount(0)
  "-75"                  => :amount(-7500)
  "($75.50)"             => :amount(-7550)
  "12,50"                => none
  "1.005"                => none
  "20%"                  => none
  "split"                => none
  ""                     => none
}
