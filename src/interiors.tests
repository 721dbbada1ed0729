// Generated estimates for the inside of a house, with their own copy of the example's bundles.
import decimal
import ./estimate { Side }
import ./samples { Estimates }

pub type Place = den | hall | general

// Each letter is a task. The price is in cents for a square foot, and a bundle's is the sum of its
// tasks' prices.
pub table Work | item: Str         | tasks: Str | cents: Int {
  removal      | "Drywall removal" | "r"        | 110
  drywall      | "Drywall"         | "d"        | 320
  primer       | "Primer"          | "s"        | 60
  paint        | "Paint"           | "p"        | 105
  finish       | "Prime and paint" | "sp"       | 165
  ceiling      | "Replace ceiling" | "rdsp"     | 595
  unknown      | "Tarp"            | "t"        | 30
}

pub table Unit | symbol: Str | feet: Int {
  square_feet  | "SF"        | 1
  yards        | "SY"        | 9
  squares      | "SQ"        | 100
}

pub type Style = measured(Unit) | hourly | lump_sum
pub type Hundredths = Int where -500 <= it <= 50_000
pub type Price = Int where 0 <= it <= 900

pub data Entry {
  side: Side,
  place: Place,
  work: Work,
  style: Style,
  quantity: Hundredths,
  price: Price,
}

pub type Entries = List<Entry> where it.size <= 10

pub fn hundredths(count: Int) -> Text { decimal.text(count, 2) }

pub fn Entry.csv(self) -> Text {
  numbers = match @style {
    :measured(unit) => "{hundredths(@quantity)},{unit.symbol},{hundredths(@price)},"
    :hourly => "{hundredths(@quantity)},HR,{hundredths(@price)},"
    :lump_sum => ",,,{hundredths(@quantity)}"
  }

  "{@place.name},{@work.item},{numbers}"
}

pub fn Entry.cents(self) -> Int {
  if @style is :lump_sum { return @quantity }
  @quantity.sign() * (((@quantity * @price).abs() + 50) / 100)
}

pub fn Entry.is_deduction(self) -> Bool { @quantity < 0 and @style is not :lump_sum }

pub fn Entry.tasks(self) -> Str {
  if @quantity == 0 and @style is not :lump_sum { "" } else { @work.tasks }
}

pub fn Entry.size(self) -> Int {
  @quantity * if @style is :measured(unit) { unit.feet } else { 1 }
}

pub fn rows_of(entries: [Entry], side: Side) -> List<Text> {
  entries.filter(entry => entry.side == side).map(entry => entry.csv())
}

pub type Percent = Int where 0 <= it <= 30

// Each side's lines, with a markup of every kind. The tarp is compared with any work of that name.
pub fn marked_up(entries: [Entry], percents: [Percent; 2]) -> Estimates {
  sides = Side.all.map(side => {
    percent = percents[Int(side)]
    var rows = rows_of(entries, side)
    rows += [",O&P,{percent},%,,", ",Tax,7,%,,{percent}.01", ",Profit,,LS,,{percent}"]
    if percent % 2 == 1 { rows.push(",Tarp,{percent},%,,") }
    rows
  })

  Estimates(sides[0], sides[1])
}
