// The units that estimators use, and conversions between them. Any other word is a unit too, which
// converts only to itself.
import unicode
import ./fraction { Fraction }
import ./names

// The unit is spelled as `symbol` returns it.
pub data Measure { quantity: Fraction, unit: Text }

pub const lump_sum = "LS"

const lump_sum_spellings =
  "lump,lump sum,lump sums,l sum,lot,lots,job,jobs,allowance,allowances,bid,bids"

table Standard | symbol: Str | base: Str | size: Int | spellings: Str {
  square_foot  | "SF"        | "SF"      | 1         | "sq ft,square foot,square feet"
  square_yard  | "SY"        | "SF"      | 9         | "sq yd,square yard,square yards"
  square       | "SQ"        | "SF"      | 100       | "square,squares"
  linear_foot  | "LF"        | "LF"      | 1         | "ft,foot,feet,lin ft,linear foot,linear feet"
  cubic_foot   | "CF"        | "CF"      | 1         | "cu ft,cubic foot,cubic feet"
  cubic_yard   | "CY"        | "CF"      | 27        | "cu yd,cubic yard,cubic yards"
  each_one     | "EA"        | "EA"      | 1         | "each"
  hour         | "HR"        | "HR"      | 1         | "hrs,hour,hours"
  day          | "DAY"       | "DAY"     | 1         | "da,days"
  lump         | "LS"        | "LS"      | 1         | lump_sum_spellings
}

// The one spelling of a unit that's compared and printed. A standard unit is known by its letters,
// wherever they're parted.
pub fn symbol(written: Str) -> Text {
  key = with_initials_joined(names.key(written))
  letters = key.replace(" ", "")
  for unit in Standard.all {
    if unit.spellings.replace(" ", "").split(',').has(letters) { return unit.symbol }
  }

  unicode.upper(key)
}

// The key of "L.S." is "l s", which is the unit "ls". A key with a longer word or a digit is left
// alone.
fn with_initials_joined(key: Str) -> Text {
  if key.words().all(word => is_one_letter(word)) { key.replace(" ", "") } else { key }
}

fn is_one_letter(word: Str) -> Bool {
  unicode.grapheme_count(word) == 1 and unicode.is_letter(word.char_list()[0])
}

// The same measure in the smallest unit of its kind.
pub fn Measure.in_base_unit(self) -> Measure {
  unit = Standard.all.first_where(unit => unit.symbol == @unit) else return self
  Measure { quantity: @quantity.times(Fraction(unit.size)), unit: unit.base }
}

// How many of `unit` this is, or none if the two measure different things.
pub fn Measure.count_in(self, unit: Str) -> Fraction? {
  whole = @in_base_unit()
  one = Measure { quantity: Fraction(1), unit }.in_base_unit()
  if whole.unit == one.unit { whole.quantity.over(one.quantity) } else { none }
}

pub fn Measure.times(self, factor: Fraction) -> Measure {
  Measure { quantity: @quantity.times(factor), unit: @unit }
}

pub fn Measure.text(self) -> Text { "{@quantity.text()} {@unit}" }

test symbol {
  "sq. ft."  => "SF"
  "sq"       => "SQ"
  "sqyd"     => "SY"
  "CUYD"     => "CY"
  "Lump sum" => "LS"
  "roll"     => "ROLL"
  "s. f."    => "SF"
  "м.п."     => "МП"
  "M.B.F."   => "MBF"
  "m. ft."   => "M FT"
  "2 x 4"    => "2 X 4"
  "."        => ""
}

fn converted(quantity: Int, from: Str, to: Str) -> Text? {
  Measure { quantity: Fraction(quantity), unit: from }.count_in(to).map(count => count.text())
}

test converted {
  24, "SQ", "SF"    => "2,400"
  100, "SY", "SQ"   => "9"
  54, "CF", "CY"    => "2"
  3, "ROLL", "ROLL" => "3"
  3, "ROLL", "SF"   => none
  10, "LF", "SF"    => none
}
