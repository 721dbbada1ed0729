// Reads an estimate from CSV.
import ./catalog { Catalog, Contents, Part, whole_house }
import ./fraction { Fraction }
import ./money { Cents, Number }
import ./names
import ./spreadsheet { Cells, Columns, InvalidRow }
import ./units { Measure }

pub table Side | title: Str {
  adjuster     | "Adjuster"
  contractor   | "Contractor"
}

pub fn Side.other(self) -> Side {
  if self is :adjuster { :contractor } else { :adjuster }
}

// A lump sum has nowhere to hold a quantity or a unit price.
pub type Pricing = lump_sum | measured(Rate) | percent(Number)

pub data Rate { measure: Measure, unit_price: Number }

pub fn Rate.exact_dollars(self) -> Fraction {
  @measure.quantity.times(Fraction.of_decimal(@unit_price))
}

pub data Line {
  side: Side,
  row: Size,   // as a spreadsheet numbers it
  room: Text,  // as written
  room_key: Text,
  description: Text,
  contents: Contents,
  pricing: Pricing,
  amount: Int,                    // in cents
  zeroed_parts: List<Part> = [],  // what a quantity of 0 leaves out, which only rooms go by
}

// How the sheet cites a line.
pub type LineId = (Side, Size)

pub fn Line.id(self) -> LineId { (@side, @row) }

// One side's prices or percentage, applied to other work, came to more than an Int holds.
pub data TooLarge { line: Line }

pub fn Line.is_markup(self) -> Bool { @contents.form is :markup }

// Measured work with a quantity of 0 has no tasks, so it's linked to nothing and casts no doubt.
pub fn Line.is_zeroed(self) -> Bool { @pricing is :measured(_) and @contents.parts.is_empty() }

pub fn Line.is_deduction(self) -> Bool {
  not @is_markup() and @pricing is :measured(rate) and rate.measure.quantity.is_negative()
}

pub fn Line.is_credit(self) -> Bool { @pricing is :lump_sum and @amount < 0 }

pub spec fn Line.has_task(self, task: Str) -> Bool { catalog.has_task(@contents.parts, task) }

// What one side's work comes to, before markup.
pub fn subtotal(lines: [Line], side: Side) -> Cents {
  lines.sum(line => if line.side != side or line.is_markup() { i128(0) } else { i128(line.amount) })
}

pub fn total(lines: [Line]) -> Cents { lines.sum(line => i128(line.amount)) }

// The contractor's lines less the adjuster's, for claims.
pub spec fn exact_gap(lines: [Line]) -> Int {
  lines.sum(line => if line.side == :contractor { line.amount } else { -line.amount })
}

// How much higher the contractor's lines are than the adjuster's, as written.
pub fn gap(lines: [Line]) -> Cents {
  claim result == exact_gap(lines)

  lines.sum(line => if line.side is :contractor { i128(line.amount) } else { -i128(line.amount) })
}

pub spec fn exact_total(lines: [Line], side: Side) -> Int {
  lines.sum(line => if line.side == side { line.amount } else { 0 })
}

// The total that the sheet prints for one estimate.
pub fn total_of(lines: [Line], side: Side) -> Cents {
  claim result == exact_total(lines, side)

  total(lines.filter(line => line.side == side))
}

// A row's cells, each of which has been read but not yet compared with the others.
type Row {
  number: Size,
  room: Text,
  item: Text,
  quantity: Number?,
  unit: Text,
  unit_price: Number?,
  amount: Int?,
}

fn Row.invalid(self, message: Str) -> InvalidRow { InvalidRow { row: @number, message } }

pub fn read(source: Str, side: Side, known: Catalog) -> List<Line> {
  from_rows(spreadsheet.read(source, columns, read_row), side, known)
}

spec fn Row.is_lump_sum(self) -> Bool {
  @unit != "%" and (@unit_price is none or units.symbol(@unit) == "LS")
}

spec fn Line.is_read_from(self, row: Row, side: Side, known: Catalog) -> Bool {
  @side == side
    and @row == row.number
    and @description == row.item
    and (if row.amount is some(written) { @amount == written })
    and (@pricing is :lump_sum) == row.is_lump_sum()
    and (if row.is_lump_sum() {
      every part in @contents.parts { part.measure is none }
    })
    and if row.is_markup(known) {
      @is_markup()
    } else {
      @room_key == known.room_key(row.room)
        and if not row.is_lump_sum() and row.quantity == 0 {
          @is_zeroed()
        } else {
          known.unpacks_to(row.item, @contents)
        }
    }
}

fn from_rows(rows: [Row], side: Side, known: Catalog) -> List<Line> {
  // Each row makes exactly one line, except that a total makes none.
  claim if succeeds {
    every number: Size {
      result.count(line => line.row == number)
        == rows.count(row => row.number == number and not row.is_total(known))
    }
  }

  // A line has any written amount, and is a lump sum just if its row is. It has all its row's
  // tasks, or none if it's measured work with a quantity of 0.
  claim if succeeds {
    every line in result {
      any row in rows {
        not row.is_total(known) and line.is_read_from(row, side, known)
      }
    }
  }

  items = rows.filter(row => not row.is_total(known))
  work_rows = items.filter(row => not row.is_markup(known))
  markup_rows = items.filter(row => row.is_markup(known))
  work = work_rows.map(row => row.to_work(side, known))
  base = total(work)
  markups = markup_rows.map(row => row.to_markup(side, known, base))
  prove every at, line in work { line.is_read_from(work_rows[at], side, known) }
  prove every at, line in markups { line.is_read_from(markup_rows[at], side, known) }
  prove every row in work_rows { rows.has(row) and not row.is_total(known) }
  prove every row in markup_rows { rows.has(row) and not row.is_total(known) }
  prove every number: Size {
    items.count(row => row.number == number)
      == rows.count(row => row.number == number and not row.is_total(known))
  }

  prove every number: Size {
    work_rows.count(row => row.number == number) + markup_rows.count(row => row.number == number)
      == items.count(row => row.number == number)
  }

  prove every number: Size {
    work.count(line => line.row == number) == work_rows.count(row => row.number == number)
  }

  prove every number: Size {
    markups.count(line => line.row == number) == markup_rows.count(row => row.number == number)
  }

  (work_by_room, markup_by_room) = (totals_by_room(work, known), totals_by_room(markups, known))
  for row in rows.filter(row => row.is_total(known)) {
    row.check_total(
      if not row.room.is_empty() {
        // A room's total may come before or after the markup that's written under the room.
        room = known.room_key(row.room)
        its_work = work_by_room.get(room) else 0
        is_before_markup = row.amount is some(written) and written == its_work
        if is_before_markup { its_work } else { its_work + (markup_by_room.get(room) else 0) }
      } else if is_subtotal_name(names.key(row.item)) {
        base
      } else {
        base + total(markups)
      }
    )
  }

  work + markups
}

fn totals_by_room(lines: [Line], known: Catalog) -> Map<Text, Cents> {
  var by_room = Map<Text, Cents>()
  for line in lines {
    by_room.get_or_insert(known.room_key(line.room), 0) += line.amount
  }

  by_room
}

const columns = Columns {
  required: ["room", "item", "quantity", "unit", "unit price"],
  optional: ["amount"],
}

fn read_row(cells: Cells) -> Row {
  item = cells.text("item")
  if names.key(item).is_empty() { fail cells.invalid("the item is missing") }

  quantity = number_in(cells, "quantity", Number.places)
  unit_price = number_in(cells, "unit price", Number.places)
  Row {
    number: cells.row,
    room: cells.text("room"),
    item,
    quantity: quantity.map(count => Number.units(count)),
    unit: cells.text("unit"),
    unit_price: unit_price.map(count => Number.units(count)),
    amount: number_in(cells, "amount", 2),
  }
}

fn number_in(cells: Cells, column: Str, places: Int) -> Int? {
  text = cells.text(column)
  if text.is_empty() { return none }
  count = money.read_number(text, places) else fail cells.invalid(
    "the {column} \"{text}\" isn't a number, is too large or has over {places} decimal places"
  )
  count
}

// Without this, a spreadsheet's own total would be taken for a lump sum, and counted again.
fn Row.is_total(self, known: Catalog) -> Bool {
  item = names.key(@item)
  if not item.contains("total") { return false }  // This is only for speed.
  if is_total_name(item) { return true }

  // "Roof total" is the total of the room Roof, but the catalog may have a bundle "Total roof".
  room = names.key(@room)
  names_its_room =
    is_total_name(item.trim_prefix("{room} ")) or is_total_name(item.trim_suffix(" {room}"))
  names_its_room and not known.has_work(@item)
}

fn is_total_name(key: Str) -> Bool {
  key is "total" | "totals" | "grand total" or is_subtotal_name(key)
}

fn is_subtotal_name(key: Str) -> Bool {
  key is "subtotal" | "subtotals" | "sub total" | "sub totals"
}

// It may be a total in other words, but there's no telling of what. A first word "total" isn't
// enough, since that often means "complete".
fn Row.looks_like_a_total(self, known: Catalog) -> Bool {
  item = names.key(@item)
  (first, last) = (item.words().first(), item.words().last())
  (last is some("total" | "totals" | "subtotal" | "subtotals")
      or first is some("totals" | "subtotal" | "subtotals"))
    and (@unit_price is none or units.symbol(@unit) == units.lump_sum)
    and not known.has_work(@item)
}

fn Row.check_total(self, sum: Cents) {
  written = @amount else fail @invalid("a total needs an amount")
  if written != sum {
    fail @invalid(
      "the total is {money.dollars(written)}, but its lines add up to {money.dollars(sum)}"
    )
  }
}

fn Row.is_markup(self, known: Catalog) -> Bool { @unit == "%" or known.has_markup(@item) }

fn Row.to_work(self, side: Side, known: Catalog) -> Line {
  proved require not @is_markup(known)
  claim if succeeds { result.is_read_from(self, side, known) }

  if @looks_like_a_total(known) {
    fail @invalid(
      `this looks like a total, so remove it, call it "Total" `
        + "(with no room, if it's for the whole estimate), or add it to the catalog if it's work"
    )
  }

  if names.key(@room).is_empty() {
    fail @invalid("the room is missing (the whole house is \"General\")")
  }

  (pricing, amount) = @priced()
  measure: Measure? = if pricing is :measured(rate) { rate.measure } else { none }
  var contents = known.unpack(@item, measure), zeroed_parts = List<Part>()
  if measure is not none and @quantity == 0 { swap(edit contents.parts, edit zeroed_parts) }
  Line {
    side,
    row: @number,
    room: @room,
    room_key: known.room_key(@room),
    description: @item,
    contents,
    pricing,
    amount,
    zeroed_parts,
  }
}

// A markup is compared for the estimate as a whole, whatever room it's written under.
fn Row.to_markup(self, side: Side, known: Catalog, base: Cents) -> Line {
  proved require @is_markup(known)
  claim if succeeds { result.is_read_from(self, side, known) }

  if known.has_work(@item) { fail @invalid("a task or a bundle can't be a percentage") }

  (pricing, amount) = if @unit == "%" { @priced_as_percent(known, base) } else { @priced() }
  Line {
    side,
    row: @number,
    room: @room,
    room_key: whole_house,
    description: @item,
    contents: known.unpack_markup(@item),
    pricing,
    amount,
  }
}

// A written amount stands, since the percentage may be of something other than all the work.
fn Row.priced_as_percent(self, known: Catalog, base: Cents) -> (Pricing, Int) {
  percent = @quantity else fail @invalid("a percentage goes in the quantity column")
  if @amount is some(amount) { return (:percent(percent), amount) }

  is_for_one_room = not @room.is_empty() and known.room_key(@room) != whole_house
  if is_for_one_room or @unit_price is not none {
    fail @invalid("a percentage of anything but all the work needs its amount")
  }

  amount = money.to_cents(money.percent_of(Fraction.of_decimal(percent), base))
    else fail @invalid("the amount is too large")
  (:percent(percent), amount)
}

// An amount with no unit price is a lump sum even if it has a quantity, since dividing one by the
// other would invent a price.
fn Row.priced(self) -> (Pricing, Int) {
  unit_price = @unit_price
    else return (:lump_sum, @amount else fail @invalid("it needs a unit price or an amount"))

  unit = units.symbol(@unit)
  if unit == units.lump_sum {
    count = Fraction.of_decimal(@quantity else Number.units(1_000_000))
    return (:lump_sum, @checked_amount(count.times(Fraction.of_decimal(unit_price))))
  }

  quantity = @quantity else fail @invalid("a unit price needs a quantity")
  if unit.is_empty() { fail @invalid("a unit price needs a unit") }
  if unit_price < 0 {
    fail @invalid(
      "the unit price is negative (write a negative quantity, or a credit as a lump sum)"
    )
  }

  rate = Rate { measure: Measure { quantity: Fraction.of_decimal(quantity), unit }, unit_price }
  (:measured(rate), @checked_amount(rate.exact_dollars()))
}

// A written amount stands if it's within a cent, since its author may round another way.
fn Row.checked_amount(self, exact_dollars: Fraction) -> Int {
  computed = money.to_cents(exact_dollars) else fail @invalid("the amount is too large")
  written = @amount else return computed
  if not money.is_within_a_cent(written, computed) {
    fail @invalid(
      "the amount is {money.dollars(written)}, but the quantity and the unit price make {money.dollars(computed)}"
    )
  }

  written
}
