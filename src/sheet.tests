// Tests the rules in NOTES.md on generated estimates, against a model that has its own copy of the
// bundles and reads the printed sheet.
import decimal
import ./catalog
import ./differences
import ./samples { Estimates, lines_of }
import ./spreadsheet { InvalidRow }

type Place = den | hall | general

// Each letter is a task. The price is in cents for a square foot, and a bundle's is the sum of its
// tasks' prices.
table Work | item: Str         | tasks: Str | cents: Int {
  removal  | "Drywall removal" | "r"        | 110
  drywall  | "Drywall"         | "d"        | 320
  primer   | "Primer"          | "s"        | 60
  paint    | "Paint"           | "p"        | 105
  finish   | "Prime and paint" | "sp"       | 165
  ceiling  | "Replace ceiling" | "rdsp"     | 595
  unknown  | "Tarp"            | "t"        | 30
}

table Unit    | symbol: Str | feet: Int {
  square_feet | "SF"        | 1
  yards       | "SY"        | 9
  squares     | "SQ"        | 100
}

type Style = measured(Unit) | hourly | lump_sum
type Hundredths = Int where -500 <= it <= 50_000
type Price = Int where 0 <= it <= 900

data Entry {
  side: Side,
  place: Place,
  work: Work,
  style: Style,
  quantity: Hundredths,
  price: Price,
}

type Entries = List<Entry> where it.size <= 10

fn hundredths(count: Int) -> Text { decimal.text(count, 2) }

fn Entry.csv(self) -> Text {
  numbers = match @style {
    :measured(unit) => "{hundredths(@quantity)},{unit.symbol},{hundredths(@price)},"
    :hourly => "{hundredths(@quantity)},HR,{hundredths(@price)},"
    :lump_sum => ",,,{hundredths(@quantity)}"
  }

  "{@place.name},{@work.item},{numbers}"
}

fn Entry.cents(self) -> Int {
  if @style is :lump_sum { return @quantity }
  @quantity.sign() * (((@quantity * @price).abs() + 50) / 100)
}

fn Entry.is_deduction(self) -> Bool { @quantity < 0 and @style is not :lump_sum }

fn Entry.tasks(self) -> Str {
  if @quantity == 0 and @style is not :lump_sum { "" } else { @work.tasks }
}

fn rows_of(entries: [Entry], side: Side) -> List<Text> {
  entries.filter(entry => entry.side == side).map(entry => entry.csv())
}

fn with_overhead(entries: [Entry], adjuster_percent: Int, contractor_percent: Int) -> Estimates {
  Estimates(
    rows_of(entries, :adjuster) + [",O&P,{adjuster_percent},%,,"],
    rows_of(entries, :contractor) + [",O&P,{contractor_percent},%,,"],
  )
}

fn model_total(entries: [Entry], side: Side, percent: Int) -> Int {
  work = entries.filter(entry => entry.side == side).sum(entry => entry.cents())
  work + work.sign() * ((work.abs() * percent + 50) / 100)
}

// The name of the entry at this position, as the sheet cites it.
fn citation(entries: [Entry], at: Size) -> Text {
  "{entries[at].side.title} row {entries[..at].count(entry => entry.side == entries[at].side) + 2} "
}

fn faces(a: Entry, b: Entry) -> Bool {
  a.side != b.side and (a.place == b.place or a.place == :general or b.place == :general)
}

fn is_answered(entry: Entry, task: u8, entries: [Entry]) -> Bool {
  entries.any(other => faces(entry, other) and other.tasks().has(task))
}

fn printed_cents(word: Str) -> Int {
  word.replace("$", "").replace(",", "").replace(".", "").to_int() else panic("not an amount")
}

type Percent = Int where 0 <= it <= 30

test "the printed differences add up to the gap, largest first" (
  entries: Entries,
  first: Percent,
  second: Percent,
) {
  gap = model_total(entries, :contractor, second) - model_total(entries, :adjuster, first)
  printed = with_overhead(entries, first, second).sheet().lines().map(row => Text(row))
  amounts = printed
    .filter(row => row.get(0) is some(byte) and byte.is_digit())
    .map(row => printed_cents(row.words().list()[1]))
  expect amounts.sum() == gap
  expect amounts.map(amount => -amount.abs()).is_sorted()

  summary_start = printed.find("WHERE THE GAP COMES FROM") else panic("there's a summary")
  summary_end = printed.find_where(row => row.starts_with("Total")) else panic("there's a total")
  last_words = printed.map(row => Text(row.words().last() else ""))
  expect last_words[summary_start + 2..summary_end].sum(word => printed_cents(word)) == gap
  expect printed_cents(last_words[summary_end]) == gap and printed_cents(last_words[4]) == gap
}

// The paragraphs of the sheet that cite an entry.
fn paragraphs_citing(sheet: Str, cited: Str) -> List<Str> {
  sheet.split_text("\n\n").filter(paragraph => paragraph.contains(cited))
}

test "every line is printed once, with all the lines that it meets" (entries: Entries) {
  sheet = with_overhead(entries, 0, 0).sheet()
  for at, entry in entries {
    expect sheet.count(citation(entries, at)) == 1
    paragraph = paragraphs_citing(sheet, citation(entries, at))[0]
    for other_at, other in entries {
      if faces(entry, other) and entry.tasks().bytes.any(task => other.tasks().has(task)) {
        expect paragraph.contains(citation(entries, other_at))
      }
    }
  }
}

test "work is called omitted only if the other side can't have it" (entries: Entries) {
  sheet = with_overhead(entries, 0, 0).sheet()
  for at, entry in entries {
    is_called_omitted = paragraphs_citing(sheet, citation(entries, at))[0].contains("Omitted work")
    others = entries.filter(other => other.side != entry.side)
    sharing = others.filter(other => entry.tasks().bytes.any(task => other.tasks().has(task)))
    if is_called_omitted {
      expect entry.work != :unknown and not sharing.any(other => faces(entry, other))
      for task in entry.tasks().bytes {
        expect sharing.all(
          other => not other.tasks().has(task) or is_answered(other, task, entries)
        )
      }
    }

    if sharing.is_empty() and entry.cents() != 0 and entries.all(other => other.work != :unknown) {
      paragraph = paragraphs_citing(sheet, citation(entries, at))[0]
      group = List
        .filled_by(entries.size, member => member)
        .filter(member => paragraph.contains(citation(entries, member)))
        .map(member => entries[member])

      // A deduction may tie the work to some that the other side has, here or in another room. The
      // model in houses.tests says what such a group is called.
      tasks = group.map(member => member.tasks()).join("")
      if others.any(other => other.tasks().bytes.any(task => tasks.has(task))) {
        expect group.any(member => member.is_deduction())
      } else {
        expect is_called_omitted
          == (group.sum(member => member.cents()) != 0 and not is_overdrawn(group))
      }
    }
  }
}

fn Entry.size(self) -> Int {
  @quantity * if @style is :measured(unit) { unit.feet } else { 1 }
}

// Hours of a bundle can be set only against hours of the same bundle.
fn Entry.converts_to(self, other: Entry) -> Bool {
  match (@style, other.style) {
    (:measured(_), :measured(_)) => true
    (:hourly, :hourly) => @work == other.work
    else => false
  }
}

fn is_overdrawn(group: [Entry]) -> Bool {
  "rdsp".bytes.any(task => {
    having = group.filter(entry => entry.tasks().has(task))
    work = having.filter(entry => entry.quantity >= 0)
    first = work.first() else return having.any(entry => entry.is_deduction())
    work.all(entry => entry.converts_to(first))
      and having.filter(entry => entry.converts_to(first)).sum(entry => entry.size()) < 0
  })
}

test "a lump sum is printed without a unit price, and its group isn't split" (entries: Entries) {
  sheet = with_overhead(entries, 0, 0).sheet()
  for at, entry in entries {
    if entry.style is not :lump_sum { continue }
    paragraph = paragraphs_citing(sheet, citation(entries, at))[0]
    row = paragraph.lines().first_where(row => row.contains(citation(entries, at)))
      else panic("it's cited")
    expect row.contains("lump sum") and not row.contains(" at ")
    expect ["Measurement", "Unit price", "Bundle scope"].all(label => not paragraph.contains(label))
    rank = paragraph.cut('.').0
    expect not sheet.contains("under item {rank}.")
  }
}

test "a group is printed once when either of its portions rounds to nothing" {
  nearly =
    each("Den,Paint,100.001,SF,2,", "Den,Paint,200,SF,1.000001,", "Den,Paint,100.001,SF,1.000001,")
  sheet = Estimates(["Den,Paint,100,SF,1,"], [nearly]).sheet()
  expect sheet.count("Adjuster row 2") == 1 and not sheet.contains("under item")
}

test "a group whose portions are equal is printed under the first" {
  sheet = Estimates(["Den,Paint,100,SF,2,"], ["Den,Paint,200,SF,1,"]).sheet()
  expect sheet.contains("1. +$200.00  Measurement") and sheet.contains("2. -$200.00  Unit price")
  expect sheet.count("Adjuster row 2") == 1 and sheet.contains("The lines are under item 1.")
}

test "what's neither measurement nor price has a heading of its own" {
  expect Estimates(["Den,Paint,100,SF,1,"], ["Den,Paint,3,HR,50,"])
    .sheet()
    .contains("1. +$50.00  Not separable  Den: Paint")
  expect Estimates(["Den,Paint,1,SF,1.01,"], ["Den,Paint,0.5,SF,1.01,", "Den,Paint,0.5,SF,1.01,"])
    .sheet()
    .contains("1. +$0.01  Rounding  Den: Paint\n    The quantities and prices agree")
  expect Estimates([",O&P,,,,200"], [",O&P,,,,500"])
    .sheet()
    .contains("1. +$300.00  Markup  Overhead and profit\n    These aren't all percentages")
}

test "a line's quantity is quoted in full" {
  expect Estimates(["Roof,Shingles,24.333333,SQ,400,"], ["Roof,Shingles,24.3333,SQ,400,"])
    .sheet()
    .contains("24.333333 SQ at $400.00")
}

test "a row's quantity and unit price read back as they were written" (quantity: i32, price: u32) {
  row = "Den,Paint,{decimal.text(Int(quantity), 6)},SF,{decimal.text(Int(price), 6)},"
  quoted = cells(lines_of(:adjuster, [row]))[0][2]
  [first, "SF", "at", last] = quoted.words().list() else panic("a measured line has four words")
  expect money.read_number(first, 6) == Int(quantity) and money.read_number(last, 6) == Int(price)
}

// How one side writes a job. 900 square feet is a whole number of every unit.
data Writing { unit: Unit, is_itemized: Bool }
type Lots = Int where 1 <= it <= 5
data Job { place: Place, work: Work, lots: Lots, adjuster: Writing, contractor: Writing }
type Jobs = List<Job> where it.size <= 6

fn written(jobs: [Job], side: Side, size_factor: Int = 1, price_factor: Int = 1) -> List<Text> {
  var rows = List<Text>()
  for job in jobs {
    Writing { unit, is_itemized } = if side is :adjuster { job.adjuster } else { job.contractor }
    for work in Work.all {
      is_own_task = work.tasks.size == 1 and job.work.tasks.contains(work.tasks)
      if (if is_itemized { is_own_task } else { work == job.work }) {
        quantity = job.lots * size_factor * 900 / unit.feet
        price = hundredths(work.cents * price_factor * unit.feet)
        rows.push("{job.place.name},{work.item},{quantity},{unit.symbol},{price},")
      }
    }
  }

  rows
}

test "the same work shows no difference, however it's bundled and whatever its units" (jobs: Jobs) {
  expect Estimates(written(jobs, :adjuster), written(jobs, :contractor))
    .differences()
    .all(difference => difference.amount == 0)
}

type Pieces = List<Hundredths> where 1 <= it.size <= 6

test "the same work in several lines differs only by the cents that were rounded" (
  pieces: Pieces,
  price: Price,
) {
  whole = "Den,Prime and paint,{hundredths(pieces.sum(piece => piece))},SF,{hundredths(price)},"
  parts = pieces.map(piece => "Den,Prime and paint,{hundredths(piece)},SF,{hundredths(price)},")
  found = Estimates([whole], parts).differences()

  // The lines are one group, apart from those with a quantity of 0.
  zeros = pieces.count(piece => piece == 0) + if pieces.sum(piece => piece) == 0 { 1 } else { 0 }
  expect found.size == zeros + if pieces.any(piece => piece != 0) { 1 } else { 0 }
  expect found.all(difference => difference.cause is :rounding)
  expect 2 * found.sum(difference => difference.amount.abs()) <= pieces.size + 1
}

test "larger quantities are only measurement, and higher prices are only price" (jobs: Jobs) {
  adjuster = written(jobs, :adjuster)
  expect Estimates(adjuster, written(jobs, :contractor, size_factor: 2))
    .differences()
    .all(difference => difference.cause is :measurement(_))
  expect Estimates(adjuster, written(jobs, :contractor, price_factor: 2))
    .differences()
    .all(difference => difference.cause is :unit_price(_))
}

// Standard units, other spellings of them, and units that the program doesn't know.
type Letters = ls | lot | sf | sy | sq | lf | ft | ea | gal | sheet

table Mark | text: Str {
  nothing  | ""
  dot      | "."
  slash    | "/"
  dash     | "-"
  space    | " "
  spaced   | ". "
  unbroken | "\u{a0}"
}

data Spelling { letters: Letters, between: Mark, after: Mark, is_upper: Bool }

fn Spelling.punctuated(self) -> Text {
  text = @letters.name.char_list().map(letter => "{letter}").join(@between.text) + @after.text
  if @is_upper { text.upper_ascii() } else { text }
}

// The units are in each place that a catalog or an estimate has one. A refusal is an answer too.
fn answer_with_units(units: [Text]) -> Text {
  template = `
    {"tasks": [{"name": "Paint", "unit": "<0>", "other_units": {"<1>": 4}}],
     "bundles": [{"name": "Finish", "unit": "<2>", "includes": [{"item": "Paint", "quantity": 2}]}]}
    `
  source = template.replace("<0>", units[0]).replace("<1>", units[1]).replace("<2>", units[2])
  known = catalog.read(source) catch _ { return "refused" }
  rows = [(units[3], 2), (units[4], 3)].map(
    ((unit, price)) => ["Den,Paint", "Hall,Finish", "Shed,Tarp"].map(
      work => "{work},{price}0,{unit},{price},"
    )
  )
  Estimates(rows[0], rows[1], known).sheet()
}

test "a lump sum's spelling never changes the sheet, in an estimate or the catalog" (
  others: [Letters?; 5],
) {
  spelling = each("Lot", "Job", "JOBS", "allowance", "Allowances", "Bid", "bids")
  expect answer_with_units(others.map(letters => Text(letters?.name else spelling)))
    == answer_with_units(others.map(letters => Text(letters?.name else "LS")))
}

test "punctuation between a unit's letters never changes the sheet" (spellings: [Spelling; 5]) {
  expect answer_with_units(spellings.map(spelling => spelling.punctuated()))
    == answer_with_units(spellings.map(spelling => Text(spelling.letters.name)))
}

// Each side's lines, with a markup of every kind. The tarp is compared with any work of that name.
fn marked_up(entries: [Entry], percents: [Percent; 2]) -> Estimates {
  sides = Side.all.map(side => {
    percent = percents[Int(side)]
    var rows = rows_of(entries, side)
    rows += [",O&P,{percent},%,,", ",Tax,7,%,,{percent}.01", ",Profit,,LS,,{percent}"]
    if percent % 2 == 1 { rows.push(",Tarp,{percent},%,,") }
    rows
  })

  Estimates(sides[0], sides[1])
}

// The rows that agree one value for each of these groups.
fn agreeing(named: [Difference], value: Str) -> List<Text> {
  named.map(group => "{group.lines[0].side.title} row {group.lines[0].row},{value}")
}

fn one_for_each_group(found: [Difference]) -> List<Difference> {
  found.filter(difference => difference.portion is not :smaller)
}

test "taking one side on every group brings both estimates to its total" (
  entries: Entries,
  percents: [Percent; 2],
  taken: Side,
) {
  estimates = marked_up(entries, percents)
  agreed = agreeing(one_for_each_group(estimates.differences()), taken.name)
  found = estimates.differences(agreed)
  total = estimate.total_of(estimates.lines, taken)
  expect Side.all.all(side => differences.total_now(found, side) == total)

  sheet = estimates.sheet(agreed)
  expect not sheet.contains("DIFFERENCE")
  expect estimates.lines.all(line => sheet.count("{line.side.title} row {line.row} ") == 1)
}

test "an agreement moves only its own group and the percentages" (
  entries: Entries,
  percents: [Percent; 2],
  pick: u8,
) {
  estimates = marked_up(entries, percents)
  before = estimates.differences()
  named = before[Int(pick) % before.size]
  after = estimates.differences(agreeing([named], each("adjuster", "contractor", "123.45")))
  (was, now) = (
    before.filter(other => is_apart_from(named, other)),
    after.filter(other => is_apart_from(named, other)),
  )
  expect now.size == was.size
  for at, item in was {
    // An item that cited the group may get another reason, which a test below checks.
    cause = if cites(item, named) { now[at].cause } else { item.cause }
    expect now[at] == Difference { ..item, cause }
  }
}

fn cites(item: Difference, group: Difference) -> Bool {
  item.cause is :unresolved(:in_other_room(cited) | :near_unknown_work(cited))
    and group.lines.any(line => line.id() == (cited.side, cited.row))
}

fn is_apart_from(named: Difference, other: Difference) -> Bool {
  other.lines != named.lines and other.lines.all(line => line.pricing is not :percent(_))
}

type Picks = List<u8> where 1 <= it.size <= 4

test "reasons are chosen as if the settled lines weren't there, and nothing else changes" (
  entries: Entries,
  picks: Picks,
) {
  estimates = Estimates(rows_of(entries, :adjuster), rows_of(entries, :contractor))
  groups = one_for_each_group(estimates.differences())
  named = groups.filter(group => picks.any(pick => groups[Int(pick) % groups.size] == group))
  settled = named.flat_map(group => group.lines)
  without = estimates.without(settled).differences()
  before = estimates.differences().filter(item => not settled.has(item.lines[0]))
  after =
    estimates.differences(agreeing(named, "12")).filter(item => not settled.has(item.lines[0]))
  expect after.size == before.size and after.size == without.size
  for at, item in after {
    expect Difference { ..item, cause: before[at].cause } == before[at]
    if item == without[at] { continue }

    // Only a bundle or a matched lump sum still holds back work that would be omitted.
    expect without[at].cause is :omitted and before[at].cause is :unresolved(_)
    :unresolved(:in_other_room(cited) | :near_unknown_work(cited)) =
      item.cause else panic("a line is cited")
    line =
      settled.first_where(line => line.id() == (cited.side, cited.row)) else panic("it's settled")
    is_matched = named.any(
      group => group.lines.has(line) and group.lines.any(other => other.side != line.side)
    )
    expect line.contents.form is :bundle
      or (line.contents.form is :unknown and line.pricing is :lump_sum and is_matched)
  }
}

// The contractor has each of these too, with its own quantity and price.
data Remeasured {
  entry: Entry,
  unit: Unit,
  quantity: Hundredths,
  price: Price,
  is_same_price: Bool,
}

type AllRemeasured = List<Remeasured> where it.size <= 4

fn lacks_a_task(side: Side, group: [Entry]) -> Bool {
  "rdsp".bytes.any(task => {
    having = group.filter(entry => entry.tasks().has(task))
    having.all(entry => entry.side != side) and having.sum(entry => entry.size()) != 0
  })
}

test "quantities settle just the Measurement, and prices all the rest" (all: AllRemeasured) {
  entries = all.flat_map(one => {
    first = Entry { ..one.entry, side: :adjuster, style: :measured(one.unit) }
    price = if one.is_same_price { first.price } else { one.price }
    [first, Entry { ..first, side: :contractor, quantity: one.quantity, price }]
  })

  estimates = marked_up(entries, [0, 0])
  before = estimates.differences()
  for named in before {
    :measurement(priced_by) | :unit_price(priced_by) = named.cause else continue
    value = if named.cause is :measurement(_) {
      "{priced_by.name} prices"
    } else {
      "{priced_by.other().name} quantities"
    }

    // A quantity of 0 can leave a side without one of the group's tasks.
    group = named.lines.map(line => entries.filter(entry => entry.side == line.side)[line.row - 2])
    if Side.all.any(side => lacks_a_task(side, group)) {
      expect estimates.differences(agreeing([named], value)) fails InvalidRow { .. }
      continue
    }

    left =
      estimates.differences(agreeing([named], value)).filter(after => after.lines == named.lines)
    expect left.map(after => (after.cause, after.amount)) == [(named.cause, named.amount)]
  }
}

// The items that have any of these lines, or none if the agreement is refused.
fn items_with(wanted: [Line], estimates: Estimates, agreed: [Str]) -> List<Difference>? {
  found = estimates.differences(agreed) catch InvalidRow(_) { return none }
  found.filter(item => item.lines.any(line => wanted.has(line)))
}

type Zeroed = List<Entry> where 1 <= it.size <= 3

test "once rooms are paired, a quantity of 0 is listed alone and changes no other item" (
  entries: Entries,
  zeroed: Zeroed,
  pick: u8,
) {
  zeros = zeroed
    .filter(entry => entry.style is not :lump_sum)
    .map(entry => Entry { ..entry, quantity: 0 })
  var estimates = marked_up(zeros + entries, [10, 21])
  estimates.rooms.guess(estimates.lines)
  idle = estimates.lines.filter(
    line => line.pricing is :measured(rate) and rate.measure.quantity.is_zero()
  )
  rest = estimates.without(idle)

  named = rest.lines[Int(pick) % rest.lines.size]
  row = "{named.side.title} row {named.row},adjuster {each("", "quantities", "prices")}"
  agreed: List<Str> = if each(false, true) { [row] } else { [] }
  expect items_with(rest.lines, estimates, agreed) == items_with(rest.lines, rest, agreed)

  alone = items_with(idle, estimates, agreed) else return
  expect alone.size == idle.size and alone.all(item => item.lines.size == 1 and item.amount == 0)
}
