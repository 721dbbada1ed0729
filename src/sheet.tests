// Tests what the sheet prints, first for generated estimates against a model, and then by example.
import decimal
import ./interiors { Entries, Entry, Percent, rows_of }
import ./samples { Estimates, lines_of }

fn with_overhead(entries: [Entry], adjuster_percent: Int, contractor_percent: Int) -> Estimates {
  Estimates(
    rows_of(entries, :adjuster) + [",O&P,{adjuster_percent},%,,"],
    rows_of(entries, :contractor) + [",O&P,{contractor_percent},%,,"],
  )
}

fn model_total(entries: [Entry], side: Side, percent: Int) -> Int {
  work = entries.filter(entry => entry.side == side).sum(entry => entry.cents())
  work + work.sign() * ((work.abs() * percent + 50) / 100)
}

// The name of the entry at this position, as the sheet cites it.
fn citation(entries: [Entry], at: Size) -> Text {
  "{entries[at].side.title} row {entries[..at].count(entry => entry.side == entries[at].side) + 2} "
}

fn faces(a: Entry, b: Entry) -> Bool {
  a.side != b.side and (a.place == b.place or a.place == :general or b.place == :general)
}

fn is_answered(entry: Entry, task: u8, entries: [Entry]) -> Bool {
  entries.any(other => faces(entry, other) and other.tasks().has(task))
}

fn printed_cents(word: Str) -> Int {
  word.replace("$", "").replace(",", "").replace(".", "").to_int() else panic("not an amount")
}

test "the printed differences add up to the gap, largest first" (
  entries: Entries,
  first: Percent,
  second: Percent,
) {
  gap = model_total(entries, :contractor, second) - model_total(entries, :adjuster, first)
  printed = with_overhead(entries, first, second).sheet().lines().map(row => Text(row))
  amounts = printed
    .filter(row => row.get(0) is some(byte) and byte.is_digit())
    .map(row => printed_cents(row.words().list()[1]))
  expect amounts.sum() == gap
  expect amounts.map(amount => -amount.abs()).is_sorted()

  summary_start = printed.find("WHERE THE GAP COMES FROM") else panic("there's a summary")
  summary_end = printed.find_where(row => row.starts_with("Total")) else panic("there's a total")
  last_words = printed.map(row => Text(row.words().last() else ""))
  expect last_words[summary_start + 2..summary_end].sum(word => printed_cents(word)) == gap
  expect printed_cents(last_words[summary_end]) == gap and printed_cents(last_words[4]) == gap
}

// The paragraphs of the sheet that cite an entry.
fn paragraphs_citing(sheet: Str, cited: Str) -> List<Str> {
  sheet.split_text("\n\n").filter(paragraph => paragraph.contains(cited))
}

test "every line is printed once, with all the lines that it meets" (entries: Entries) {
  sheet = with_overhead(entries, 0, 0).sheet()
  for at, entry in entries {
    expect sheet.count(citation(entries, at)) == 1
    paragraph = paragraphs_citing(sheet, citation(entries, at))[0]
    for other_at, other in entries {
      if faces(entry, other) and entry.tasks().bytes.any(task => other.tasks().has(task)) {
        expect paragraph.contains(citation(entries, other_at))
      }
    }
  }
}

test "work is called omitted only if the other side can't have it" (entries: Entries) {
  sheet = with_overhead(entries, 0, 0).sheet()
  for at, entry in entries {
    is_called_omitted = paragraphs_citing(sheet, citation(entries, at))[0].contains("Omitted work")
    others = entries.filter(other => other.side != entry.side)
    sharing = others.filter(other => entry.tasks().bytes.any(task => other.tasks().has(task)))
    if is_called_omitted {
      expect entry.work != :unknown and not sharing.any(other => faces(entry, other))
      for task in entry.tasks().bytes {
        expect sharing.all(
          other => not other.tasks().has(task) or is_answered(other, task, entries)
        )
      }
    }

    if sharing.is_empty() and entry.cents() != 0 and entries.all(other => other.work != :unknown) {
      paragraph = paragraphs_citing(sheet, citation(entries, at))[0]
      group = List
        .filled_by(entries.size, member => member)
        .filter(member => paragraph.contains(citation(entries, member)))
        .map(member => entries[member])

      // A deduction may tie the work to some that the other side has, here or in another room. The
      // model in houses.tests says what such a group is called.
      tasks = group.map(member => member.tasks()).join("")
      if others.any(other => other.tasks().bytes.any(task => tasks.has(task))) {
        expect group.any(member => member.is_deduction())
      } else {
        expect is_called_omitted
          == (group.sum(member => member.cents()) != 0 and not is_overdrawn(group))
      }
    }
  }
}

// Hours of a bundle can be set only against hours of the same bundle.
fn Entry.converts_to(self, other: Entry) -> Bool {
  match (@style, other.style) {
    (:measured(_), :measured(_)) => true
    (:hourly, :hourly) => @work == other.work
    else => false
  }
}

fn is_overdrawn(group: [Entry]) -> Bool {
  "rdsp".bytes.any(task => {
    having = group.filter(entry => entry.tasks().has(task))
    work = having.filter(entry => entry.quantity >= 0)
    first = work.first() else return having.any(entry => entry.is_deduction())
    work.all(entry => entry.converts_to(first))
      and having.filter(entry => entry.converts_to(first)).sum(entry => entry.size()) < 0
  })
}

test "a lump sum is printed without a unit price, and its group isn't split" (entries: Entries) {
  sheet = with_overhead(entries, 0, 0).sheet()
  for at, entry in entries {
    if entry.style is not :lump_sum { continue }
    paragraph = paragraphs_citing(sheet, citation(entries, at))[0]
    row = paragraph.lines().first_where(row => row.contains(citation(entries, at)))
      else panic("it's cited")
    expect row.contains("lump sum") and not row.contains(" at ")
    expect ["Measurement", "Unit price", "Bundle scope"].all(label => not paragraph.contains(label))
    rank = paragraph.cut('.').0
    expect not sheet.contains("under item {rank}.")
  }
}

test "a group is printed once when either of its portions rounds to nothing" {
  nearly =
    each("Den,Paint,100.001,SF,2,", "Den,Paint,200,SF,1.000001,", "Den,Paint,100.001,SF,1.000001,")
  sheet = Estimates(["Den,Paint,100,SF,1,"], [nearly]).sheet()
  expect sheet.count("Adjuster row 2") == 1 and not sheet.contains("under item")
}

test "a group whose portions are equal is printed under the first" {
  sheet = Estimates(["Den,Paint,100,SF,2,"], ["Den,Paint,200,SF,1,"]).sheet()
  expect sheet.contains("1. +$200.00  Measurement") and sheet.contains("2. -$200.00  Unit price")
  expect sheet.count("Adjuster row 2") == 1 and sheet.contains("The lines are under item 1.")
}

test "what's neither measurement nor price has a heading of its own" {
  expect Estimates(["Den,Paint,100,SF,1,"], ["Den,Paint,3,HR,50,"])
    .sheet()
    .contains("1. +$50.00  Not separable  Den: Paint")
  expect Estimates(["Den,Paint,1,SF,1.01,"], ["Den,Paint,0.5,SF,1.01,", "Den,Paint,0.5,SF,1.01,"])
    .sheet()
    .contains("1. +$0.01  Rounding  Den: Paint\n    The quantities and prices agree")
  expect Estimates([",O&P,,,,200"], [",O&P,,,,500"])
    .sheet()
    .contains("1. +$300.00  Markup  Overhead and profit\n    These aren't all percentages")
}

test "a line's quantity is quoted in full" {
  expect Estimates(["Roof,Shingles,24.333333,SQ,400,"], ["Roof,Shingles,24.3333,SQ,400,"])
    .sheet()
    .contains("24.333333 SQ at $400.00")
}

test "a row's quantity and unit price read back as they were written" (quantity: i32, price: u32) {
  row = "Den,Paint,{decimal.text(Int(quantity), 6)},SF,{decimal.text(Int(price), 6)},"
  quoted = cells(lines_of(:adjuster, [row]))[0][2]
  [first, "SF", "at", last] = quoted.words().list() else panic("a measured line has four words")
  expect money.read_number(first, 6) == Int(quantity) and money.read_number(last, 6) == Int(price)
}
