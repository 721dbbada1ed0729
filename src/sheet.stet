// Lays out the negotiation sheet as text.
import printf
import unicode
import unicode/wrapping
import ./differences { Cause, Difference }
import ./estimate { Line, Side }
import ./money { Cents, dollars, signed_dollars }
import ./rooms { Basis, Room, Rooms }
import ./wording

const text_width = 88.0
const indent = "    "

// The rows of the summary. The first few are there even if they're empty.
table Heading  | label: Str      | is_always_shown: Bool {
  omitted      | "Omitted work"  | true
  measurement  | "Measurement"   | true
  unit_price   | "Unit price"    | true
  markup       | "Markup"        | true
  bundle_scope | "Bundle scope"  | false
  lump_sum     | "Lump sum"      | false
  inseparable  | "Not separable" | false
  unresolved   | "To clarify"    | false
  rounding     | "Rounding"      | false
}

table heading_of(cause: Cause) -> Heading {
  :omitted                                   => :omitted
  :unresolved(_)                             => :unresolved
  :measurement(_)                            => :measurement
  :unit_price(_)                             => :unit_price
  :bundle_scope(_)                           => :bundle_scope
  :markup or :markup_rate or :markup_carried => :markup
  :lump_sum                                  => :lump_sum
  :inseparable                               => :inseparable
  :rounding                                  => :rounding
}

pub fn render(lines: [Line], rooms: Rooms, found: [Difference]) -> Text {
  [
    section("NEGOTIATION SHEET", totals(lines)),
    section("WHERE THE GAP COMES FROM", summary(found)),
    entries(found, rooms),
    section("ROOMS", room_table(rooms)),
  ]
    .filter(text => not text.is_empty())
    .join("\n")
}

fn section(title: Str, body: Str) -> Text {
  if body.is_empty() { "" } else { "{title}\n\n{body}" }
}

fn totals(lines: [Line]) -> Text {
  adjuster = estimate.total_of(lines, :adjuster)
  contractor = estimate.total_of(lines, :contractor)
  rows: List<List<Text>> = [
    ["Adjuster's estimate", dollars(adjuster)],
    ["Contractor's estimate", dollars(contractor)],
    ["Gap", signed_dollars(contractor - adjuster)],
  ]
  unicode.format_table(rows, [:left, :right])
    + "\nA plus means that the contractor is higher, and a minus that the adjuster is.\n"
}

fn summary(found: [Difference]) -> Text {
  var rows = List<List<Text>>()
  for heading in Heading.all {
    under =
      found.filter(difference => heading_of(difference.cause) == heading and difference.amount != 0)
    if heading.is_always_shown or not under.is_empty() {
      rows.push([heading.label, signed_dollars(under.sum(difference => difference.amount))])
    }
  }

  rows.push(["Total", signed_dollars(found.sum(difference => difference.amount))])
  unicode.format_table(rows, [:left, :right])
}

// A group's lines are printed once, under its largest difference.
fn entries(found: [Difference], rooms: Rooms) -> Text {
  var ranked = List<Text>(), agreed = List<Text>(), rank_of_group = Map<(Side, Size), Int>()
  for at, difference in found {
    lines = difference.lines[..]
    group = (lines[0].side, lines[0].row)
    if difference.portion is :larger { rank_of_group[group] = at + 1 }
    subject = printf.replace_control_chars(wording.subject(lines, rooms))
    if difference.amount != 0 {
      title = "{at + 1}. {signed_dollars(difference.amount)}  {heading_of(difference.cause).label}"
      sources = if difference.portion is :smaller {
        sentences(["The lines are under item {rank_of_group[group]}."])
      } else {
        evidence(lines)
      }

      ranked.push("{title}  {subject}\n{sentences(wording.reasons(difference))}{sources}")
    } else if difference.portion is not :smaller {
      agreed.push("{subject}\n{evidence(lines)}")
    }
  }

  [
    section("DIFFERENCES, LARGEST FIRST", ranked.join("\n")),
    section("NO DIFFERENCE IN DOLLARS", agreed.join("\n")),
  ]
    .filter(text => not text.is_empty())
    .join("\n")
}

fn evidence(lines: [Line]) -> Text {
  rows: List<List<Text>> = lines.map(line => [
    "{line.side.title} row {line.row}",
    line.description,
    pricing_text(line),
    dollars(line.amount),
  ])
  grid = unicode.format_table(rows, [:left, :left, :left, :right])
  sentences(wording.scope_notes(lines)) + grid.lines().map(row => "{indent}  {row}\n").join("")
}

fn pricing_text(line: Line) -> Text {
  match line.pricing {
    :lump_sum => "lump sum"
    :measured(rate) => "{rate.measure.text()} at {money.price_text(rate.unit_price)}"
    :percent(percent) => "{percent.text().without_trailing_zeros()}%"
  }
}

fn sentences(texts: [Text]) -> Text {
  var output = ""
  for text in texts {
    safe = printf.replace_control_chars(text)
    for row in wrapping.at_spaces(safe, text_width, word => F64(unicode.display_width(word))) {
      output.add("{indent}{row}\n")
    }
  }

  output
}

fn room_table(rooms: Rooms) -> Text {
  if rooms.by_place.is_empty() { return "" }

  var rows: List<List<Text>> = [["Adjuster", "Contractor"]]
  for _, room in rooms.by_place {
    rows.push([names_text(room.adjuster_names), names_text(room.contractor_names), room_note(room)])
  }

  unicode.format_table(rows, [])
}

fn names_text(names: [Text]) -> Text {
  if names.is_empty() { "-" } else { names.join(" + ") }
}

fn room_note(room: Room) -> Text {
  if room.only_side() is some(side) { return "only in the {side.name}'s estimate" }

  match room.basis {
    :same_name => ""
    :told => "paired by --pair"
    :similar_name => "guessed from the names"
    :similar_work => "guessed from the work"
  }
}
