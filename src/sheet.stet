// Lays out the negotiation sheet as text.
import printf
import unicode
import unicode/wrapping
import ./differences { Cause, Difference, keeps_lump_sums_whole }
import ./estimate { Line, LineId, Side }
import ./money { Cents, dollars, signed_dollars }
import ./rooms { Basis, Room, Rooms }
import ./wording

const text_width = 88.0
const indent = "    "

// The rows of the summary. The first few are there even if they're empty.
table Heading  | label: Str      | is_always_shown: Bool {
  omitted      | "Omitted work"  | true
  measurement  | "Measurement"   | true
  unit_price   | "Unit price"    | true
  markup       | "Markup"        | true
  bundle_scope | "Bundle scope"  | false
  lump_sum     | "Lump sum"      | false
  inseparable  | "Not separable" | false
  unresolved   | "To clarify"    | false
  rounding     | "Rounding"      | false
  nothing      | "No difference" | false  // It has no dollars, so it's never printed.
}

table heading_of(cause: Cause) -> Heading {
  :omitted                                   => :omitted
  :unresolved(_)                             => :unresolved
  :measurement(_)                            => :measurement
  :unit_price(_)                             => :unit_price
  :bundle_scope(_)                           => :bundle_scope
  :markup or :markup_rate or :markup_carried => :markup
  :lump_sum                                  => :lump_sum
  :inseparable                               => :inseparable
  :rounding                                  => :rounding
  :no_difference or :settled                 => :nothing
}

// Only what was found to be omitted is headed so.
claim every cause: Cause {
  (heading_of(cause).label == "Omitted work") == (cause is :omitted)
}

// The text has the difference's rank, dollars and heading unless it's nothing, and has the table of
// its lines unless they go under a larger portion.
spec fn shows(text: Str, difference: Difference, rank: Size) -> Bool {
  opaque
  (if difference.amount != 0 { text.contains(title(rank, difference)) })
    and if difference.portion is not :smaller { text.contains(line_table(difference.lines)) }
}

spec fn is_among(texts: [Text], difference: Difference, rank: Size) -> Bool {
  (difference.amount == 0 and difference.portion is :smaller)
    or any text in texts { shows(text, difference, rank) }
}

// Whatever is in the piece is in the whole.
spec fn carries(whole: [u8], piece: [u8]) -> Bool {
  every part: Text {
    if piece.contains(part) { whole.contains(part) }
  }
}

pub fn render(lines: [Line], rooms: Rooms, found: [Difference], shows_now: Bool = false) -> Text {
  proved require every difference in found { keeps_lump_sums_whole(difference) }
  claim every at, difference in found { shows(result, difference, at + 1) }

  spaced([
    section("NEGOTIATION SHEET", totals(lines, found, shows_now)),
    section("WHERE THE GAP COMES FROM", summary(found)),
    entries(found, rooms),
    section("ROOMS", room_table(rooms)),
  ])
}

// Puts a blank line between the texts that aren't empty.
fn spaced(take texts: List<Text>) -> Text {
  claim every text in old texts { carries(result, text) }

  texts.retain(text => not text.is_empty())
  texts.join("\n")
}

fn section(heading: Str, body: Str) -> Text {
  claim carries(result, body)

  if body.is_empty() { "" } else { "{heading}\n\n{body}" }
}

fn totals(lines: [Line], found: [Difference], shows_now: Bool) -> Text {
  var rows: List<List<Text>> = [["Adjuster's estimate"], ["Contractor's estimate"], ["Gap"]]
  add_totals(edit rows, side => estimate.total_of(lines, side))
  if shows_now {
    add_totals(edit rows, side => differences.total_now(found, side))
    rows.insert(0, ["", "As written", "Now"])
  }

  unicode.format_table(rows, [:left, :right, :right])
    + "\nA plus means that the contractor is higher, and a minus that the adjuster is.\n"
}

fn add_totals(edit rows: List<List<Text>>, total_of: fn(Side) -> Cents) {
  (adjuster, contractor) = (total_of(:adjuster), total_of(:contractor))
  rows[0].push(dollars(adjuster))
  rows[1].push(dollars(contractor))
  rows[2].push(signed_dollars(contractor - adjuster))
}

fn summary(found: [Difference]) -> Text {
  var rows = List<List<Text>>()
  for heading in Heading.all {
    under =
      found.filter(difference => heading_of(difference.cause) == heading and difference.amount != 0)
    if heading.is_always_shown or not under.is_empty() {
      rows.push([heading.label, signed_dollars(under.sum(difference => difference.amount))])
    }
  }

  rows.push(["Total", signed_dollars(found.sum(difference => difference.amount))])
  unicode.format_table(rows, [:left, :right])
}

// A group's lines are printed once, under its largest difference.
fn entries(found: [Difference], rooms: Rooms) -> Text {
  proved require every difference in found { keeps_lump_sums_whole(difference) }
  claim every at, difference in found { shows(result, difference, at + 1) }
  claim evidence.calls.size == found.count(difference => difference.portion is not :smaller)

  var ranked = List<Text>()
  var agreed = List<(Size, Text)>()
  var level = List<Text>()
  var rank_of_group = Ranks()
  for at, difference in found {
    invariant evidence.calls.size == found[..at].count(earlier => earlier.portion is not :smaller)
    invariant every done, earlier in found[..at] {
      is_among(ranked, earlier, done + 1)
        or is_among(level, earlier, done + 1)
        or is_among(agreed.map(named => named.1), earlier, done + 1)
    }

    if difference.portion is :larger { rank_of_group[group_of(difference)] = at + 1 }
    if difference.amount != 0 {
      ranked.push(ranked_entry(at + 1, difference, rank_of_group, rooms))
      prove shows(ranked[ranked.size - 1], difference, at + 1)
    } else if difference.portion is not :smaller {
      entry = unranked_entry(difference, rooms)
      prove shows(entry, difference, at + 1)
      if difference.now.deal is some(deal) {
        agreed.push((deal.first_row, entry))
      } else {
        level.push(entry)
      }
    }
  }

  agreed.sort_by(((first_row, _)) => first_row)
  in_order = agreed.map(((_, entry)) => entry)
  prove every text in ranked { carries(ranked.join("\n"), text) }
  prove every text in in_order { carries(in_order.join("\n"), text) }
  prove every text in level { carries(level.join("\n"), text) }
  spaced([
    section("DIFFERENCES, LARGEST FIRST", ranked.join("\n")),
    section("AGREED", in_order.join("\n")),
    section("NO DIFFERENCE IN DOLLARS", level.join("\n")),
  ])
}

// A group is known by its first line.
type Ranks = Map<LineId, Int>

fn group_of(difference: Difference) -> LineId { difference.lines[0].id() }

fn ranked_entry(rank: Size, difference: Difference, rank_of_group: Ranks, rooms: Rooms) -> Text {
  proved require keeps_lump_sums_whole(difference), difference.amount != 0
  claim shows(result, difference, rank)
  claim evidence.calls.size == if difference.portion is :smaller { 0 } else { 1 }

  sources = if difference.portion is :smaller {
    sentences(["The lines are under item {rank_of_group[group_of(difference)]}."])
  } else {
    evidence(difference)
  }

  "{title(rank, difference)}{subject(difference.lines, rooms)}\n{sentences(wording.reasons(difference))}{sources}"
}

fn unranked_entry(difference: Difference, rooms: Rooms) -> Text {
  claim result.contains(line_table(difference.lines))
  claim evidence.calls.size == 1

  "{subject(difference.lines, rooms)}\n{evidence(difference)}"
}

fn subject(lines: [Line], rooms: Rooms) -> Text {
  printf.replace_control_chars(wording.subject(lines, rooms))
}

fn title(rank: Size, difference: Difference) -> Text {
  proved require difference.amount != 0

  // A lump sum is never under a heading that would give it a quantity or a unit price.
  claim if keeps_lump_sums_whole(difference)
      and difference.lines.any(line => line.pricing is :lump_sum) {
    any label in ["Lump sum", "Markup", "Omitted work", "To clarify"] {
      result == "{rank}. {signed_dollars(difference.amount)}  {label}  "
    }
  }

  "{rank}. {signed_dollars(difference.amount)}  {heading_of(difference.cause).label}  "
}

fn evidence(difference: Difference) -> Text {
  claim result.contains(line_table(difference.lines))

  lines = difference.lines[..]
  sentences(wording.progress(difference) + wording.scope_notes(lines)) + line_table(lines)
}

fn line_table(lines: [Line]) -> Text {
  grid = unicode.format_table(cells(lines), [:left, :left, :left, :right])
  grid.lines().map(row => "{indent}  {row}\n").join("")
}

fn cells(lines: [Line]) -> List<List<Text>> {
  claim result.size == lines.size
  claim every at, line in lines {
    result[at].first() == "{line.side.title} row {line.row}"
      and result[at].last() == dollars(line.amount)
  }

  // A lump sum's row has its own amount, and no quantity or unit price.
  claim every at, line in lines {
    if line.pricing is :lump_sum {
      result[at]
        == ["{line.side.title} row {line.row}", line.description, "lump sum", dollars(line.amount)]
    }
  }

  lines.map(line => [
    "{line.side.title} row {line.row}",
    line.description,
    pricing_text(line),
    dollars(line.amount),
  ])
}

fn pricing_text(line: Line) -> Text {
  match line.pricing {
    :lump_sum => "lump sum"
    :measured(rate) => {
      quantity = rate.measure.quantity.text(money.Number.places)
      "{quantity} {rate.measure.unit} at {money.price_text(rate.unit_price)}"
    }
    :percent(percent) => "{percent.text().without_trailing_zeros()}%"
  }
}

fn sentences(texts: [Text]) -> Text {
  var output = ""
  for text in texts {
    safe = printf.replace_control_chars(text)
    for row in wrapping.at_spaces(safe, text_width, word => F64(unicode.display_width(word))) {
      output.add("{indent}{row}\n")
    }
  }

  output
}

fn room_table(rooms: Rooms) -> Text {
  if rooms.by_place.is_empty() { return "" }

  var rows: List<List<Text>> = [["Adjuster", "Contractor"]]
  for _, room in rooms.by_place {
    rows.push([names_text(room.adjuster_names), names_text(room.contractor_names), room_note(room)])
  }

  unicode.format_table(rows, [])
}

fn names_text(names: [Text]) -> Text {
  if names.is_empty() { "-" } else { names.join(" + ") }
}

fn room_note(room: Room) -> Text {
  if room.only_side() is some(side) { return "only in the {side.name}'s estimate" }

  match room.basis {
    :same_name => ""
    :told => "paired by --pair"
    :similar_name => "guessed from the names"
    :similar_work => "guessed from the work"
  }
}
