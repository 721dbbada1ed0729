// The sentences that explain a difference.
import ./agreements { Terms }
import ./differences { Difference, keeps_lump_sums_whole }
import ./doubts { Citation, Doubt }
import ./estimate { Line, Side }
import ./groups
import ./money
import ./rooms { Rooms }
import ./rounds { Standing }
import ./tally { Extent, Tally }
import ./variance { Valuation }

// Names the rooms and the work, as in "Roof: Replace roof".
pub fn subject(lines: [Line], rooms: Rooms) -> Text {
  if lines.first_where(line => line.is_markup()) is some(markup) { return markup.contents.name }

  widest = lines.max_by(line => line.contents.parts.size) else panic("a difference has a line")
  tasks = Set.of(widest.contents.parts.map(part => part.task))
  has_all = lines.all(line => line.contents.parts.all(part => tasks.has(part.task)))
  work = if has_all { widest.contents.name } else { "{widest.contents.name}, and related work" }

  var room_names = Map<Text, Text>()
  for line in lines {
    _ = room_names.get_or_insert(rooms.place_of(line), line.room)
  }

  "{room_names.values().join(", ")}: {work}"
}

// Says why the difference is there. For a named group, `progress` says what's agreed instead.
pub fn reasons(difference: Difference) -> List<Text> {
  proved require keeps_lump_sums_whole(difference)

  if difference.now.deal is not none { return [] }

  lines = difference.lines[..]
  match difference.cause {
    :omitted => ["The {lines[0].side.other().name} doesn't have this work here."]
    :unresolved(doubt) => [doubt_text(doubt)]
    :measurement(valuation) => quantities(lines) + [valuation_text(valuation)]
    :unit_price(side) => [repricing(difference, side)]
    :bundle_scope(side) => [
      repricing(difference, side),
      "That mixes scope and price, since the tasks in a bundle have no prices of their own.",
    ]
    :markup if groups.is_one_sided(lines) => [
      "The {lines[0].side.other().name} has no markup by this name.",
    ]
    :markup => [
      "These aren't all percentages of all the work, so they're compared only as a whole.",
    ]
    :markup_rate => ["The rates differ. This is what that comes to on the contractor's work."]
    :markup_carried => [
      "This is the adjuster's rate on the other differences, so it goes away as they're settled.",
    ]
    :lump_sum => ["A lump sum has no unit prices, so this work is compared only as a whole."]
    :inseparable => quantities(lines)
      + ["These quantities can't be lined up, so this work is compared only as a whole."]
    :rounding => ["The quantities and prices agree, but the lines were rounded differently."]
    :no_difference | :settled => []
  }
}

// Says where both sides are now, for a group that's named or a markup that has moved.
pub fn progress(difference: Difference) -> List<Text> {
  Difference { lines, now, .. } = difference
  if now.deal is some(deal) {
    return ["Agreed: {terms_text(deal.terms)}.", standing_text(now)]
  }

  has_moved = lines.any(line => line.is_markup())
    and Side.all.any(side => now.of_side(side) != estimate.total_of(lines, side))
  if has_moved { [standing_text(now)] } else { [] }
}

fn terms_text(terms: Terms) -> Text {
  match terms {
    :figures(side) => "the {side.name}'s figures"
    :amount(cents) => money.dollars(cents)
    :quantities(side) => "the {side.name}'s quantities"
    :prices(side) => "the {side.name}'s prices"
    :both(measured_by, priced_by) =>
      "the {measured_by.name}'s quantities and the {priced_by.name}'s prices"
  }
}

fn standing_text(now: Standing) -> Text {
  (adjuster, contractor) = (money.dollars(now.adjuster), money.dollars(now.contractor))
  if now.gap() == 0 { return "Both are now at {adjuster}." }
  "The adjuster is now at {adjuster}, and the contractor at {contractor}."
}

fn valuation_text(valuation: Valuation) -> Text {
  prices = if valuation.is_averaged { "average prices" } else { "prices" }
  "Valued at the {valuation.priced_by.name}'s {prices}."
}

fn doubt_text(doubt: Doubt) -> Text {
  match doubt {
    :deducts_too_much => "This deducts more work than its estimate has here."
    :not_in_catalog =>
      "This isn't in the catalog, so the other estimate may have it in other words."
    :in_other_room(other) => "This may be the same work as {citation(other)}, under another room. "
      + "If the rooms are the same, join them with --pair."
    :near_unknown_work(other) =>
      "This may be part of {citation(other)}, which isn't in the catalog."
  }
}

fn citation(line: Citation) -> Text {
  "the {line.side.name}'s row {line.row} ({line.room}: {line.description})"
}

// Lists the tasks whose quantities differ. Those that differ alike share a sentence.
fn quantities(lines: [Line]) -> List<Text> {
  proved require every line in lines { line.pricing is not :lump_sum }

  var tasks_by_wording = Map<Text, List<Text>>()
  for task, counts in tally.of_group(lines) {
    if counts.adjuster.extent == counts.contractor.extent and not counts.has_unit_clash() {
      continue
    }

    adjuster = extent_text(counts.adjuster.extent) else continue
    contractor = extent_text(counts.contractor.extent) else continue
    wording = "the adjuster has {adjuster}, and the contractor {contractor}"
    tasks_by_wording.get_or_insert(wording, []).push(task)
  }

  tasks_by_wording.map((wording, tasks) => "{tasks.join(", ")}: {wording}.")
}

fn extent_text(extent: Extent) -> Text? {
  match extent {
    :measured(measure) => measure.text()
    :mixed => "several units"
    :absent | :unstated => none
  }
}

fn repricing(difference: Difference, priced_by: Side) -> Text {
  proved require every line in difference.lines { line.pricing is not :lump_sum }

  measured_by = priced_by.other()
  written = estimate.total_of(difference.lines, measured_by)
  repriced = if priced_by is :adjuster {
    written - difference.amount
  } else {
    written + difference.amount
  }

  "At the {measured_by.name}'s quantities, the {priced_by.name}'s prices come to "
    + "{money.dollars(repriced)}, against the {measured_by.name}'s {money.dollars(written)}."
}

// Points out what the two sides of a group don't have in common.
pub fn scope_notes(lines: [Line]) -> List<Text> {
  if groups.is_one_sided(lines) or lines.any(line => line.is_markup()) { return [] }

  tallies = tally.of_group(lines)
  var notes = List<Text>()
  for side in Side.all {
    if tasks_where(tallies, counts => counts.share(side.other()).extent is :absent) is some(tasks) {
      notes.push("The {side.name}'s bundle also includes: {tasks}.")
    }

    if tasks_where(tallies, counts => counts.share(side).is_doubled()) is some(tasks) {
      notes.push("The {side.name} has this both in a bundle and on its own: {tasks}.")
    }
  }

  if lines.any(line => line.pricing is :lump_sum) { return notes }

  if tasks_where(tallies, counts => counts.lacks_a_quantity()) is some(tasks) {
    notes.push(
      "The catalog doesn't say how much of this is in the bundle, so it isn't measured: {tasks}."
    )
  }

  notes
}

fn tasks_where(tallies: Map<Text, Tally>, matches: fn(Tally) -> Bool) -> Text? {
  tasks = tallies.filter_map((task, counts) => if matches(counts) { task } else { none })
  if tasks.is_empty() { none } else { tasks.join(", ") }
}
