// Compares the command's rooms, groups and headings with those of the model in houses.tests.
import server/scenarios { run_command, write_file }
import ../houses { AllRepairs, House, Model, Settlements }
import ../main { compare, with_files }
import ../printed { Item, read_item, read_room_row }

fn expect_groups_of(model: Model, items: [Item]) {
  for at, entry in model.entries {
    [item] = items.filter(item => item.cited.has(model.citation(at)))
      else panic("a line isn't under exactly one item")
    group = model.group_of(at)
    expect item.cited.sorted() == group.map(member => model.citation(member)).sorted()

    rest = items.filter(other => other.lines_under is not none and other.lines_under == item.rank)
    expect item.cents + rest.sum(other => other.cents) == group.sum(member => model.gap_now(member))
    if model.settled.has(at) {
      expect item.rank is none
    } else if group.all(member => model.entries[member].side == entry.side) {
      heading = model.one_sided_heading(group.map(member => model.entries[member]))
      expect rest.is_empty() and item.heading == if item.cents == 0 { "" } else { heading }
    } else if group.any(member => model.entries[member].is_lump_sum()) {
      expect rest.is_empty() and (item.cents == 0 or item.heading == "Lump sum")
    } else {
      expect item.heading is not "Omitted work" | "To clarify" | "Lump sum"
    }
  }
}

fn expect_sheet_of(house: House, model: Model) {
  with_files(model.csv(:adjuster), model.csv(:contractor), house.recipes.json(), () => {
    write_file("agreed.csv", model.agreements())
    run = run_command("{compare}{model.options()}")
    expect run.exit_code == 0 and run.stderr == ""

    (above, rooms) = run.stdout.cut_text("\nROOMS\n\n")
    expect (rooms?.cut('\n').1 else "").lines().map(row => read_room_row(row)).sorted()
      == model.room_rows()

    items =
      above.split_text("\n\n").filter(text => text.contains("\n    ")).map(text => read_item(text))
    expect items.sum(item => item.cents)
      == List.filled_by(model.entries.size, at => model.gap_now(at)).sum()
    expect items.map(item => -item.cents.abs()).is_sorted()
    for at, item in items {
      expect item.rank == if item.cents == 0 { none } else { at + 1 }
    }

    expect_groups_of(model, items)
  })
}

test "the sheet agrees with a model, for any catalog, --pair and guess" (house: House)
    with scenarios {
  expect_sheet_of(house, Model(house))
}

test "the sheet agrees with the model when an unknown lump sum is matched" (
  house: House,
  repairs: AllRepairs,
) with scenarios {
  expect_sheet_of(house, Model(house, repairs))
}

test "the sheet agrees with the model when some groups are settled" (
  house: House,
  repairs: AllRepairs,
  settlements: Settlements,
) with scenarios {
  var model = Model(house, repairs)
  for settlement in settlements { model.settle(settlement) }
  expect_sheet_of(house, model)
}
