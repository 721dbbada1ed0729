// Compares the next round's sheet with the model in calls.tests.
import server/scenarios
import ../calls { Call, Group }
import ../estimate { Side }
import ../main { next_round, with_files }
import ../money { dollars, signed_dollars }
import ../printed { cells_of, read_item }
import ../samples { house_catalog }

fn expect_totals_of(groups: [Group], printed: Str) {
  written = Side.all.map(side => groups.sum(group => group.written(side, groups)))
  now = Side.all.map(side => groups.sum(group => group.now(side, groups)))
  expect printed.lines()[3..6].map(row => cells_of(row)[1..].map(cell => Text(cell))) == [
    [dollars(written[0]), dollars(now[0])],
    [dollars(written[1]), dollars(now[1])],
    [signed_dollars(written[1] - written[0]), signed_dollars(now[1] - now[0])],
  ]
  total = printed.lines().first_where(row => row.starts_with("Total")) else panic("there's a total")
  expect cells_of(total)[1] == signed_dollars(now[1] - now[0])
}

fn expect_standing_of(group: Group, groups: [Group], paragraphs: [Str]) {
  own = paragraphs.filter(text => text.lines()[0].ends_with(group.subject()))
  items = own.map(text => read_item(text))
  (adjuster, contractor) = (group.now(:adjuster, groups), group.now(:contractor, groups))
  expect items.sum(item => item.cents) == contractor - adjuster
  expect items.sum(item => item.cited.size) == group.lines.count(line => line is not none)

  is_named = not group.values().is_empty()
  has_moved = Side.all.any(side => group.now(side, groups) != group.written(side, groups))
  sentence = if adjuster == contractor {
    "Both are now at {dollars(adjuster)}."
  } else {
    "The adjuster is now at {dollars(adjuster)}, and the contractor at {dollars(contractor)}."
  }

  expect own.count(text => text.contains("now at")) == if is_named or has_moved { 1 } else { 0 }
  expect own.all(text => text.contains("now at") == text.contains("\n    {sentence}\n      "))
  expect own.any(text => text.contains("Agreed: ")) == is_named
  if is_named {
    expect items.size == 1 and (adjuster == contractor or items[0].heading == group.open_heading())
  }
}

test "the next round's sheet agrees with a model" (call: Call, keeps_to_the_rules: Bool)
    with scenarios {
  groups = call.groups(keeps_to_the_rules)
  files = Side.all.map(side => calls.estimate_csv(groups, side))
  with_files(files[0], files[1], house_catalog(), () => {
    run = next_round(calls.agreements_csv(groups))
    if calls.refused_row(groups) is some(row) {
      expect run.exit_code == 1 and run.stdout == ""
      expect run.stderr.starts_with("reconcile: agreed.csv: row {row}: this line's group has ")
      return
    }

    expect run.exit_code == 0 and run.stderr == ""
    expect_totals_of(groups, run.stdout)
    paragraphs = run.stdout.cut_text("Total").1.map(rest => rest.split_text("\n\n").list()) else []
    entries = paragraphs.filter(text => text.contains("\n    "))
    expect entries.map(text => -read_item(text).cents.abs()).is_sorted()
    for group in groups { expect_standing_of(group, groups, entries) }

    start = paragraphs.find("AGREED") else paragraphs.size - 1
    under_agreed = paragraphs[start + 1..].split_where(text => not text.contains("\n    ")).first()
    expect (under_agreed else []).map(text => Text(text.lines()[0]))
      == calls.named_in_order(groups)
        .filter(group => group.now(:adjuster, groups) == group.now(:contractor, groups))
        .map(group => group.subject())
  })
}
