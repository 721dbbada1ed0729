// Reads a printed sheet back, for the tests that compare it with a model.

// A paragraph of the sheet. It has no rank or heading if there's no difference in dollars.
pub data Item { rank: Int?, cents: Int, heading: Text, cited: List<Text>, lines_under: Int? }

pub fn cells_of(row: Str) -> List<Text> {
  row.split_text("  ").map(cell => Text(cell.trim())).filter(cell => not cell.is_empty())
}

pub fn read_item(paragraph: Str) -> Item {
  rows = paragraph.lines().map(row => cells_of(row))
  (rank, amount) = rows[0][0].cut_text(". ")
  Item {
    rank: rank.to_int(),
    cents: amount?.replace("$", "").replace(",", "").replace(".", "").to_int() else 0,
    heading: rows[0].get(1) else "",
    cited: rows[1..].filter(cells => cells.size == 4).map(cells => cells[0]),
    lines_under: paragraph.cut_text("The lines are under item ").1?.cut('.').0.to_int(),
  }
}

// A row of the last table, with each side's names in alphabetical order.
pub fn read_room_row(row: Str) -> Text {
  cells_of(row).map(cell => cell.split_text(" + ").list().sorted().join(" + ")).join("|")
}
