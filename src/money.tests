table Sign    | before: Str | after: Str | factor: Int {
  plain       | ""          | ""         | 1
  dollar      | "$"         | ""         | 1
  minus       | "-"         | ""         | -1
  minus_first | "-$"        | ""         | -1
  minus_last  | "$-"        | ""         | -1
  parentheses | "("         | ")"        | -1
  inside      | "($"        | ")"        | -1
  outside     | "$("        | ")"        | -1
}

test "an amount is read back however its sign is written" (cents: u32, sign: Sign) {
  digits = decimal.text(Int(cents), 2)
  written = "{sign.before}{each(digits, digits.with_commas())}{sign.after}"
  expect read_number(written, 2) == sign.factor * Int(cents)
}

type Group = Int where 0 <= it <= 1200
type Width = Int where 1 <= it <= 4

test "a comma is accepted only where the number's own thousands put it" (
  groups: [(Group, Width); 2],
) {
  written = groups.map(((group, width)) => group.zero_pad(width)).join(",")
  number = written.replace(",", "").to_int() else panic("the groups are digits")
  expect read_number(written, 0) == if number.with_commas() == written { number } else { none }
}
