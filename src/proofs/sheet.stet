// Why what's in an entry is in the sheet.
part of sheet

// Whatever is in the piece is in the whole.
spec fn carries(whole: [u8], piece: [u8]) -> Bool {
  every part: Text {
    if piece.contains(part) { whole.contains(part) }
  }
}

spec fn is_among(texts: [Text], difference: Difference, rank: Size) -> Bool {
  (difference.amount == 0 and difference.portion is :smaller)
    or any text in texts { shows(text, difference, rank) }
}

proof fn a_sum_carries_both(first: [u8], second: [u8]) {
  claim carries(first + second, first) and carries(first + second, second)
  claim (first + second).contains(first) and (first + second).contains(second)
}

proof fn a_join_carries_each(texts: [Text], separator: Str) {
  claim every text in texts { carries(texts.join(separator), text) }

  if texts.size > 1 {
    (rest, last) = (texts[..texts.size - 1], texts[texts.size - 1])
    a_join_carries_each(rest, separator)
    a_sum_carries_both(rest.join(separator), separator)
    a_sum_carries_both(rest.join(separator) + separator, last)
  }
}
