// Two people seldom type a name alike, so names are compared by their words alone.
import unicode

// The words of a name in lower case, with one space between them.
pub fn key(name: Str) -> Text {
  folded = unicode.name_key(name)
  unicode
    .split_where(folded, c => c.is_space() or unicode.is_punctuation_or_symbol(c))
    .filter(word => not word.is_empty())
    .join(" ")
}

test key {
  "  Tear-off,  SHINGLES " => "tear off shingles"
  "O & P"                  => "o p"
  "Salón"                  => "salón"
  "--"                     => ""
}
