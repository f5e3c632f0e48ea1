// Each word can be written in two ways that match.
table Word    | written: Str | rewritten: Str {
  saint       | "St"         | "ST"
  marys       | "Mary's"     | "marys"
  smiths      | "Smiths"     | "Smith’s"
  ampersand   | "&"          | "and"
  conjunction | "And"        | "&"
  cafe        | "Café"       | "CAFE\u{301}"
  street      | "Straße"     | "STRASSE"
  mill        | "Mill"       | "Mi\u{ad}ll"
  johns       | "John`s"     | "John\u{2bc}s"
  annes       | "Anne´s"     | "Anne\u{61c}s"
}

table Gap | text: Str {
  space   | " "
  spaces  | " \u{a0}"
  hyphen  | "-"
  period  | ". "
  comma   | ", "
  dash    | " — "
  bracket | " ("
  pasted  | "\u{2011}"
  minus   | "\u{2212}"
  quote   | " «"
}

// A word, with the gap that follows it in the catalog and the one that's typed.
type Parts = List<(Word, Gap, Gap)> where 1 <= it.size <= 4

test "a subject is offered from the first word of any spelling that matches it" (
  parts: Parts,
  has_the: (Bool, Bool),
) {
  var name = Text(if has_the.0 { "The " } else { "" })
  for (word, gap, _) in parts { name.add("{word.written}{gap.text}") }

  var typed = Text(if has_the.1 { "the " } else { "" })
  for (word, _, gap) in parts {
    typed.add(word.rewritten)
    expect suggestions([name, "Pond"], typed) == [name]
    typed.add(gap.text)
    expect suggestions([name, "Pond"], typed) == [name]
  }
}

fn numbered(name: Str) -> List<Text> { List.filled_by(60, i => "{name} {i}") }

test "looser matches don't crowd out a subject that has the very letters typed" {
  found = suggestions(numbered("Old Water Mill") + ["Water-mill Lane"], "water-mill")
  expect found.size == 50 and found[0] == "Water-mill Lane"
}

test "the same subject is offered however many others are like it" {
  crowd = numbered(each("Old Water Mill", "Old Water-mill"))
  expect suggestions(crowd + ["Water Mill"], "water-mill").has("Water Mill")
}

test "a subject that's all punctuation isn't taken for part of every other" {
  known: List<Text> = ["?", "Forge", "St. Mary's"]
  expect suggestions(known, "for") == ["Forge"]
  expect suggestions(known, ".") == ["St. Mary's", "?"]
  expect suggestions(known, "") == known
}
