// Which of the known subjects to offer someone who is typing one.
import text_search
import ../../share/spelling { match_key }

const suggestion_limit = 50

// "Forge" is offered both for "for" and for "the old forge". Names that only fit in another
// spelling fill what room is left, and there's always room for the very subject that was typed.
pub fn suggestions(known: [Text], typed: Str) -> List<Text> {
  var found = known.filter(
    name => text_search.contains(name, typed.trim()) or text_search.contains(typed, name)
  )
  found.truncate(suggestion_limit)

  wanted = match_key(typed)
  for name in known {
    plain = match_key(name)
    is_offered =
      plain == wanted or (found.size < suggestion_limit and is_either_in_other(plain, wanted))
    if is_offered and not found.has(name) { found.push(name) }
  }

  found
}

// Nothing is left of a name such as "?", and that mustn't count as a part of every other.
fn is_either_in_other(one: Str, other: Str) -> Bool {
  not one.is_empty()
    and not other.is_empty()
    and (text_search.contains(one, other) or text_search.contains(other, one))
}
