// Looking for typed words, either as they're spelled or as matching sees them.
import text_search
import ../../share/spelling { match_key }

// Fold what's searched just once, since there can be too much to do that for each keystroke.
pub type Folded { spelled: Text, plain: Text }

pub fn Folded.new(parts: [Text]) -> Folded {
  Folded {
    spelled: text_search.fold(parts.join(" ")),
    plain: text_search.fold(parts.map(it => match_key(it)).join(" ")),
  }
}

pub fn Folded.has_words(self, typed: Folded) -> Bool {
  has_each(@spelled, typed.spelled)
    or (not typed.plain.is_empty() and has_each(@plain, typed.plain))
}

pub fn Folded.has_whole_words(self, typed: Folded) -> Bool {
  typed.plain.words().all(word => @plain.words().any(it => it == word))
}

fn has_each(text: Str, typed: Str) -> Bool { typed.words().all(word => text.contains(word)) }
