// Finding entries of the index by any of their names.
import text_search
import ../../share/spelling { match_key }
import ../../src/indexing { ListedEntry }

// An entry's names are folded once, since there can be too many to do that for each keystroke.
data Folded { entry: ListedEntry, spelled: Text, plain: Text }

pub type EntrySearch { entries: List<Folded> }

pub fn EntrySearch.new(entries: [ListedEntry]) -> EntrySearch {
  EntrySearch {
    entries: entries.map(entry => {
      names = [entry.details.heading] + entry.details.other_names
      Folded {
        entry,
        spelled: text_search.fold(names.join(" ")),
        plain: text_search.fold(names.map(it => match_key(it)).join(" ")),
      }
    }),
  }
}

// Returns the entries whose names have each word, as it's spelled or as matching sees it.
pub fn EntrySearch.find(self, typed: Str) -> List<ListedEntry> {
  (spelled, plain) = (text_search.fold(typed), text_search.fold(match_key(typed)))
  @entries.filter_map(it => {
    is_found =
      has_words(it.spelled, spelled) or (not plain.is_empty() and has_words(it.plain, plain))
    if is_found { some(it.entry) } else { none }
  })
}

fn has_words(text: Str, typed: Str) -> Bool { typed.words().all(word => text.contains(word)) }
