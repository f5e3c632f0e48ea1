// Finding entries of the index by any of their names.
import ../../src/indexing { ListedEntry }
import ./word_search { Folded }

pub type EntrySearch { entries: List<(ListedEntry, Folded)> }

pub fn EntrySearch.new(entries: [ListedEntry]) -> EntrySearch {
  EntrySearch {
    entries: entries.map(
      entry => (entry, Folded([entry.details.heading] + entry.details.other_names))
    ),
  }
}

// Returns the entries whose names have each word.
pub fn EntrySearch.find(self, typed: Str) -> List<ListedEntry> {
  wanted = Folded([typed])
  @entries.filter_map(((entry, names)) => if names.has_words(wanted) { some(entry) } else { none })
}
