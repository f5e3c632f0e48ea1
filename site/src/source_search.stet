// Finding a source in the catalog by its title, years, place or subjects.
import widgets/combobox { Option }
import ../../src/catalog { Details, ListedSource }
import ./word_search { Folded }

const offer_limit = 50
const subjects_shown = 3

// It has no words of its own, since they'd be searched too.
fn label_of(details: Details) -> Text {
  var label = "{details.title}, {details.years.label()}"
  if not details.shelf.is_blank() { label.add(" · {details.shelf}") }
  label.add(" · {details.subjects[..min(subjects_shown, details.subjects.size)].join("; ")}")
  if details.subjects.size > subjects_shown { label.add("; …") }
  label
}

pub type SourceSearch { sources: List<(Option, Folded)> }

pub fn SourceSearch.new(listed: [ListedSource]) -> SourceSearch {
  SourceSearch {
    sources: listed.map(source => {
      label = label_of(source.details)
      words = Folded(["{label} {source.details.subjects.join(" ")}"])
      (Option { value: source.id, label }, words)
    }),
  }
}

pub data Offer { options: List<Option>, has_more: Bool }

// The closest come first, so that "House 1" isn't crowded out by every source from the 1900s.
pub fn SourceSearch.find(self, typed: Str) -> Offer {
  wanted = Folded([typed])
  var found = List<((Bool, Bool), read Option)>()
  for (option, words) in @sources {
    if words.has_words(wanted) {
      found.push(((option.label != typed, not words.has_whole_words(wanted)), option))
    }
  }

  found.sort_by(it => it.0)
  Offer {
    options: found[..min(offer_limit, found.size)].map(it => copy it.1),
    has_more: found.size > offer_limit,
  }
}
