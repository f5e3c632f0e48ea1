import ../share/years { Year, Years }
import ./helpers/rows { mill_inquiry, mill_ledger, put_entry }
import ./lead_finder { LeadFinder }
import ./search { Search }
import ./subjects { Subject }

fn covering(id: Str, first: Year, last: Year) -> (Text, Source) {
  (id, Source { ..mill_ledger(), years: Years { first, last } })
}

// The inquiry is about 1880 to 1900.
test "one shared year is enough, at either end" {
  catalog = [
    covering("just before", 1870, 1879),
    covering("first year", 1870, 1880),
    covering("last year", 1900, 1910),
    covering("just after", 1901, 1910),
  ]
  found = best_first(State {}.index, catalog, mill_inquiry(:open))
  expect found.map(it => "{it.source_id}: {it.shared_years}") == ["first year: 1", "last year: 1"]
}

test "the most shared years come first, and then the shortest span" {
  catalog = [
    covering("inside", 1885, 1889),
    covering("long", 1700, 1950),
    covering("half", 1890, 1990),
    covering("exact", 1880, 1900),
  ]
  found = best_first(State {}.index, catalog, mill_inquiry(:open))
  expect found.map(it => "{it.source_id}: {it.shared_years}")
    == ["exact: 21", "long: 21", "half: 11", "inside: 5"]
}

test "any of a source's subjects will do, but only as a whole" {
  asked = mill_inquiry(:open)
  expect matches(
    State {}.index,
    Source { ..mill_ledger(), subjects: [Subject("Flood"), Subject("the MILL")] },
    asked,
  )
  expect not matches(
    State {}.index,
    Source { ..mill_ledger(), subjects: [Subject("Mill Lane")] },
    asked,
  )
}

type Name = mill | inn | flood | lane | village
type Offset = Int where 0 <= it <= 12
data Shelved { topics: List<Name>, start: Offset, length: Offset, searched_for: Name? }

// The sources begin from 1868 to 1904, and the inquiry about the mill is for 1880 to 1900.
test "a finder for many inquiries agrees with one inquiry's list of leads" (
  catalog: List<Shelved>,
) {
  var db = State {}
  if each(false, true) {
    put_entry(edit db, "Village")
    put_entry(edit db, "Lane", part_of: "Village")
    put_entry(edit db, "Inn", also: "Mill", part_of: "Lane")
  }

  for number, shelved in catalog {
    first = 1868 + 3 * shelved.start
    db.sources.insert("{number}", Source {
      ..mill_ledger(),
      subjects: shelved.topics.map(topic => Subject(topic.name)),
      years: Years { first, last: first + shelved.length },
    })

    if shelved.searched_for is some(topic) {
      made = Search { volunteer_id: "vi", searched_at: Moment.epoch() }
      db.searches.insert((topic.name, "{number}"), made)
    }
  }

  asked = mill_inquiry(:open)
  (finder, found) = (LeadFinder(db.sources, db.index), for_inquiry(db, "mill", asked))
  expect finder.count(db.searches, "mill", asked) == found.size
  expect finder.has_lead(db.searches, "mill", asked) == not found.is_empty()

  no_index = State {}.index
  expect finder.best_new_lead(LeadFinder(db.sources, no_index), db.searches, "mill", asked, asked)
    == found.first_where(it => not matches(no_index, it.source, asked))?.source_id
}
