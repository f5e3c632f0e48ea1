// Finds leads for many inquiries at once. `leads.for_inquiry` would copy a subject's sources for
// each one.
import ../share/years { Years }
import ./inquiry { Inquiry }
import ./leads { has_new_lead, is_lead }
import ./source { Source }
import ./state { Searches, Sources, State }
import ./subject_index { SubjectIndex, Topic, is_covered, lineage, topic, topic_of }

// The years that each source covers, by its id.
type Shelf = Map<Text, Years>

pub type LeadFinder {
  pub readonly sources: Sources,
  pub readonly index: SubjectIndex,
  shelves: Map<Topic, Shelf>,
}
  claim is_shelved(@shelves, @sources, @index)

spec fn is_shelved(shelves: Map<Topic, Shelf>, sources: Sources, index: SubjectIndex) -> Bool {
  opaque
  every wanted: Topic, id: Text {
    shelved(shelves, wanted, id) == years_on(index, sources.row(id), wanted)
  }
}

spec fn shelved(shelves: Map<Topic, Shelf>, wanted: Topic, id: Text) -> Years? {
  (try shelves.get(wanted)).get(id)
}

// Returns the source's years, if one of its subjects is a name of this topic.
spec fn years_on(index: SubjectIndex, cataloged: Source?, wanted: Topic) -> Years? {
  held = try cataloged
  if held.subjects.any(it => topic_of(index, it.match_key) == wanted) { held.years } else { none }
}

pub spec fn LeadFinder.is_for(self, db: State) -> Bool {
  identical(@sources, db.sources) and identical(@index, db.index)
}

// The data as this finder sees it. Its index may be one that isn't saved, or is no longer.
spec fn LeadFinder.seen_with(self, searches: Searches) -> State {
  State { sources: @sources, index: @index, searches }
}

pub fn LeadFinder.new(sources: Sources, index: SubjectIndex) -> LeadFinder {
  claim identical(result.sources, sources) and identical(result.index, index)

  var shelves = Map<Topic, Shelf>()
  ids = sources.all().keys()
  for done, id in ids {
    invariant every wanted: Topic, other: Text {
      shelved(shelves, wanted, other)
        == if ids[..done].has(other) { years_on(index, sources.row(other), wanted) } else { none }
    }

    shelve(edit shelves, index, id, sources.get(id) else never)
  }

  LeadFinder { sources: copy sources, index: copy index, shelves }
}

fn shelve(edit shelves: Map<Topic, Shelf>, index: SubjectIndex, id: Text, held: Source) {
  claim every wanted: Topic, other: Text {
    shelved(shelves, wanted, other)
      == if other == id and years_on(index, held, wanted) is not none {
        some(held.years)
      } else {
        shelved(old shelves, wanted, other)
      }
  }

  for done, subject in held.subjects {
    invariant every wanted: Topic, other: Text {
      shelved(shelves, wanted, other)
        == if other == id
            and held.subjects[..done].any(it => topic_of(index, it.match_key) == wanted) {
              some(held.years)
            } else {
              shelved(old shelves, wanted, other)
            }
    }

    shelves.get_or_insert(topic(index, subject.match_key), Map())[id] = held.years
  }
}

const empty_shelf: Shelf = Map()

// The shelves of the sources that cover the inquiry's subject, with the nearest first.
fn LeadFinder.shelves_for(self, asked: Inquiry) -> List<read Shelf> {
  claim every shelf in result {
    every id, covered in shelf {
      @sources.row(id) is some(held)
        and held.years == covered
        and is_covered(@index, held.subjects, asked.subject)
    }
  }

  claim every id: Text {
    if @sources.row(id) is some(held) and is_covered(@index, held.subjects, asked.subject) {
      any shelf in result { shelf.has(id) }
    }
  }

  lineage(@index, asked.subject).map(it => @shelves.get(it) else empty_shelf)
}

fn searched_for(searches: Searches, inquiry_id: Str) -> Set<Text> {
  claim every source_id: Text {
    result.has(source_id) == (searches.row((inquiry_id, source_id)) is not none)
  }

  Set.of(searches.all().under(inquiry_id).keys().map(key => key.1))
}

pub fn LeadFinder.count(self, searches: Searches, inquiry_id: Str, asked: Inquiry) -> Int {
  (shelves, searched) = (@shelves_for(asked), searched_for(searches, inquiry_id))
  var count = 0
  for levels_up, shelf in shelves {
    count += shelf.count((source_id, covered) => {
      covered.overlap(asked.years) is not none
        and not searched.has(source_id)
        and not shelves[..levels_up].any(nearer => nearer.has(source_id))
    })
  }

  count
}

pub fn LeadFinder.has_lead(self, searches: Searches, inquiry_id: Str, asked: Inquiry) -> Bool {
  claim result == leads.has_lead(@seen_with(searches), inquiry_id, asked)

  searched = searched_for(searches, inquiry_id)
  @shelves_for(asked).any(shelf => shelf.any((source_id, covered) => {
    covered.overlap(asked.years) is not none and not searched.has(source_id)
  }))
}

// Returns the id of the best lead whose source didn't cover the subject for the `earlier` finder,
// which knows the inquiry as it `was`.
pub fn LeadFinder.best_new_lead(
  self,
  earlier: LeadFinder,
  searches: Searches,
  inquiry_id: Str,
  was: Inquiry,
  asked: Inquiry,
) -> Text? {
  claim if result is some(source_id) {
    is_lead(@seen_with(searches), inquiry_id, asked, source_id)
      and not is_lead(earlier.seen_with(searches), inquiry_id, was, source_id)
  }

  claim if result is none and identical(earlier.sources, @sources) and was.years == asked.years {
    not has_new_lead(@seen_with(searches), inquiry_id, asked, earlier.index, was)
  }

  (old_shelves, searched) = (earlier.shelves_for(was), searched_for(searches, inquiry_id))
  var best: ((Int, Int, Int), Str)? = none
  shelves = @shelves_for(asked)
  for levels_up, shelf in shelves {
    invariant if best is none {
      every nearer in shelves[..levels_up] {
        every source_id, covered in nearer {
          not is_new(source_id, covered, asked, searched, old_shelves)
        }
      }
    }

    spec best_so_far = best
    for source_id, covered in shelf {
      invariant if best is none {
        best_so_far is none and every other, span in shelf {
          _rest.has(other) or not is_new(other, span, asked, searched, old_shelves)
        }
      }

      shared_years = covered.count_shared(asked.years)
      if shared_years == 0 { continue }

      // Ids are in the order that the sources were cataloged.
      place = (leads.rank(shared_years, levels_up, covered), source_id[..])
      if best is some(other) and other <= place { continue }
      if not searched.has(source_id) and not old_shelves.any(it => it.has(source_id)) {
        best = place
      }
    }
  }

  Text((try best).1)
}

// The loops' invariants need a new lead spelled out in terms of the shelves that they walk.
spec fn is_new(
  source_id: Text,
  covered: Years,
  asked: Inquiry,
  searched: Set<Text>,
  old_shelves: [read Shelf],
) -> Bool {
  covered.overlap(asked.years) is not none
    and not searched.has(source_id)
    and not old_shelves.any(it => it.has(source_id))
}
