// Finds leads for many inquiries at once. `leads.for_inquiry` would copy a subject's sources for
// each one.
import ../share/years { Years }
import ./inquiry { Inquiry }
import ./leads
import ./state { Searches, Sources }
import ./subject_index { SubjectIndex, Topic, lineage, topic }

// The years that each source covers, by its id.
type Shelf = Map<Text, Years>

pub type LeadFinder { index: SubjectIndex, shelves: Map<Topic, Shelf> }

pub fn LeadFinder.new(sources: Sources, index: SubjectIndex) -> LeadFinder {
  var shelves = Map<Topic, Shelf>()
  for row in sources.all() {
    held = row.value()
    for subject in held.subjects {
      shelves.get_or_insert(topic(index, subject.match_key), Map())[row.key()] = held.years
    }
  }

  LeadFinder { index: copy index, shelves }
}

const empty_shelf: Shelf = Map()

// The shelves of the sources that cover the inquiry's subject, with the nearest first.
fn LeadFinder.shelves_for(self, asked: Inquiry) -> List<read Shelf> {
  lineage(@index, asked.subject).map(it => @shelves.get(it) else empty_shelf)
}

fn searched_for(searches: Searches, inquiry_id: Str) -> Set<Text> {
  Set.of(searches.all().under(inquiry_id).keys().map(key => key.1))
}

pub fn LeadFinder.count(self, searches: Searches, inquiry_id: Str, asked: Inquiry) -> Int {
  (shelves, searched) = (@shelves_for(asked), searched_for(searches, inquiry_id))
  var count = 0
  for levels_up, shelf in shelves {
    count += shelf.count((source_id, covered) => {
      covered.overlap(asked.years) is not none
        and not searched.has(source_id)
        and not shelves[..levels_up].any(nearer => nearer.has(source_id))
    })
  }

  count
}

pub fn LeadFinder.has_lead(self, searches: Searches, inquiry_id: Str, asked: Inquiry) -> Bool {
  searched = searched_for(searches, inquiry_id)
  @shelves_for(asked).any(shelf => shelf.any((source_id, covered) => {
    covered.overlap(asked.years) is not none and not searched.has(source_id)
  }))
}

// Returns the id of the best lead whose source didn't cover the subject for the `earlier` finder.
pub fn LeadFinder.best_new_lead(
  self,
  earlier: LeadFinder,
  searches: Searches,
  inquiry_id: Str,
  asked: Inquiry,
) -> Text? {
  (old_shelves, searched) = (earlier.shelves_for(asked), searched_for(searches, inquiry_id))
  var best: ((Int, Int, Int), Str)? = none
  for levels_up, shelf in @shelves_for(asked) {
    for source_id, covered in shelf {
      shared_years = covered.count_shared(asked.years)
      if shared_years == 0 { continue }

      // Ids are in the order that the sources were cataloged.
      place = (leads.rank(shared_years, levels_up, covered), source_id[..])
      if best is some(other) and other <= place { continue }
      if not searched.has(source_id) and not old_shelves.any(it => it.has(source_id)) {
        best = place
      }
    }
  }

  Text((try best).1)
}
