// Which sources are worth searching for an inquiry, and in what order.
import ../share/years { Years }
import ./inquiry { Inquiry }
import ./source { Source }
import ./state { State }
import ./subject_index { SubjectIndex, covers, keys_of, lineage, nearest, topic }
import ./subjects { Subject }

// Whether the source covers the inquiry's subject and at least one of its years.
pub fn matches(index: SubjectIndex, held: Source, asked: Inquiry) -> Bool {
  spec shares_year = any year: Int { held.years.has(year) and asked.years.has(year) }
  claim result == (covers(index, held.subjects, asked.subject) and shares_year)

  held.years.overlap(asked.years) is not none and covers(index, held.subjects, asked.subject)
}

// `State.invariants` makes each saved key its name's, so a match goes by the names that people see.
pub proof fn matches_by_name(index: SubjectIndex, held: Source, asked: Inquiry) {
  require asked.subject.has_true_key()
  require every subject in held.subjects { subject.has_true_key() }
  require topic(index, asked.subject.match_key) is :loose(_)

  spec shares_name = any subject in held.subjects {
    subjects.are_same(subject.name, asked.subject.name)
  }

  claim matches(index, held, asked) == (shares_name and held.years.count_shared(asked.years) >= 1)
}

// Returns the subject by which a source matches, if that's only through the index.
pub fn matched_subject(index: SubjectIndex, held: Source, asked: Inquiry) -> Text? {
  (subject, _) = try nearest(index, held.subjects, asked.subject)
  if subject.match_key == asked.subject.match_key { none } else { subject.name }
}

pub data Lead { source_id: Text, source: Source, shared_years: Int, levels_up: Int }

pub fn for_inquiry(db: State, inquiry_id: Str, asked: Inquiry) -> List<Lead> {
  claim every lead in result {
    db.sources.row(lead.source_id) is some(held)
      and identical(held, lead.source)
      and matches(db.index, held, asked)
      and db.searches.row((inquiry_id, lead.source_id)) is none
  }

  claim every id: Text {
    if db.sources.row(id) is some(held)
        and matches(db.index, held, asked)
        and db.searches.row((inquiry_id, id)) is none {
      any lead in result { lead.source_id == id }
    }
  }

  claim every i in 1..result.size {
    result[i - 1].source.years.count_shared(asked.years)
      >= result[i].source.years.count_shared(asked.years)
  }

  claim result.all_distinct(lead => lead.source_id)

  unsearched =
    sources_covering(db, asked.subject).filter(id => not db.searches.has((inquiry_id, id)))
  best_first(db.index, unsearched.map(id => (id, db.sources.get(id) else never)), asked)
}

// Returns their ids, in the order that they were cataloged.
pub fn sources_covering(db: State, asked: Subject) -> List<Text> {
  var ids = Set<Text>()
  for match_key in lineage(db.index, asked).flat_map(it => keys_of(db.index, it)) {
    for id in db.sources.all_with_key(it => it.subject, match_key).keys() { ids.add(id) }
  }

  ids.into_list().sorted()
}

pub fn best(db: State, inquiry_id: Str, asked: Inquiry) -> Lead? {
  claim if result is some(lead) {
    db.sources.row(lead.source_id) is some(held)
      and matches(db.index, held, asked)
      and db.searches.row((inquiry_id, lead.source_id)) is none
  }

  for_inquiry(db, inquiry_id, asked).first()
}

// The lowest comes first. Of two sources that share as many years and are as near, that's the
// shorter, as it's quicker to search.
pub fn rank(shared_years: Int, levels_up: Int, covered: Years) -> (Int, Int, Int) {
  (-shared_years, levels_up, covered.count())
}

fn best_first(index: SubjectIndex, catalog: [(Text, Source)], asked: Inquiry) -> List<Lead> {
  claim every lead in result {
    any (id, held) in catalog { id == lead.source_id and identical(held, lead.source) }
  }

  claim every lead in result { matches(index, lead.source, asked) }
  claim every (id, held) in catalog {
    if matches(index, held, asked) {
      any lead in result { lead.source_id == id }
    }
  }

  claim every lead in result {
    lead.shared_years == lead.source.years.count_shared(asked.years)
  }

  claim every i in 1..result.size { result[i - 1].shared_years >= result[i].shared_years }
  claim if catalog.all_distinct(((id, _)) => id) { result.all_distinct(lead => lead.source_id) }

  var found = List<Lead>()
  for (source_id, held) in catalog {
    if matches(index, held, asked) {
      (_, levels_up) = nearest(index, held.subjects, asked.subject) else panic("it matches")
      found.push(Lead {
        source_id,
        source: held,
        shared_years: held.years.count_shared(asked.years),
        levels_up,
      })
    }
  }

  found.sort_by(lead => rank(lead.shared_years, lead.levels_up, lead.source.years))
  found
}
