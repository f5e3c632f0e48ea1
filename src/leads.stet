// Which sources are worth searching for an inquiry, and in what order.
import ../share/years { Years }
import ./inquiry { Inquiry }
import ./source { Source }
import ./state { State }
import ./subject_index {
  SubjectIndex, covers, is_covered, is_over, keys_of, lineage, nearest, topic_of,
}
import ./subjects { Subject }

// ## What the claims mean by a lead
// `id` is the inquiry's. `asked` needn't be as it's saved, so a claim can compare two filings.

// Whether the source covers the inquiry's subject and at least one of its years.
pub spec fn is_match(index: SubjectIndex, held: Source, asked: Inquiry) -> Bool {
  is_covered(index, held.subjects, asked.subject) and held.years.overlap(asked.years) is not none
}

// A lead is a source that matches the inquiry, and hasn't been searched for it.
pub spec fn is_lead(db: State, id: Text, asked: Inquiry, source_id: Text) -> Bool {
  db.sources.row(source_id) is some(held)
    and is_match(db.index, held, asked)
    and db.searches.row((id, source_id)) is none
}

pub spec fn has_lead(db: State, id: Text, asked: Inquiry) -> Bool {
  any source_id: Text { is_lead(db, id, asked, source_id) }
}

// Whether it has a lead that it didn't have as it `was`, by the old index.
pub spec fn has_new_lead(
  db: State,
  id: Text,
  asked: Inquiry,
  old_index: SubjectIndex,
  was: Inquiry,
) -> Bool {
  any source_id: Text {
    is_lead(db, id, asked, source_id)
      and not is_lead(State { ..db, index: old_index }, id, was, source_id)
  }
}

// ## Finding them

pub fn matches(index: SubjectIndex, held: Source, asked: Inquiry) -> Bool {
  spec shares_year = any year: Int { held.years.has(year) and asked.years.has(year) }
  claim result == (is_covered(index, held.subjects, asked.subject) and shares_year)
  claim result == is_match(index, held, asked)

  held.years.overlap(asked.years) is not none and covers(index, held.subjects, asked.subject)
}

// `State.invariants` makes each saved key its name's, so a match goes by the names that people see.
pub proof fn matches_by_name(index: SubjectIndex, held: Source, asked: Inquiry) {
  require asked.subject.has_true_key()
  require every subject in held.subjects { subject.has_true_key() }
  require topic_of(index, asked.subject.match_key) is :loose(_)

  spec shares_name = any subject in held.subjects {
    subjects.are_same(subject.name, asked.subject.name)
  }

  claim is_match(index, held, asked) == (shares_name and held.years.count_shared(asked.years) >= 1)
}

// Returns the subject by which a source matches, if that's only through the index.
pub fn matched_subject(index: SubjectIndex, held: Source, asked: Inquiry) -> Text? {
  (subject, _) = try nearest(index, held.subjects, asked.subject)
  if subject.match_key == asked.subject.match_key { none } else { subject.name }
}

pub data Lead { source_id: Text, source: Source, shared_years: Int, levels_up: Int }

pub fn for_inquiry(db: State, inquiry_id: Str, asked: Inquiry) -> List<Lead> {
  claim every lead in result {
    is_lead(db, inquiry_id, asked, lead.source_id)
      and identical(db.sources.row(lead.source_id), some(lead.source))
  }

  claim every id: Text {
    if is_lead(db, inquiry_id, asked, id) {
      any lead in result { lead.source_id == id }
    }
  }

  claim every i in 1..result.size {
    result[i - 1].source.years.count_shared(asked.years)
      >= result[i].source.years.count_shared(asked.years)
  }

  claim result.all_distinct(lead => lead.source_id)

  unsearched =
    sources_covering(db, asked.subject).filter(id => not db.searches.has((inquiry_id, id)))
  best_first(db.index, unsearched.map(id => (id, db.sources.get(id) else never)), asked)
}

// Returns their ids, in the order that they were cataloged.
pub fn sources_covering(db: State, asked: Subject) -> List<Text> {
  claim every id in result { db.sources.row(id) is not none }
  claim every id: Text {
    if db.sources.row(id) is some(held) and is_covered(db.index, held.subjects, asked) {
      result.has(id)
    }
  }

  claim result.all_distinct(id => id)

  match_keys = lineage(db.index, asked).flat_map(it => keys_of(db.index, it))
  prove every match_key: Text {
    if is_over(db.index, topic_of(db.index, match_key), topic_of(db.index, asked.match_key)) {
      match_keys.has(match_key)
    }
  }

  Set.of(match_keys.flat_map(match_key => sources_on(db, match_key))).into_list().sorted()
}

fn sources_on(db: State, match_key: Str) -> List<Text> {
  claim every id: Text {
    result.has(id)
      == (db.sources.row(id) is some(held) and held.subjects.any(it => it.match_key == match_key))
  }

  db.sources.all_with_key(it => it.subject, match_key).keys()
}

pub fn best(db: State, inquiry_id: Str, asked: Inquiry) -> Lead? {
  claim if result is some(lead) { is_lead(db, inquiry_id, asked, lead.source_id) }
  claim if result is none { not has_lead(db, inquiry_id, asked) }

  for_inquiry(db, inquiry_id, asked).first()
}

// The lowest comes first. Of two sources that share as many years and are as near, that's the
// shorter, as it's quicker to search.
pub fn rank(shared_years: Int, levels_up: Int, covered: Years) -> (Int, Int, Int) {
  (-shared_years, levels_up, covered.count())
}

fn best_first(index: SubjectIndex, catalog: [(Text, Source)], asked: Inquiry) -> List<Lead> {
  claim every lead in result {
    any (id, held) in catalog { id == lead.source_id and identical(held, lead.source) }
  }

  claim every lead in result { is_match(index, lead.source, asked) }
  claim every (id, held) in catalog {
    if is_match(index, held, asked) {
      any lead in result { lead.source_id == id }
    }
  }

  claim every lead in result {
    lead.shared_years == lead.source.years.count_shared(asked.years)
  }

  claim every i in 1..result.size { result[i - 1].shared_years >= result[i].shared_years }
  claim if catalog.all_distinct(((id, _)) => id) { result.all_distinct(lead => lead.source_id) }

  var found = List<Lead>()
  for (source_id, held) in catalog {
    if matches(index, held, asked) {
      (_, levels_up) = nearest(index, held.subjects, asked.subject) else panic("it matches")
      found.push(Lead {
        source_id,
        source: held,
        shared_years: held.years.count_shared(asked.years),
        levels_up,
      })
    }
  }

  found.sort_by(lead => rank(lead.shared_years, lead.levels_up, lead.source.years))
  found
}
