// Which sources are worth searching for an inquiry, and in what order.
import ../share/years { Years }
import ./inquiry { Inquiry }
import ./source { Source }
import ./state { State }
import ./subjects

// Whether the source shares the inquiry's subject and at least one of its years.
pub fn matches(held: Source, asked: Inquiry) -> Bool {
  spec shares_subject = any subject in held.subjects {
    subject.match_key == asked.subject.match_key
  }

  spec shares_year = any year: Int { held.years.has(year) and asked.years.has(year) }
  claim result == (shares_subject and shares_year)

  held.years.overlap(asked.years) is not none
    and held.subjects.any(subject => subject.match_key == asked.subject.match_key)
}

// `State.invariants` makes each saved key its name's, so a match goes by the names that people see.
pub proof fn matches_by_name(held: Source, asked: Inquiry) {
  require asked.subject.has_true_key()
  require every subject in held.subjects { subject.has_true_key() }

  spec shares_name = any subject in held.subjects {
    subjects.are_same(subject.name, asked.subject.name)
  }

  claim matches(held, asked) == (shares_name and held.years.count_shared(asked.years) >= 1)
}

pub data Lead { source_id: Text, source: Source, shared_years: Int }

pub fn for_inquiry(db: State, inquiry_id: Str, asked: Inquiry) -> List<Lead> {
  claim every lead in result {
    db.sources.row(lead.source_id) is some(held)
      and identical(held, lead.source)
      and matches(held, asked)
      and db.searches.row((inquiry_id, lead.source_id)) is none
  }

  claim every id: Text {
    if db.sources.row(id) is some(held)
        and matches(held, asked)
        and db.searches.row((inquiry_id, id)) is none {
      any lead in result { lead.source_id == id }
    }
  }

  claim every i in 1..result.size {
    result[i - 1].source.years.count_shared(asked.years)
      >= result[i].source.years.count_shared(asked.years)
  }

  claim result.all_distinct(lead => lead.source_id)

  on_subject = db.sources.all_with_key(it => it.subject, asked.subject.match_key).to_list()
  best_first(
    on_subject.filter(((source_id, _)) => not db.searches.has((inquiry_id, source_id))),
    asked,
  )
}

pub fn best(db: State, inquiry_id: Str, asked: Inquiry) -> Lead? {
  claim if result is some(lead) {
    db.sources.row(lead.source_id) is some(held)
      and matches(held, asked)
      and db.searches.row((inquiry_id, lead.source_id)) is none
  }

  for_inquiry(db, inquiry_id, asked).first()
}

// Of two sources that share as many years, the shorter comes first, as it's quicker to search.
fn best_first(catalog: [(Text, Source)], asked: Inquiry) -> List<Lead> {
  claim every lead in result {
    any (id, held) in catalog { id == lead.source_id and identical(held, lead.source) }
  }

  claim every lead in result { matches(lead.source, asked) }
  claim every (id, held) in catalog {
    if matches(held, asked) {
      any lead in result { lead.source_id == id }
    }
  }

  claim every lead in result {
    lead.shared_years == lead.source.years.count_shared(asked.years)
  }

  claim every i in 1..result.size { result[i - 1].shared_years >= result[i].shared_years }
  claim if catalog.all_distinct(((id, _)) => id) { result.all_distinct(lead => lead.source_id) }

  var found = List<Lead>()
  for (source_id, held) in catalog {
    if matches(held, asked) {
      found.push(Lead {
        source_id,
        source: held,
        shared_years: held.years.count_shared(asked.years),
      })
    }
  }

  found.sort_by(lead => (-lead.shared_years, lead.source.years.count()))
  found
}

// Counts leads for a list of inquiries. `for_inquiry` would copy a subject's sources for each one.
pub type Counter {
  years_covered: Map<Text, Map<Text, Years>>,  // by subject's key, and then by source's id
}

pub fn Counter.new(db: State) -> Counter {
  var years_covered = Map<Text, Map<Text, Years>>()
  for row in db.sources.all() {
    held = row.value()
    for subject in held.subjects {
      years_covered.get_or_insert(subject.match_key, Map())[row.key()] = held.years
    }
  }

  Counter { years_covered }
}

pub fn Counter.count(self, db: State, inquiry_id: Str, asked: Inquiry) -> Int {
  on_subject = @years_covered.get(asked.subject.match_key) else return 0
  searched = Set.of(db.searches.all().under(inquiry_id).map(row => row.key().1))
  on_subject.count((source_id, covered) => {
    covered.overlap(asked.years) is not none and not searched.has(source_id)
  })
}
