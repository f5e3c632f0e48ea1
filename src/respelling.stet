// Finishes the upgrade of data whose subjects were matched by the former spelling.
// `Subject.upgrade` has given them new keys by now, so names that were different may have become
// the same.
import unicode
import server/private_rows { Private }
import server/rules { no_caller }
import ./access { InquiryFile }
import ./inquiry { Inquiry }
import ./lead_finder { LeadFinder }
import ./leads
import ./source { Source }
import ./state { database, State }
import ./steps
import ./subject_index { IndexEntry }
import ./subjects { Subject }

// Call this before anything is served. Each return is a change of its own, since one change can't
// write them all. If it's cut short, the next start finds those that are still waiting.
pub fn return_for_new_leads() {
  if database.state().is_respelled { return }
  for (id, source_id) in new_leads(database.state()) {
    database.change(no_caller(), (db, tx) => bring_back(edit db, id, source_id, tx.now))
  }

  database.change(no_caller(), (db, _) => { db.is_respelled = true })
}

fn bring_back(edit db: State, id: Str, source_id: Str, now: Moment) {
  stored = db.inquiries.get(id) else panic("an inquiry is never deleted")
  held = db.sources.get(source_id) else panic("a lead is in the catalog")
  file = InquiryFile { id, asker_id: stored.owner, inquiry: opened(stored) }
  is_still_lead =
    leads.matches(db.index, held, file.inquiry) and not db.searches.has((id, source_id))
  if db.is_respelled or file.inquiry.status is not :waiting or not is_still_lead {
    panic("nothing else changes the data meanwhile")
  }

  steps.record(edit db, file, :returned(held.title), now)
}

fn opened(stored: Private<Inquiry>) -> read Inquiry {
  from stored

  stored.read(private_rows.read_as(stored.owner)) else never
}

// Returns the id of each waiting inquiry that has gained a lead, and that of its best new one.
fn new_leads(db: State) -> List<(Text, Text)> {
  (before, after) = (former_finder(db), LeadFinder(db.sources, db.index))
  var found = List<(Text, Text)>()
  for row in db.inquiries.all() {
    (id, stored) = (row.key(), row.value())
    asked = opened(stored)
    if asked.status is not :waiting { continue }
    was = Inquiry { ..asked, subject: former(asked.subject) }
    source_id = after.best_new_lead(before, db.searches, id, was, asked) else continue
    found.push((id, source_id))
  }

  found
}

// ## The former spelling

fn former_finder(db: State) -> LeadFinder {
  var sources = copy db.sources, index = copy db.index
  for (id, held) in db.sources.all().to_list() {
    sources.put(id, Source { ..held, subjects: held.subjects.map(it => former(it)) })
  }

  for (id, entry) in db.index.all().to_list() {
    index.put(id, IndexEntry {
      ..entry,
      heading: former(entry.heading),
      other_names: entry.other_names.map(it => former(it)),
    })
  }

  LeadFinder(sources, index)
}

fn former(subject: Subject) -> Subject {
  Subject { ..subject, match_key: former_key(subject.name) }
}

// This made every key that was saved with version 1 of a Subject, so it mustn't follow `match_key`.
fn former_key(name: Str) -> Text {
  var plain = ""
  for letter in unicode.name_key(name).chars {
    match letter {
      '\'' | '’' | '‘' => {}
      '.' | ',' | ';' | ':' | '-' | '–' | '—' | '(' | ')' | '"' | '“' | '”' | '?' | '!' =>
        plain.add(" ")
      '&' => plain.add(" and ")
      else => plain.push_char(if letter.is_space() { ' ' } else { letter })
    }
  }

  spaced = plain.words().list().join(" ")
  Text(spaced.strip_prefix("the ") else spaced)
}
