// How a scene's volunteers fill the catalog and the subject index.
import calls { Edit, Seen }
import test_tabs { BrowserTab }
import server/scenarios { TestClient }
import ../../share/years { Year, Years }
import ../catalog { Details, SubjectNames }
import ../indexing { EntryDetails, ListedEntry }
import ../source { Remark, SourceKind, Title }
import ../source_uses
import ../subjects { SubjectName }

// ## The catalog

// Returns the new source's id.
pub fn shelve(
  staff: TestClient,
  title: Title,
  subject: SubjectName,
  first: Year,
  last: Year,
  also: [SubjectName] = [],
  kind: SourceKind = :ledger,
  shelf: Remark = "",
  donor: Remark = "",
) -> Text {
  names = SubjectNames.of([subject] + also) else panic("a source has 50 subjects at most")
  details = Details { ..ledger(title, subject, first, last), subjects: names, kind, shelf, donor }
  staff.send(Server.catalog.add(details))
}

pub fn ledger(title: Title, subject: SubjectName, first: Year, last: Year) -> Details {
  Details { title, subjects: [subject], years: Years { first, last } }
}

pub fn remove_source(staff: TestClient, id: Str) {
  staff.send(Server.catalog.remove(Seen.of(staff.send(Server.source_uses.of_source(id)).entry)))
}

pub fn fill_in_source(tab: BrowserTab, title: Str, names: [Str], first: Int, last: Int) {
  tab.type("Title", title)
  for name in names {
    tab.type("Subjects", name)
    tab.press_in("Subjects", "enter")
  }

  tab.type("From year", "{first}")
  tab.type("To year", "{last}")
}

// ## The subject index

// Returns the new entry's id.
pub fn enter(
  staff: TestClient,
  heading: SubjectName,
  also: [SubjectName] = [],
  part_of: Text? = none,
) -> Text {
  staff.send(Server.indexing.add(EntryDetails { heading, other_names: also, part_of }))
}

pub fn listed(staff: TestClient, id: Str) -> ListedEntry { staff.send(Server.indexing.one(id)) }

pub fn revise(staff: TestClient, id: Str, make_edit: fn(edit EntryDetails)) {
  was = listed(staff, id).details
  var details = copy was
  make_edit(edit details)
  _ = staff.send(Server.indexing.correct(id, Edit.of(was, details)))
}

pub fn remove_entry(staff: TestClient, id: Str) {
  staff.send(Server.indexing.remove(Seen.of(listed(staff, id))))
}

// Returns a line for each entry, such as "High Street = High St < Ashby".
pub fn index_lines(staff: TestClient) -> List<Text> {
  entries = staff.send(Server.indexing.list())
  entries.map(entry => {
    var line = Text(entry.details.heading)
    for name in entry.details.other_names { line.add(" = {name}") }
    for whole in entries {
      if entry.details.part_of == whole.id { line.add(" < {whole.details.heading}") }
    }

    line
  })
}

pub data Ashby { parish: Text, street: Text, house: Text }

pub fn enter_ashby(staff: TestClient) -> Ashby {
  parish = enter(staff, "Ashby")
  street = enter(staff, "High Street", also: ["High St"], part_of: parish)
  house = enter(staff, "12 High Street", part_of: street)
  _ = enter(staff, "14 High Street", part_of: street)
  Ashby { parish, street, house }
}
