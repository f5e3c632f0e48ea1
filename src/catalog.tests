import test_tabs { BrowserTab, css }
import server/scenarios { TestClient }
import ../share/years { Year }
import ./account { joined }
import ./main { play }
import ./people { invited }

with scenarios

pub fn volunteer(name: Str) -> TestClient { invited(name, :volunteer).0 }

pub fn ledger(title: Title, subject: SubjectName, first: Year, last: Year) -> Details {
  Details { title, subjects: [subject], years: Years { first, last } }
}

// Returns the new source's id.
pub fn shelve(
  staff: TestClient,
  title: Title,
  subject: SubjectName,
  first: Year,
  last: Year,
) -> Text {
  staff.send(Server.catalog.add(ledger(title, subject, first, last)))
}

pub fn fill_in_source(tab: BrowserTab, title: Str, names: [Str], first: Int, last: Int) {
  tab.type("Title", title)
  for name in names {
    tab.type("Subjects", name)
    tab.press_in("Subjects", "enter")
  }

  tab.type("From year", "{first}")
  tab.type("To year", "{last}")
}

test "a volunteer catalogs a source, and a repeated subject is kept once" with test_tabs {
  play(() => {
    tab = volunteer("vi").open_tab("/catalog")
    expect tab.is_visible("Nothing has been cataloged yet.")
    tab.click("Add a source")
    fill_in_source(tab, "Vestry minutes", ["Mill", "Flood", "the mill"], 1850, 1899)
    tab.type("Kind", "Minute book")
    tab.type("Kept at (optional)", "Box 4")
    tab.click("Add to the catalog")
    tab.visit("/catalog")
    expect tab.texts(css("tbody td"))
      == ["Vestry minutes", "Minute book", "Mill · Flood", "1850–1899", "Box 4", "Mar 1, 2027"]
  })
}

test "a source needs a subject, and not too long a one" with test_tabs {
  play(() => {
    tab = volunteer("vi").open_tab("/catalog/new")
    fill_in_source(tab, "Vestry minutes", [], 1850, 1899)
    tab.click("Add to the catalog")
    expect tab.has_text(css("form"), "Give from 1 to 50 subjects.")
    fill_in_source(tab, "Vestry minutes", ["x".repeat(81)], 1850, 1899)
    tab.click("Add to the catalog")
    expect tab.has_text(css("form"), "Enter a subject of up to 80 characters.")
  })
}

test "an asker is offered the catalog's subjects, but can't open it or add to it" with test_tabs {
  play(() => {
    (vi, ann) = (volunteer("vi"), joined("ann"))
    _ = shelve(vi, "Accounts", "Water Mill", 1850, 1899)
    _ = shelve(vi, "Deeds", "water mill", 1850, 1899)
    _ = shelve(vi, "Roll", "Chapel", 1850, 1899)
    tab = ann.open_tab("/ask")
    tab.type("Subject", "mil")
    expect tab.texts(css("[role=option]")) == ["Water Mill"]
    tab.click(css("[role=option]"))
    expect tab.value("Subject") == "Water Mill"
    expect ann.send(Server.catalog.list()) fails e and e.kind is :forbidden
    expect shelve(ann, "Forgery", "Mill", 1850, 1899) fails e and e.kind is :forbidden
  })
}
