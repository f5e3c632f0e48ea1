import test_tabs { css }
import server/scenarios { TestClient, wait }
import ../share/years { Year }
import ./asking
import ./helpers/archive { enter, fill_in_source, shelve }
import ./helpers/inquiries { ask_about, left_waiting, search_in_vain, status_of }
import ./helpers/users { joined, volunteer }
import ./main { play }
import ./source_uses

with scenarios

// Returns a line for each source.
fn saved_subjects(staff: TestClient) -> List<Text> {
  staff.send(Server.catalog.list()).map(it => it.details.subjects.join(" · "))
}

test "a volunteer catalogs a source, and a repeated subject is kept once" with test_tabs {
  play(() => {
    tab = volunteer("vi").open_tab("/catalog")
    expect tab.is_visible("Nothing has been cataloged yet.")
    tab.click("Add a source")
    fill_in_source(tab, "Vestry minutes", ["Mill", "Flood", "the mill"], 1850, 1899)
    tab.type("Kind", "Minute book")
    tab.type("Kept at (optional)", "Box 4")
    tab.click("Add to the catalog")
    tab.visit("/catalog")
    expect tab.texts(css("tbody td"))
      == ["Vestry minutes", "Minute book", "Mill · Flood", "1850–1899", "Box 4", "Mar 1, 2027"]
  })
}

test "Enter keeps the subject that was typed, even if a longer one is suggested" with test_tabs {
  play(() => {
    vi = volunteer("vi")
    _ = shelve(vi, "Map", "Mill Lane", 1850, 1850)
    tab = vi.open_tab("/catalog/new")
    fill_in_source(tab, "Day book", ["Mill"], 1850, 1899)
    tab.click("Add to the catalog")
    expect tab.texts(css(".facts dd"))[0] == "Mill"
  })
}

test "Enter after a subject that's already there doesn't send the form" with test_tabs {
  play(() => {
    vi = volunteer("vi")
    tab = vi.open_tab("/catalog/new")
    fill_in_source(tab, "Day book", ["Mill"], 1850, 1899)
    tab.type("Subjects", "Mill")
    tab.press_in("Subjects", "enter")
    expect vi.send(Server.catalog.list()).is_empty()
  })
}

test "one click saves a source with the subject that's still in its field" with test_tabs {
  play(() => {
    vi = volunteer("vi")
    tab = vi.open_tab("/catalog/new")
    fill_in_source(tab, "Deeds", [], 1850, 1899)
    tab.type("Subjects", "Chapel")
    tab.click("Add to the catalog")
    expect saved_subjects(vi) == ["Chapel"]

    tab.click("Edit details")
    tab.type("Subjects", "School")
    tab.click("Save")
    expect saved_subjects(vi) == ["Chapel · School"] and tab.is_visible("Edit details")
  })
}

type Press = click | slow_click | tap | after_tab | after_another_field

// On a phone the last of these needs a new row of chips, which would move the button as it's
// pressed.
test "however the form is sent, it saves the subjects that it shows" with test_tabs {
  set_time_limit(5m)
  play(() => {
    vi = volunteer("vi")
    (is_new, press) =
      (each(true, false), each(Press.click, :slow_click, :tap, :after_tab, :after_another_field))
    tab = vi.open_tab("/catalog")
    tab.resize(390, 1200)
    for (left, saved) in [
      ("Mill", "Mill"),
      ("  ", "Mill"),
      ("Inn", "Mill · Inn"),
      (
        "4, Wesleyan Chapel and Sunday School Lane",
        "Mill · 4, Wesleyan Chapel and Sunday School Lane",
      ),
    ] {
      earlier = saved_subjects(vi)
      if is_new {
        tab.visit("/catalog/new")
        fill_in_source(tab, "Deeds", ["Mill"], 1850, 1899)
      } else {
        tab.visit("/catalog/{shelve(vi, "Deeds", "Mill", 1850, 1899)}/correct")
      }

      tab.type("Subjects", left)
      button = if is_new { "Add to the catalog" } else { "Save" }
      match press {
        :click => tab.click(button)
        :slow_click => {
          tab.point_at(button, 10.0, 5.0)
          tab.pointer_down()
          wait(300ms)
          tab.pointer_up()
        }
        :tap => tab.tap(button)
        :after_tab => {
          tab.press("tab")
          tab.press_in("From year", "enter")
        }
        :after_another_field => {
          tab.click("Given by (optional)")
          tab.click(button)
        }
      }

      expect saved_subjects(vi) == [Text(saved)] + earlier
    }
  })
}

test "text that's retyped, erased or replaced by a suggestion isn't saved" with test_tabs {
  play(() => {
    vi = volunteer("vi")
    _ = shelve(vi, "Map", "Water Mill", 1850, 1850)
    tab = vi.open_tab("/catalog/new")
    fill_in_source(tab, "Deeds", ["Inn", "Pond"], 1850, 1899)
    tab.type("Subjects", "wat")
    tab.click(css("[role=option]", text: "Water Mill"))
    for typed in ["In", "Inn", "Inns", "", "Cha", "Chapel"] { tab.type("Subjects", typed) }
    tab.click("Remove: Pond")
    tab.click("Add to the catalog")
    expect saved_subjects(vi)[0] == "Inn · Water Mill · Chapel"
  })
}

test "an address with a comma is one subject, and brings its inquiry back" with test_tabs {
  play(() => {
    (vi, ann) = (volunteer("vi"), joined("ann"))
    id = left_waiting(ann, vi, "4, Mill Lane", 1880, 1900)
    tab = vi.open_tab("/catalog/new")
    fill_in_source(tab, "Deeds", ["4, Mill Lane"], 1850, 1899)
    tab.click("Add to the catalog")
    expect status_of(ann, id) is :returned
  })
}

// An asker's subject is saved as it's typed, so a source's has to be too.
test "each subject is saved just as it's typed or pasted, whatever marks it has" with test_tabs {
  play(() => {
    vi = volunteer("vi")
    names = [`! # $ % & ' ( ) * + , "`, `- . / : ; < = > ? @ [ \ ]`, `^ _ { | } ~ ’ “ ” – —`].map(
      marks => "Mill {marks} Lane"
    )
    tab = vi.open_tab("/catalog/new")
    fill_in_source(tab, "Deeds", [], 1850, 1899)
    (is_pasted, ending) = each((false, "enter"), (true, "enter"), (false, "tab"))
    for name in names {
      if is_pasted { tab.paste("Subjects", name) } else { tab.type("Subjects", name) }
      tab.press_in("Subjects", ending)
    }

    tab.click("Add to the catalog")
    expect vi.send(Server.catalog.list())
        .flat_map(it => it.details.subjects.map(name => Text(name)))
      == names
  })
}

test "a source needs a subject, and not too long a one" with test_tabs {
  play(() => {
    tab = volunteer("vi").open_tab("/catalog/new")
    fill_in_source(tab, "Vestry minutes", [], 1850, 1899)
    tab.click("Add to the catalog")
    expect tab.has_text(css("form"), "Give from 1 to 50 subjects.")
    fill_in_source(tab, "Vestry minutes", ["x".repeat(81)], 1850, 1899)
    tab.click("Add to the catalog")
    expect tab.has_text(css("form"), "Enter a subject of up to 80 characters.")
  })
}

test "an asker is offered the catalog's subjects, but can't open it or add to it" with test_tabs {
  play(() => {
    (vi, ann) = (volunteer("vi"), joined("ann"))
    _ = shelve(vi, "Accounts", "Water Mill", 1850, 1899)
    _ = shelve(vi, "Deeds", "water mill", 1850, 1899)
    _ = shelve(vi, "Roll", "Chapel", 1850, 1899)
    tab = ann.open_tab("/ask")
    tab.type("Subject", each("mil", "the old water mill"))
    expect tab.texts(css("[role=option]")) == ["Water Mill"]
    tab.click(css("[role=option]"))
    expect tab.value("Subject") == "Water Mill"
    expect ann.send(Server.catalog.list()) fails e and e.kind is :forbidden
    expect shelve(ann, "Forgery", "Mill", 1850, 1899) fails e and e.kind is :forbidden
  })
}

test "every subject field suggests a subject that's spelled another way" with test_tabs {
  play(() => {
    (vi, ann) = (volunteer("vi"), joined("ann"))
    names: List<SubjectName> = ["St Mary's", "Water Mill", "Fox & Hounds"]
    for name in names { _ = shelve(vi, "Deeds", name, 1850, 1899) }
    (asking, cataloging) = (ann.open_tab("/ask"), vi.open_tab("/catalog/new"))
    refiling = vi.open_tab("/desk/{ask_about(ann, "Chapel", 1850, 1899)}")
    refiling.click("Refile")
    for (typed, offered) in [
      ("St. Mary", "St Mary's"),
      ("st marys", "St Mary's"),
      ("water-mill", "Water Mill"),
      ("fox and h", "Fox & Hounds"),
      ("mil", "Water Mill"),
      ("the old water mill", "Water Mill"),
    ] {
      for tab in [asking, refiling] {
        tab.type("Subject", typed)
        expect tab.texts(css("[role=option]")) == [offered]
      }

      cataloging.type("Subjects", typed)
      expect cataloging.texts(css("[role=option]")) == [typed, offered]
    }
  })
}

test "only volunteers are offered the subjects of unanswered inquiries" {
  play(() => {
    (vi, ann) = (volunteer("vi"), joined("ann"))
    _ = (shelve(vi, "Deeds", "Mill", 1850, 1899), ask_about(ann, "the mill", 1850, 1899))
    _ = left_waiting(ann, vi, "Flood", 1912, 1912)
    ann.send(Server.asking.withdraw(ask_about(ann, "Inn", 1850, 1899)))
    expect vi.send(Server.catalog.known_subjects()) == ["Flood", "Mill"]
    expect joined("bo").send(Server.catalog.known_subjects()) == ["Mill"]
  })
}

test "only volunteers are offered the index's names" with test_tabs {
  play(() => {
    (vi, ann) = (volunteer("vi"), joined("ann"))
    _ = enter(vi, "Blacksmiths", also: ["Farrier"])
    (cataloging, refiling) =
      (vi.open_tab("/catalog/new"), vi.open_tab("/desk/{ask_about(ann, "Chapel", 1850, 1899)}"))
    cataloging.type("Subjects", "farr")
    expect cataloging.texts(css("[role=option]")) == ["farr", "Farrier"]
    refiling.click("Refile")
    refiling.type("Subject", "farr")
    expect refiling.texts(css("[role=option]")) == ["Farrier"]

    asking = ann.open_tab("/ask")
    asking.type("Subject", "farr")
    expect asking.count(css("[role=option]")) == 0
    expect ann.send(Server.catalog.known_subjects()).is_empty()
  })
}

// ## Correcting and removing

fn listed_source(staff: TestClient, id: Str) -> ListedSource {
  staff.send(Server.source_uses.of_source(id)).entry
}

fn redate(staff: TestClient, id: Str, first: Year, last: Year) {
  was = listed_source(staff, id).details
  _ = staff.send(Server.catalog.correct(id, Edit.of(was, Details {
    ..was,
    years: Years { first, last },
  })))
}

test "a correction that makes a source match brings an inquiry back" with test_tabs {
  play(() => {
    (vi, ann) = (volunteer("vi"), joined("ann"))
    id = left_waiting(ann, vi, "Mill", 1880, 1900)
    tab = vi.open_tab("/catalog/{shelve(vi, "Day book", "Mill", 1770, 1790)}")
    tab.click("Edit details")
    tab.type("To year", "1890")
    expect tab.texts(css("#returning li")) == ["Mill, 1880–1900, from ann"]
    tab.click("Save")
    expect status_of(ann, id) is :returned and tab.is_visible("1770–1890")
  })
}

test "correcting a source that was searched or skipped brings nothing back" {
  play(() => {
    (vi, ann) = (volunteer("vi"), joined("ann"))
    (searched, skipped) =
      (shelve(vi, "Deeds", "Mill", 1700, 1710), shelve(vi, "Map", "Mill", 1880, 1880))
    id = left_waiting(ann, vi, "Mill", 1880, 1900)
    search_in_vain(vi, id, searched)
    for source_id in [searched, skipped] { redate(vi, source_id, 1880, 1900) }
    expect status_of(ann, id) is :waiting
  })
}

test "an inquiry that returned by mistake waits again, unless there's more to do for it" {
  play(() => {
    (vi, ann) = (volunteer("vi"), joined("ann"))
    (roll, _) = (shelve(vi, "Roll", "Chapel", 1880, 1900), shelve(vi, "Map", "Mill", 1950, 1950))
    untouched = left_waiting(ann, vi, "Mill", 1880, 1900)
    search_in_vain(vi, untouched, roll)
    with_lead = left_waiting(ann, vi, "Mill", 1880, 1950)
    searched_since = left_waiting(ann, vi, "Mill", 1880, 1900)
    slip = shelve(vi, "Day book", "Mill", 1880, 1890)
    search_in_vain(vi, searched_since, roll)
    redate(vi, slip, 1780, 1790)
    expect [untouched, with_lead, searched_since].map(id => status_of(ann, id))
      == [:waiting, :returned, :returned]
  })
}

test "a source can be removed until it has been searched" with test_tabs {
  play(() => {
    (vi, ann) = (volunteer("vi"), joined("ann"))
    id = left_waiting(ann, vi, "Mill", 1880, 1900)
    (roll, slip) = (shelve(vi, "Roll", "Chapel", 1880, 1900), shelve(vi, "Map", "Mill", 1880, 1880))
    tab = vi.open_tab("/catalog/{slip}")
    tab.click("Remove")
    tab.click("Remove it")
    expect tab.texts(css("tbody a")) == ["Roll"] and status_of(ann, id) is :waiting

    search_in_vain(vi, ask_about(ann, "Chapel", 1880, 1900), roll)
    tab.click("Roll")
    expect not tab.is_visible("Remove")
    expect vi.send(Server.catalog.remove(Seen.of(listed_source(vi, roll)))) fails e
      and e.message.contains("has been searched")
  })
}

test "an out-of-date screen can't undo another volunteer's correction" {
  play(() => {
    (vi, wes) = (volunteer("vi"), volunteer("wes"))
    stale = listed_source(vi, shelve(vi, "Roll", "Chapel", 1880, 1900))
    redate(wes, stale.id, 1870, 1900)
    renamed = Edit.of(stale.details, Details { ..stale.details, title: "Chapel roll" })
    expect vi.send(Server.catalog.correct(stale.id, renamed)) fails e
      and e.code == "changed_elsewhere"
    expect vi.send(Server.catalog.remove(Seen.of(stale))) fails e and e.code == "changed_elsewhere"
  })
}
