import tasks
import test_tabs { BrowserTab, css }
import server/scenarios
import ./asking
import ./helpers/archive {
  Ashby, enter, enter_ashby, index_lines, listed, remove_entry, revise, shelve,
}
import ./helpers/inquiries { ask_about, left_waiting, status_of }
import ./helpers/users { joined, volunteer }
import ./main { play }

with scenarios

fn numbered_names(count: Size) -> List<SubjectName> {
  List.filled_by(count, i => SubjectName.of("Name {i}") else panic("that's a name"))
}

test "a change that would spoil the index is refused with its reason, and changes nothing" {
  play(() => {
    vi = volunteer("vi")
    Ashby { parish, street, house } = enter_ashby(vi)
    (county, gone) = (enter(vi, "County"), enter(vi, "Hundred"))
    remove_entry(vi, gone)
    revise(vi, county, (edit it) => { it.other_names = numbered_names(20) })
    before = index_lines(vi)

    expect enter(vi, "high st.") fails e
      and e.message == "“high st.” is already a name of the entry “High Street”."
    expect revise(vi, house, (edit it) => it.other_names.push("the ASH\u{ad}BY")) fails e
      and e.message == "“the ASHBY” is already a name of the entry “Ashby”."
    for (whole, reason) in [
      (house, "part of itself"),
      (street, "part of itself"),
      (parish, "part of itself"),
      (county, "fourth level"),
      (gone, "has been removed"),
    ] {
      expect revise(vi, parish, (edit it) => { it.part_of = whole }) fails e
        and e.message.contains(reason)
    }

    expect enter(vi, "Back room", part_of: house) fails e and e.message.contains("fourth level")
    expect remove_entry(vi, street) fails e and e.message.contains("are part of this one")
    expect revise(vi, county, (edit it) => it.other_names.push("Shire")) fails e
      and e.message == "Give at most 20 other names."
    expect index_lines(vi) == before
  })
}

test "an entry keeps its parts when it's renamed or moved" {
  play(() => {
    vi = volunteer("vi")
    Ashby { parish, street, .. } = enter_ashby(vi)
    county = enter(vi, "County")
    revise(vi, street, (edit it) => { it.heading = "Main Street" })
    revise(vi, street, (edit it) => { it.part_of = county })
    remove_entry(vi, parish)
    expect index_lines(vi) == [
      "12 High Street < Main Street",
      "14 High Street < Main Street",
      "County",
      "Main Street = High St < County",
    ]
  })
}

test "a name that's repeated within an entry is kept once, and counts once" {
  play(() => {
    vi = volunteer("vi")
    _ = enter(vi, "Forge", also: ["Smithy", "the forge", "SMITHY"])
    expect index_lines(vi) == ["Forge = Smithy"]
    id = enter(vi, "Mill", also: numbered_names(20) + ["mill", "name 0"])
    expect listed(vi, id).details.other_names == numbered_names(20)
  })
}

test "an out-of-date screen can't undo another volunteer's correction of an entry" {
  play(() => {
    (vi, wu) = (volunteer("vi"), volunteer("wu"))
    stale = listed(vi, enter(vi, "Forge"))
    renamed = Edit.of(stale.details, EntryDetails { heading: "Old Forge" })
    revise(wu, stale.id, (edit it) => it.other_names.push("Smithy"))
    expect vi.send(Server.indexing.correct(stale.id, renamed)) fails e
      and e.code == "changed_elsewhere"
    expect vi.send(Server.indexing.remove(Seen.of(stale))) fails e and e.code == "changed_elsewhere"
    expect index_lines(vi) == ["Forge = Smithy"]

    remove_entry(wu, stale.id)
    expect vi.send(Server.indexing.correct(stale.id, renamed)) fails e and e.kind is :not_found
    expect index_lines(vi).is_empty()
  })
}

test "of two changes at the same moment that can't both stand, just one is saved" {
  play(() => {
    staff = [volunteer("vi"), volunteer("wu")]
    pound = Server.indexing.add(EntryDetails { heading: "Pound" })
    statuses = tasks.map_index(2, i => staff[i].post_call(pound).status() / 100)
    expect statuses.sorted() == [2, 4] and index_lines(staff[0]) == ["Pound"]

    lanes =
      [enter(staff[0], "Mill Lane"), enter(staff[0], "Church Lane")].map(id => listed(staff[0], id))
    _ = tasks.map_index(2, i => {
      moved = EntryDetails { ..lanes[i].details, part_of: lanes[1 - i].id }
      staff[i].post_call(Server.indexing.correct(lanes[i].id, Edit.of(lanes[i].details, moved)))
    })

    expect index_lines(staff[0]).count(line => line.contains("<")) == 1
  })
}

test "an asker can't read or change the index" {
  play(() => {
    (vi, ann) = (volunteer("vi"), joined("ann"))
    entry = listed(vi, enter(vi, "Forge"))
    renamed = Edit.of(entry.details, EntryDetails { heading: "Smithy" })
    expect ann.send(Server.indexing.list()) fails e and e.kind is :forbidden
    expect ann.send(Server.indexing.would_return(none, entry.details)) fails e
      and e.kind is :forbidden
    expect listed(ann, entry.id) fails e and e.kind is :forbidden
    expect enter(ann, "Pound") fails e and e.kind is :forbidden
    expect ann.send(Server.indexing.correct(entry.id, renamed)) fails e and e.kind is :forbidden
    expect ann.send(Server.indexing.remove(Seen.of(entry))) fails e and e.kind is :forbidden
  })
}

// ## The Subjects screen

// Returns each row of the tree, after its level.
fn tree_rows(tab: BrowserTab) -> List<Text> {
  tab.texts(css("[role=treeitem]")).map(row => {
    level = [1, 2, 3].first_where(n => tab.texts(css("[aria-level='{n}']")).has(row))
    "{level else 0} {row}"
  })
}

test "the screen nests the entries, and a search finds one by any name" with test_tabs {
  play(() => {
    vi = volunteer("vi")
    tab = vi.open_tab("/desk")
    tab.click("Subjects index")
    expect tab.is_visible("The index has no entries yet.")
    _ = (enter(vi, "Church", also: ["St Mary's", "Old Minster"]), enter_ashby(vi))
    tab.reload()
    church = "1 Church also St Mary's · Old Minster"
    expect tree_rows(tab)
      == ["1 Ashby", "2 High Street also High St", "3 12 High Street", "3 14 High Street", church]

    tab.type("Search the index", "high 14")
    expect tree_rows(tab) == ["1 Ashby", "2 High Street also High St", "3 14 High Street"]
    for typed in ["minst", "the st. marys"] {
      tab.type("Search the index", typed)
      expect tree_rows(tab) == [church]
    }

    tab.type("Search the index", "?")
    expect tab.is_visible("No entry has a name like that.")
  })
}

fn type_other_names(tab: BrowserTab, names: [Str]) {
  for name in names {
    tab.type("Other names (optional)", name)
    tab.press_in("Other names (optional)", "enter")
  }
}

test "the form shows whom an entry will bring back, and then does that" with test_tabs {
  play(() => {
    (vi, ann, bo) = (volunteer("vi"), joined("ann"), joined("bo"))
    _ = shelve(vi, "Day book", "Forge", 1855, 1870)
    id = left_waiting(ann, vi, "Smithy", 1850, 1860)
    bo.send(Server.asking.withdraw(left_waiting(bo, vi, "Smithy", 1850, 1860)))
    _ = left_waiting(bo, vi, "Smithy", 1900, 1910)

    tab = vi.open_tab("/subjects/new")
    tab.type("Heading", "Forge")
    expect tab.is_visible("This gives no waiting inquiry a new lead.")
    tab.type("Other names (optional)", "Smithy")  // It's left in its field.
    expect tab.texts(css("#returning li")) == ["Smithy, 1850–1860, from ann"]
    tab.click("Add to the index")
    expect index_lines(vi) == ["Forge = Smithy"] and status_of(ann, id) is :returned

    tab.click(css("[role=treeitem]"))
    tab.click("Remove: Smithy")
    tab.click("Save")
    expect index_lines(vi) == ["Forge"]
    expect ann.open_tab("/inquiries/{id}").texts(css(".milestone")) == [
      "Came back to the desk on Mar 1, 2027, for “Day book”.",
      "Went back to waiting on Mar 1, 2027, after a correction to the catalog.",
    ]
  })
}

test "a volunteer starts an entry from a subject that's in none" with test_tabs {
  play(() => {
    (vi, ann) = (volunteer("vi"), joined("ann"))
    for _ in 0..2 { _ = shelve(vi, "Roll", "Blacksmiths", 1800, 1810) }
    _ = left_waiting(ann, vi, "Blacksmith", 1850, 1860)
    ann.send(Server.asking.withdraw(ask_about(ann, "Pound", 1850, 1860)))
    tab = vi.open_tab("/subjects")
    expect tab.texts(css("#loose tbody td")) == ["Blacksmith", "0", "1", "Blacksmiths", "2", "0"]
    tab.click("Blacksmiths")
    type_other_names(tab, ["Blacksmith", "Farrier", "farrier"])
    tab.click("Add to the index")
    expect tree_rows(tab) == ["1 Blacksmiths also Blacksmith · Farrier"]
    expect tab.is_visible("There are none.")

    odd: SubjectName = "Fox & Hounds #2, 50% + more?"
    _ = ask_about(ann, odd, 1850, 1860)
    tab.reload()
    tab.click(odd)
    tab.click("Add to the index")
    expect index_lines(vi)[1] == odd
  })
}

test "the form moves an entry, says why it can't, and removes one" with test_tabs {
  play(() => {
    vi = volunteer("vi")
    Ashby { street, house, .. } = enter_ashby(vi)
    tab = vi.open_tab("/subjects/new")
    tab.type("Heading", "high st.")
    tab.click("Add to the index")
    expect tab.has_text(css("form"), "“high st.” is already a name of the entry “High Street”.")
    tab.type("Heading", "Back room")
    tab.type("Part of (optional)", "12")
    tab.click(css("[role=option]", text: "12 High Street"))
    expect tab.has_text(css("#returning"), "fourth level")
    tab.click("Add to the index")
    expect tab.has_text(css("form"), "fourth level")

    tab.visit("/subjects/{house}")
    expect tab.value("Part of (optional)") == "High Street"
    tab.type("Part of (optional)", "Ashby")
    tab.click(css("[role=option]", text: "Ashby"))
    tab.click("Save")
    tab.visit("/subjects/{street}")
    tab.type("Part of (optional)", "")
    tab.click("Save")
    expect index_lines(vi) == [
      "12 High Street < Ashby",
      "14 High Street < High Street",
      "Ashby",
      "High Street = High St",
    ]

    for id in [street, house] {
      tab.visit("/subjects/{id}")
      tab.click("Remove")
      tab.click("Remove it")
      expect tab.screen().contains("Other entries are part of this one.") == (id == street)
    }

    expect tree_rows(tab) == ["1 Ashby", "1 High Street also High St", "2 14 High Street"]
  })
}

test "a form that's open keeps what another volunteer saves meanwhile" with test_tabs {
  play(() => {
    (vi, wu) = (volunteer("vi"), volunteer("wu"))
    (forge, parish) = (enter(vi, "Forge"), enter(vi, "Ashby"))
    tab = vi.open_tab("/subjects/{forge}")
    tab.type("Heading", "Old Forge")
    revise(wu, forge, (edit it) => {
      it.other_names.push("Smithy")
      it.part_of = parish
    })

    tab.click("Save")
    expect index_lines(vi) == ["Ashby", "Forge = Smithy < Ashby"]
    expect tab.value("Part of (optional)") == "Ashby" and tab.is_visible("Remove: Smithy")
    tab.click("Save")
    expect index_lines(vi) == ["Ashby", "Old Forge = Smithy < Ashby"]
  })
}
