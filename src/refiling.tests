import calls { Seen }
import test_tabs { css }
import server/scenarios { TestClient, checkpoint, move_clock, wait }
import ../share/years { Year }
import ./asking
import ./catalog
import ./helpers/archive { enter, ledger, remove_source, revise, shelve }
import ./helpers/inquiries {
  ask_about, history_of, lead_lines, left_waiting, reply_to, search_in_vain, status_of,
  strike_out_search,
}
import ./helpers/users { joined, volunteer }
import ./main { play }
import ./research
import ./searching { Findings }
import ./source_uses

with scenarios

fn filed_under(subject: SubjectName) -> Filing {
  Filing { subject, years: Years { first: 1880, last: 1900 } }
}

fn refile_as(staff: TestClient, id: Str, subject: SubjectName, first: Year, last: Year) {
  letter = staff.send(Server.research.dossier(id)).letter
  was = Filing { subject: letter.subject, years: letter.years }
  _ = staff.send(Server.refiling.refile(id, Edit.of(was, Filing {
    subject,
    years: Years { first, last },
  })))
}

test "refiling under the catalog's word brings an inquiry back, and its asker sees why"
    with test_tabs {
  play(() => {
    (vi, ann) = (volunteer("vi"), joined("ann"))
    _ = shelve(vi, "Day book", "Forge", 1880, 1900)
    id = left_waiting(ann, vi, "Smithy", 1880, 1900)
    tab = vi.open_tab("/desk/{id}")
    tab.click("Refile")
    tab.type("Subject", "forge")
    tab.click("Forge")
    tab.click("Save")
    expect ann.open_tab("/inquiries/{id}").texts(css("h1, .badge, .milestone")) == [
      "Back on the desk",
      "Forge, 1880–1900",
      "Refiled on Mar 1, 2027, from “Smithy, 1880–1900”.",
      "Came back to the desk on Mar 1, 2027, for “Day book”.",
    ]
  })
}

test "a refiling's return names the best new lead, even if an old one is better" {
  play(() => {
    (vi, ann) = (volunteer("vi"), joined("ann"))
    _ = shelve(vi, "Rate book", "Mill", 1850, 1900)
    _ = shelve(vi, "Map", "Mill", 1870, 1870)
    _ = shelve(vi, "Deeds", "Mill", 1865, 1875)
    id = left_waiting(ann, vi, "Mill", 1850, 1860)
    refile_as(vi, id, "Mill", 1850, 1880)
    expect status_of(ann, id) is :returned and history_of(ann, id).last() == "back for Deeds"
    expect lead_lines(vi, id) == ["Rate book", "Deeds", "Map"]
  })
}

test "refiling brings nothing back without a new lead, and is refused if stale or closed" {
  play(() => {
    (vi, ann) = (volunteer("vi"), joined("ann"))
    _ = shelve(vi, "Day book", "Forge", 1880, 1900)
    id = left_waiting(ann, vi, "the forge", 1880, 1900)
    _ = vi.send(Server.refiling.refile(id, Edit.of(filed_under("the forge"), filed_under("Forge"))))
    expect status_of(ann, id) is :waiting

    stale = Server.refiling.refile(id, Edit.of(filed_under("the forge"), filed_under("Inn")))
    expect vi.send(stale) fails e and e.code == "changed_elsewhere"

    closed_as = each("withdrawn", "answered")
    if closed_as == "answered" {
      reply_to(vi, id, :answer)
    } else {
      ann.send(Server.asking.withdraw(id))
    }

    too_late = Server.refiling.refile(id, Edit.of(filed_under("Forge"), filed_under("Inn")))
    expect vi.send(too_late) fails e and e.message.contains(closed_as)
  })
}

// ## Undoing a mistaken refiling

test "undoing a refiling puts the inquiry back, with no mail and no blame on the catalog"
    with test_tabs {
  play(() => {
    (vi, ann) = (volunteer("vi"), joined("ann"))
    _ = shelve(vi, "Day book", "Mill", 1800, 1810)
    id = left_waiting(ann, vi, "Mall", 1800, 1810)
    wait(1m)
    since = checkpoint()
    refile_as(vi, id, "Mill", 1800, 1810)
    expect status_of(ann, id) is :returned

    refile_as(vi, id, "Mall", 1800, 1810)
    expect status_of(ann, id) is :waiting
    wait(1m)
    expect since.outgoing_calls("MAIL").is_empty()
    tab = ann.open_tab("/inquiries/{id}")
    expect tab.count(css(".report")) == 1
    expect tab.texts(css(".milestone")) == [
      "Refiled on Mar 1, 2027, from “Mall, 1800–1810”.",
      "Came back to the desk on Mar 1, 2027, for “Day book”.",
      "Refiled on Mar 1, 2027, from “Mill, 1800–1810”.",
      "Went back to waiting on Mar 1, 2027, after it was refiled.",
    ]

    refile_as(vi, id, "Mill", 1800, 1810)
    expect status_of(ann, id) is :returned
  })
}

type Reason = searched_since | skipped_lead | never_replied_to | had_no_lead

test "a refiling leaves on the desk an inquiry that has reason to be there" {
  play(() => {
    (vi, ann, reason) = (
      volunteer("vi"),
      joined("ann"),
      each(Reason.searched_since, :skipped_lead, :never_replied_to, :had_no_lead),
    )
    (day_book, roll) =
      (shelve(vi, "Day book", "Mill", 1800, 1810), shelve(vi, "Roll", "Chapel", 1800, 1810))
    if reason is :skipped_lead { _ = shelve(vi, "Map", "Mall", 1800, 1810) }
    id = ask_about(ann, "Mall", 1800, 1810)
    if reason is not :never_replied_to { reply_to(vi, id, :nothing_found) }
    refile_as(vi, id, "Mill", 1800, 1810)
    if reason is :searched_since | :had_no_lead {
      vi.send(Server.searching.log(id, roll, Findings {}))
    }

    if reason is :had_no_lead {
      remove_source(vi, day_book)
      vi.send(Server.searching.strike_out(id, roll, Seen.of(Findings {})))
    }

    refile_as(vi, id, "Mall", 1800, 1810)
    expect status_of(ann, id) == if reason is :never_replied_to { :open } else { :returned }
  })
}

// ## Searches from before a refiling

test "a search says what it was made for, while its inquiry is filed otherwise" with test_tabs {
  play(() => {
    (vi, ann) = (volunteer("vi"), joined("ann"))
    id = ask_about(ann, "Forge", 1850, 1855)
    search_in_vain(vi, id, shelve(vi, "Rate book", "Forge", 1800, 1900))
    reply_to(vi, id, :nothing_found)
    checked = ann.send(Server.asking.one(id)).checked
    tab = vi.open_tab("/desk/{id}")
    for (first, last) in [("1880", "1890"), ("1870", "1875")] {
      tab.click("Refile")
      tab.type("From year", first)
      tab.type("To year", last)
      tab.click("Save")
      expect tab.texts(css("#searches .made-for")) == ["Searched for “Forge, 1850–1855”"]
      expect status_of(ann, id) is :waiting
    }

    expect ann.send(Server.asking.one(id)).checked == checked
    expect ann.open_tab("/inquiries/{id}").count(css(".made-for")) == 0

    refile_as(vi, id, "the forge", 1850, 1855)
    tab.reload()
    expect tab.is_visible("Rate book") and tab.count(css(".made-for")) == 0
  })
}

test "two names of one entry are no difference to a search, while the index has them" {
  play(() => {
    (vi, ann) = (volunteer("vi"), joined("ann"))
    forge = enter(vi, "Forge", also: ["Smithy"], part_of: enter(vi, "Ashby"))
    (id, roll) =
      (left_waiting(ann, vi, "Smithy", 1800, 1810), shelve(vi, "Roll", "Chapel", 1800, 1810))
    search_in_vain(vi, id, roll)
    (subject, last): (SubjectName, Year) = each(("Forge", 1810), ("Forge", 1811), ("Ashby", 1810))
    refile_as(vi, id, subject, 1800, last)
    for is_one_entry in [true, false] {
      if not is_one_entry { revise(vi, forge, (edit it) => it.other_names.clear()) }
      for mark in [
        vi.send(Server.research.dossier(id)).searches[0].made_for,
        vi.send(Server.source_uses.of_source(roll)).searched[0].made_for,
      ] {
        expect (mark.map(it => "{it.subject}, {it.years.label()}") else "")
          == if is_one_entry and subject == "Forge" and last == 1810 {
            ""
          } else {
            "Smithy, 1800–1810"
          }
      }
    }
  })
}

test "the refiling dialog warns of the searches that will still count, if any" with test_tabs {
  play(() => {
    vi = volunteer("vi")
    id = ask_about(joined("ann"), "Forge", 1850, 1855)
    (subjects, warnings): (List<SubjectName>, List<Text>) = each(
      ([], []),
      (["Forge"], ["1 logged search will still count. Strike out any that needs doing again."]),
      (
        ["Forge", "Inn"],
        ["2 logged searches will still count. Strike out any that needs doing again."],
      ),
    )
    for subject in subjects {
      search_in_vain(vi, id, shelve(vi, "Book", subject, 1800, 1900))
    }

    tab = vi.open_tab("/desk/{id}")
    tab.click("Refile")
    expect tab.texts(css("dialog .alert")) == warnings
  })
}

table FiledAs | subject: Str | last: Year | meaning: Str {
  forge       | "Forge"      | 1855       | "forge to 1855"
  respelled   | "the forge." | 1855       | "forge to 1855"
  longer      | "Forge"      | 1856       | "forge to 1856"
  smithy      | "Smithy"     | 1855       | "smithy to 1855"
}

type Shelf = Int where 0 <= it <= 1

// A source that has been searched is struck out first.
type Work = refile(FiledAs) | search(Shelf) | set_clock_back
type Works = List<Work> where 3 <= it.size <= 10

fn marks_for(made_for: FiledAs?, filed: FiledAs) -> List<Text> {
  if made_for is some(was) and was.meaning != filed.meaning {
    ["Searched for “{was.subject}, 1850–{was.last}”"]
  } else {
    []
  }
}

test "each screen marks just the searches that were made for something else" (works: Works)
    with test_tabs {
  set_time_limit(5m)
  play(() => {
    vi = volunteer("vi")
    id = ask_about(joined("ann"), "Forge", 1850, 1855)
    books = [0, 1].map(shelf => shelve(vi, "Book {shelf}", "Forge", 1800, 1900))
    find = Findings { outcome: :found }
    var filed = FiledAs.forge, made_for = Map<Int, FiledAs>()
    opening: List<Work> = [:search(0)]
    for work in opening + works {
      match work {
        :refile(filing) => {
          refile_as(vi, id, filing.subject, 1850, filing.last)
          filed = filing
        }
        :search(shelf) => {
          if made_for.has(shelf) {
            vi.send(Server.searching.strike_out(id, books[shelf], Seen.of(find)))
          }

          vi.send(Server.searching.log(id, books[shelf], find))
          made_for[shelf] = filed
        }
        :set_clock_back => move_clock(-30s)  // The store's time then stands still.
      }
    }

    tab = vi.open_tab("/desk/{id}")
    tab.click("Send an answer")
    for shelf in 0..2 {
      marks = marks_for(made_for.get(shelf), filed)
      for selector in ["#searches li", "dialog .find"] {
        rows = tab.texts(css(selector)).filter(row => row.contains("Book {shelf}"))
        expect rows.count(row => row.contains("Searched for")) == marks.size
        expect marks.all(mark => rows[0].contains(mark))
      }

      expect vi.open_tab("/catalog/{books[shelf]}").texts(css(".made-for")) == marks
    }
  })
}

// Only a change to the catalog goes by a lost match, and not a lost lead.
test "an inquiry that's back with no lead is put back by losing a source's match, but not by a refiling" {
  play(() => {
    (vi, ann) = (volunteer("vi"), joined("ann"))
    (id, rates) = (ask_about(ann, "Mill", 1850, 1860), shelve(vi, "Rates", "Mill", 1850, 1860))
    search_in_vain(vi, id, rates)
    reply_to(vi, id, :nothing_found)
    wait(1s)

    // The map's search keeps the inquiry on the desk while it loses that lead.
    map = shelve(vi, "Map", "Mill", 1860, 1860)
    search_in_vain(vi, id, map)
    refile_as(vi, id, "Mill", 1850, 1859)
    strike_out_search(vi, id, map)
    expect status_of(ann, id) is :returned and lead_lines(vi, id).is_empty()

    if each(false, true) {
      was = ledger("Rates", "Mill", 1850, 1860)
      _ = vi.send(Server.catalog.correct(rates, Edit.of(was, ledger("Rates", "Inn", 1850, 1860))))
      expect status_of(ann, id) is :waiting
    } else {
      refile_as(vi, id, "Inn", 1850, 1859)
      expect status_of(ann, id) is :returned
    }
  })
}
