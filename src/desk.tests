import calls { Edit }
import test_tabs { BrowserTab, css }
import server/scenarios { wait }
import ./asking { Letter }
import ./helpers/archive { shelve }
import ./helpers/inquiries { ask_about, left_waiting, reply_to, search_in_vain, write_again }
import ./helpers/users { invited, joined, signed_in, volunteer }
import ./main { play }
import ./people
import ./research
import ./searching { Findings }

with scenarios

test "the desk lists the longest wait first, and each inquiry's leads by overlap" with test_tabs {
  play(() => {
    (vi, ann, bo) = (volunteer("vi"), joined("ann"), joined("bo"))
    _ = ask_about(ann, "the mill", 1881, 1900)
    _ = ask_about(bo, "Chapel", 1881, 1900)
    _ = shelve(vi, "Day book", "Mill", 1896, 1950)
    _ = shelve(vi, "Rate book", "Mill", 1800, 1890)
    _ = shelve(vi, "Sale notice", "Mill", 1901, 1901)
    _ = shelve(vi, "School log", "School", 1881, 1900)

    tab = vi.open_tab("/")
    expect tab.texts(css("[role=tab]"))
      == ["On the desk 2", "Waiting 0", "Answered 0", "Withdrawn 0"]
    expect tab.texts(css("tbody a")) == ["the mill", "Chapel"]
    expect tab.texts(css("tbody td:nth-child(3)")) == ["ann", "bo"]
    expect tab.texts(css("tbody td:last-child")) == ["2", "0"]

    tab.click("the mill")
    expect tab.texts(css("#leads .entry-title")) == ["Rate book", "Day book"]
    expect tab.texts(css("#leads .coverage strong")) == ["10 of 20 years", "5 of 20 years"]
    expect tab.attribute(css("#leads li:last-child .track div"), "style")
      == "margin-left: 75%; width: 25%;"
  })
}

test "an asker can't open the desk, even for their own inquiry" with test_tabs {
  play(() => {
    ann = joined("ann")
    id = ask_about(ann, "Mill", 1881, 1900)
    expect ann.send(Server.desk.list(:on_desk, Query {})) fails e and e.kind is :forbidden
    expect ann.send(Server.research.dossier(id)) fails e and e.kind is :forbidden
    tab = ann.open_tab("/")
    expect tab.address() == "/inquiries" and tab.texts(css("nav a")) == ["My inquiries", "Ask"]
  })
}

test "a find is flagged until it's answered, and its notes are at hand for that" with test_tabs {
  play(() => {
    (vi, ann) = (volunteer("vi"), joined("ann"))
    book = shelve(vi, "Day book", "Mill", 1880, 1900)
    vi.send(Server.searching.log(ask_about(ann, "Inn", 1880, 1900), book, Findings {}))
    find = Findings { outcome: :found, text: "Folio 12" }
    vi.send(Server.searching.log(ask_about(ann, "Mill", 1880, 1900), book, find))

    tab = vi.open_tab("/desk")
    expect tab.texts(css("tbody :is(a, .badge)")) == ["Inn", "Mill", "Found something"]
    tab.click("Mill")
    tab.click("Send an answer")
    expect tab.texts(css("dialog .private-note")) == ["Day book: Folio 12"]
    tab.type("Your answer", "It was Hale.")
    tab.click("Send")
    tab.visit("/desk?tray=answered")
    expect tab.texts(css("tbody :is(a, .badge)")) == ["Mill"]
  })
}

test "the desk gives notice of a find on a waiting inquiry, for as long as it stands"
    with test_tabs {
  play(() => {
    (vi, ann) = (volunteer("vi"), joined("ann"))
    (id, book) =
      (left_waiting(ann, vi, "Forge", 1850, 1860), shelve(vi, "Roll", "Chapel", 1850, 1860))
    tab = vi.open_tab("/desk")
    expect tab.count(css("#finds")) == 0

    (before, find) = (ann.send(Server.asking.one(id)), Findings { outcome: :found })
    vi.send(Server.searching.log(id, book, find))
    tab.reload()
    notice: List<Text> = ["1 waiting inquiry has a find.", "Forge, 1850–1860"]
    expect tab.texts(css("#finds :is(strong, a)")) == notice
    expect tab.is_visible("On the desk 0") and tab.is_visible("Waiting 1")
    after = ann.send(Server.asking.one(id))
    expect after.checked.size == 1 and asking.OwnInquiry { ..after, checked: [] } == before

    _ = vi.send(Server.searching.amend(id, book, Edit.of(find, Findings {})))
    tab.reload()
    expect tab.count(css("#finds")) == 0
    _ = vi.send(Server.searching.amend(id, book, Edit.of(Findings {}, find)))
    tab.reload()
    expect tab.texts(css("#finds :is(strong, a)")) == notice

    tab.click("Forge, 1850–1860")
    tab.click("Send an answer")
    tab.type("Your answer", "It was Hale.")
    tab.click("Send")
    tab.click("Desk")
    expect tab.is_visible("Answered 1") and tab.count(css("#finds")) == 0
  })
}

test "the notice counts each waiting inquiry once, whatever the desk is searched for"
    with test_tabs {
  play(() => {
    (vi, ann, bo) = (volunteer("vi"), joined("ann"), joined("bo"))
    (forge, inn) =
      (left_waiting(ann, vi, "Forge", 1850, 1860), left_waiting(bo, vi, "Inn", 1850, 1860))
    mill = ask_about(bo, "Mill", 1850, 1860)
    (roll, map) = (shelve(vi, "Roll", "Chapel", 1850, 1860), shelve(vi, "Map", "Pond", 1850, 1860))
    for (id, book) in [(inn, roll), (inn, map), (forge, roll), (mill, roll)] {
      vi.send(Server.searching.log(id, book, Findings { outcome: :found }))
    }

    tab = vi.open_tab(each("/desk", "/desk?search=mill"))
    expect tab.texts(css("#finds :is(strong, a, small)")) == [
      "2 waiting inquiries have a find.",
      "Forge, 1850–1860",
      "from ann",
      "Inn, 1850–1860",
      "from bo",
    ]

    ann.send(Server.asking.withdraw(forge))
    wait(15s)
    expect tab.texts(css("#finds :is(strong, a)"))
      == ["1 waiting inquiry has a find.", "Inn, 1850–1860"]
  })
}

// Returns the links in the notice of messages, and those in the notice of finds.
fn notices(tab: BrowserTab, tray: Tray) -> (List<Text>, List<Text>) {
  tab.visit("/desk?tray={tray.name}")
  (tab.texts(css("#unread a")), tab.texts(css("#finds a")))
}

test "an inquiry can be in both notices, and leaves each in its own time" with test_tabs {
  play(() => {
    (vi, ann) = (volunteer("vi"), joined("ann"))
    id = left_waiting(ann, vi, "Flood", 1850, 1860)
    roll = shelve(vi, "Roll", "Chapel", 1850, 1860)
    vi.send(Server.searching.log(id, roll, Findings { outcome: :found }))
    write_again(ann, id, "Was it in March?")

    tab = vi.open_tab("/desk")
    expect tab.texts(css("#unread :is(strong, li), #finds :is(strong, li)")) == [
      "Asker wrote again, on 1 inquiry.",
      "Flood, 1850–1860 from ann, Mar 1, 2027",
      "1 waiting inquiry has a find.",
      "Flood, 1850–1860 from ann",
    ]
    expect tab.attribute(css("#unread.alert.warning a"), "href") == "/desk/{id}"
    expect tab.attribute(css("#finds.alert.success a"), "href") == "/desk/{id}"
    expect notices(tab, :waiting) == (["Flood, 1850–1860"], [])

    reply_to(vi, id, :nothing_found)
    expect notices(tab, :on_desk) == ([], ["Flood, 1850–1860"])
    reply_to(vi, id, :answer)
    expect notices(tab, :on_desk) == ([], [])
  })
}

test "a notice's lines are sent with the inquiry's fields beside their date" {
  play(() => {
    (vi, ann) = (volunteer("vi"), joined("ann"))
    id = left_waiting(ann, vi, "Flood", 1850, 1860)
    roll = shelve(vi, "Roll", "Chapel", 1850, 1860)
    vi.send(Server.searching.log(id, roll, Findings { outcome: :found }))
    write_again(ann, id, "Was it in March?")

    sent = vi.post_call(Server.desk.list(:on_desk, Query {}))
    named = `"subject":"Flood","years":{"first":1850,"last":1860},"asker":"ann"`
    expect sent.contains("\"waiting_finds\":[\{\"id\":\"{id}\",{named},\"asked_at\":")
    expect sent.contains("\"unread\":[\{\"id\":\"{id}\",{named},\"since\":")
  })
}

test "the waiting tray has the newest first" with test_tabs {
  play(() => {
    (vi, ann) = (volunteer("vi"), joined("ann"))
    _ = (left_waiting(ann, vi, "Inn", 1880, 1900), left_waiting(ann, vi, "Mill", 1880, 1900))
    expect vi.open_tab("/desk?tray=waiting").texts(css("tbody a")) == ["Mill", "Inn"]
  })
}

test "the desk's search reads all of a question, and starts over in another tray" with test_tabs {
  play(() => {
    (vi, ann, bo) = (volunteer("vi"), joined("ann"), joined("bo"))
    question = "Who was there? ".repeat(100) + "Was it Zoë Hale?"
    years = Years { first: 1801, last: 1809 }
    _ = ann.send(Server.asking.ask(Letter { subject: "Inn", years, question }))
    _ = (ask_about(bo, "Mill", 1880, 1900), left_waiting(ann, vi, "Forge", 1880, 1900))
    tab = vi.open_tab("/desk")
    for (typed, found) in [
      ("hale ZOE", "Inn"), ("1809", "Inn"), ("bo", "Mill"), ("mill who", "Mill"),
    ] {
      tab.type(css("[type=search]"), typed)
      wait(2s)
      expect tab.texts(css("tbody a")) == [found]
    }

    tab.click("Waiting 1")
    expect tab.texts(css("tbody a")) == ["Forge"]
  })
}

test "the desk sorts by each of its columns, either way" with test_tabs {
  play(() => {
    (vi, ann, bo, cy) = (volunteer("vi"), joined("ann"), joined("Bo"), joined("cy"))
    (mill, inn) = (ask_about(bo, "Mill", 1870, 1900), ask_about(ann, "inn", 1880, 1900))
    _ = ask_about(cy, "Forge", 1875, 1900)
    books = ["Mill", "Mill", "Forge"].map(subject => shelve(vi, "Book", subject, 1880, 1900))
    for (id, book) in [(mill, books[2]), (inn, books[0]), (inn, books[1])] {
      search_in_vain(vi, id, book)
    }

    tab = vi.open_tab("/desk")
    for (header, ascending) in [
      ("Inquiry", "Forge inn Mill"),
      ("Years", "Mill Forge inn"),
      ("From", "inn Mill Forge"),
      ("Asked", "Mill inn Forge"),
      ("Searched", "Forge Mill inn"),
      ("To search", "inn Forge Mill"),
    ] {
      tab.click(css("th button", text: header))
      expect tab.texts(css("tbody a")).join(" ") == ascending
      tab.click(css("th button", text: header))
      expect tab.texts(css("tbody a")).reversed().join(" ") == ascending
    }
  })
}

test "a full desk goes on over the page" with test_tabs {
  play(() => {
    (vi, ann) = (volunteer("vi"), joined("ann"))
    for number in 1..=27 { _ = ask_about(ann, "House {number}", 1880, 1900) }
    tab = vi.open_tab("/desk")
    expect tab.count(css("tbody a")) == 25 and tab.is_visible("On the desk 27")
    tab.click("Next page")
    expect tab.texts(css("tbody a")) == ["House 26", "House 27"]
  })
}

test "a former volunteer loses even their own notes on their own inquiry" {
  play(() => {
    (vi, vi_id) = invited("vi", :volunteer)
    id = ask_about(vi, "Mill", 1880, 1900)
    search_in_vain(vi, id, shelve(vi, "Day book", "Mill", 1880, 1900))
    signed_in("admin").send(Server.people.set_role(vi_id, :asker))
    expect vi.send(Server.research.dossier(id)) fails e and e.kind is :forbidden
    reply = vi.post_call(Server.asking.one(id))
    expect reply.contains("Day book") and not reply.contains("private remark")
  })
}

test "each dialog for a long text asks before Escape discards it" with test_tabs {
  play(() => {
    (vi, id) = (volunteer("vi"), ask_about(joined("ann"), "Mill", 1880, 1900))
    search_in_vain(vi, id, shelve(vi, "Map", "Mill", 1880, 1900))
    _ = shelve(vi, "Day book", "Mill", 1880, 1900)
    tab = vi.open_tab("/desk/{id}")
    button = each(
      "Send an answer",
      "Report nothing found",
      "Log a search of Day book",
      "Log another source",
      "Edit notes on Map",
    )

    tab.click(button)
    tab.press_in(css("textarea"), "escape")
    expect tab.count(css("dialog")) == 0

    tab.click(button)
    tab.type(css("textarea"), "An hour's work")
    tab.press("escape")
    tab.click("Keep writing")
    expect tab.value(css("textarea")) == "An hour's work"
    tab.press("escape")
    tab.click("Discard it")
    expect tab.count(css("dialog")) == 0
  })
}
