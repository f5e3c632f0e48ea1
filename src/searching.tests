import tasks
import test_tabs { css }
import server/scenarios { checkpoint, wait }
import ./asking
import ./catalog { Details }
import ./helpers/archive { ledger, shelve }
import ./helpers/inquiries {
  ask_about, history_of, reply_to, search_in_vain, status_of, strike_out_search,
}
import ./helpers/users { joined, signed_in, volunteer }
import ./main { play }
import ./research
import ./subjects { SubjectName }

with scenarios

test "a searched source stops being a lead, for that inquiry alone" with test_tabs {
  play(() => {
    (vi, ann) = (volunteer("vi"), joined("ann"))
    (id, other_id) = (ask_about(ann, "Mill", 1880, 1900), ask_about(ann, "Mill", 1880, 1900))
    _ = (shelve(vi, "Day book", "Mill", 1880, 1890), shelve(vi, "Rate book", "Mill", 1880, 1881))

    tab = vi.open_tab("/desk/{id}")
    tab.click("Log a search of Rate book")
    tab.click("Found something")
    tab.type("Private notes", "See folio 12")
    tab.click("Save search")
    expect tab.texts(css("#leads .entry-title")) == ["Day book"]
    expect tab.texts(css("#searches :is(.entry-title, .badge, .private-note, .byline small)"))
      == ["Rate book", "Found something", "See folio 12", "vi, Mar 1, 2027"]
    expect vi.send(Server.research.dossier(other_id)).leads.size == 2

    tab.visit("/desk")
    expect tab.texts(css("tbody td:nth-child(5)")) == ["1", "0"]
    expect tab.texts(css("tbody td:nth-child(6)")) == ["1", "2"]
  })
}

test "a volunteer follows a hunch to a source on another subject" with test_tabs {
  play(() => {
    vi = volunteer("vi")
    _ = shelve(vi, "School log", "School", 1880, 1890)
    tab = vi.open_tab("/desk/{ask_about(joined("ann"), "Mill", 1880, 1900)}")
    tab.click("Log another source")
    tab.type("Source", "sch")
    tab.click("School log, 1880–1890 · School")
    tab.click("Save search")
    expect tab.texts(css("#searches :is(.entry-title, .badge)")) == ["School log", "Nothing there"]
  })
}

test "a hunch can be followed to the oldest volume of a long run" with test_tabs {
  play(() => {
    vi = volunteer("vi")
    for year in 1850..1910 { _ = shelve(vi, "Parish magazine", "Church", year, year) }
    tab = vi.open_tab("/desk/{ask_about(joined("ann"), "Mill", 1880, 1900)}")
    tab.click("Log another source")
    tab.type("Source", "magazine 1850")
    tab.click("Parish magazine, 1850 · Church")
    tab.click("Save search")
    expect tab.texts(css("#searches .entry-heading small")) == ["Ledger · 1850"]
  })
}

test "two sources with one title and span are told apart by their places and subjects"
    with test_tabs {
  play(() => {
    vi = volunteer("vi")
    _ = shelve(vi, "Census", "Norton", 1851, 1851, shelf: "Box 1")
    _ = shelve(vi, "Census", "Ashby", 1851, 1851, shelf: "Box 2")
    tab = vi.open_tab("/desk/{ask_about(joined("ann"), "Ashby", 1850, 1860)}")
    tab.click("Log another source")
    tab.type("Source", "census")
    nortons = "Census, 1851 · Box 1 · Norton"
    expect tab.texts(css("[role=option]")) == ["Census, 1851 · Box 2 · Ashby", nortons]
    tab.type("Source", "census norton")
    expect tab.texts(css("[role=option]")) == [nortons]
    tab.click(nortons)
    tab.click("Save search")
    expect tab.texts(css("#searches .entry-heading small")) == ["Ledger · 1851 · Box 1"]
    expect tab.texts(css("#leads .entry-heading small")) == ["Ledger · 1851 · Box 2"]
  })
}

test "a source is found by its last subject, and it's said when more match than are offered"
    with test_tabs {
  play(() => {
    vi = volunteer("vi")
    names: List<SubjectName> =
      List.filled_by(50, i => if i == 49 { "Ivy Cottage" } else { "Barn {i}" })
    oldest = vi.send(Server.catalog.add(Details {
      ..ledger("Photograph", "Barn", 1900, 1910),
      subjects: names,
    }))

    for i in 0..50 { _ = shelve(vi, "Photograph", "House {i}", 1900, 1910) }
    id = ask_about(joined("ann"), "Mill", 1880, 1900)
    tab = vi.open_tab("/desk/{id}")
    tab.click("Log another source")
    for (typed, count, has_more) in [
      ("photograph", 50, true), ("house", 50, false), ("photograph ivy", 1, false),
    ] {
      tab.type("Source", typed)
      expect tab.count(css("[role=option]")) == count
      expect tab.has_text(css("dialog"), "More sources match") == has_more
    }

    tab.click("Photograph, 1900–1910 · Barn 0; Barn 1; Barn 2; …")
    tab.click("Save search")
    expect vi.send(Server.research.dossier(id)).searches.map(it => it.source.id) == [oldest]
  })
}

// The one thing that tells a source from its twins.
type Difference = title | place | subject(Position)

type Position = Int where 0 <= it <= 49

type Differences = List<Difference> where 2 <= it.size <= 4

fn twin(difference: Difference, word: Str) -> Details {
  var details = Details {
    ..ledger("Census", "Barn", 1851, 1851),
    subjects: List.filled_by(50, i => "Barn {i}"),
  }

  match difference {
    :title => details.title = "Census {word}"
    :place => details.shelf = "Box {word}"
    :subject(position) => details.subjects[position] = "{word} Cottage"
  }

  details
}

test "whatever tells a source from its twins finds it, and the one that's picked is logged" (
  differences: Differences,
) with test_tabs {
  set_time_limit(5m)
  play(() => {
    (vi, ann) = (volunteer("vi"), joined("ann"))
    words = ["Ivy", "Holly", "Yew", "Elm"]
    ids = List.filled_by(
      differences.size,
      i => vi.send(Server.catalog.add(twin(differences[i], words[i]))),
    )
    for is_by_word in [true, false] {
      id = ask_about(ann, "Mill", 1880, 1900)
      tab = vi.open_tab("/desk/{id}")
      for i in 0..ids.size {
        tab.click("Log another source")
        tab.type("Source", if is_by_word { "1851 {words[i]}" } else { "census" })
        count = if is_by_word { 1 } else { ids.size }
        expect tab.count(css("[role=option]")) == count

        // The newest is offered first.
        tab.click(css("[role=option]:nth-of-type({max(1, count - i)})"))
        tab.click("Save search")
        expect vi.send(Server.research.dossier(id)).searches.map(it => it.source.id) == ids[..=i]
      }
    }
  })
}

test "a long title and place don't push a choice's subjects out of sight" with test_tabs {
  play(() => {
    vi = volunteer("vi")
    _ = shelve(vi, "Census ".repeat(21), "Norton", 1851, 1851, shelf: "Box".repeat(66))
    tab = vi.open_tab("/desk/{ask_about(joined("ann"), "Ashby", 1850, 1860)}")
    tab.resize(each(390, 1280), 800)
    tab.click("Log another source")
    tab.type("Source", "census")
    expect not tab.overflows_horizontally(css("[role=option]"))
      and not tab.overflows_horizontally(css("[role=listbox]"))
  })
}

test "of three volunteers who log the same search at once, one succeeds" {
  play(() => {
    staff = ["vi", "wes", "xan"].map(name => volunteer(name))
    (id, book) = (
      ask_about(joined("ann"), "Mill", 1880, 1900),
      shelve(staff[0], "Day book", "Mill", 1880, 1890),
    )
    replies =
      tasks.map_index(3, i => staff[i].post_call(Server.searching.log(id, book, Findings {})))
    expect replies.count(reply => reply.status() == 200) == 1
    expect replies.count(reply => reply.contains("has already logged")) == 2
  })
}

test "a volunteer who is beaten to a search is told, and keeps their notes" with test_tabs {
  play(() => {
    (vi, wes) = (volunteer("vi"), volunteer("wes"))
    (id, book) =
      (ask_about(joined("ann"), "Mill", 1880, 1900), shelve(vi, "Day book", "Mill", 1880, 1890))
    tab = vi.open_tab("/desk/{id}")
    tab.click("Log a search of Day book")
    tab.type("Private notes", "An hour's work")
    search_in_vain(wes, id, book)
    wait(15s)
    tab.click("Save search")
    expect tab.has_text(css("dialog"), "wes has already logged a search")
    expect tab.value("Private notes") == "An hour's work"
  })
}

test "a volunteer amends their notes, and striking the search out restores the lead"
    with test_tabs {
  play(() => {
    (vi, ann) = (volunteer("vi"), joined("ann"))
    id = ask_about(ann, "Mill", 1880, 1900)
    search_in_vain(vi, id, shelve(vi, "Day book", "Mill", 1880, 1890))
    search_in_vain(vi, id, shelve(vi, "Roll", "Chapel", 1880, 1890))
    reply_to(vi, id, :nothing_found)
    tab = vi.open_tab("/desk/{id}")
    tab.click("Strike out the search of Roll")
    tab.click("Strike it out")
    expect status_of(ann, id) is :waiting

    tab.click("Edit notes on Day book")
    tab.type("Private notes", "Only skimmed")
    tab.click("Save notes")
    expect tab.texts(css(".private-note")) == ["Only skimmed"]
    tab.click("Strike out the search of Day book")
    tab.click("Strike it out")
    expect tab.texts(css("#leads .entry-title")) == ["Day book"] and status_of(ann, id) is :returned
  })
}

test "only its volunteer or an admin can change a search, and nobody once it's withdrawn"
    with test_tabs {
  play(() => {
    (vi, wes, ann) = (volunteer("vi"), volunteer("wes"), joined("ann"))
    (id, book) = (ask_about(ann, "Mill", 1880, 1900), shelve(vi, "Day book", "Mill", 1880, 1890))
    vi.send(Server.searching.log(id, book, Findings {}))
    amending = Server.searching.amend(id, book, Edit.of(Findings {}, Findings { text: "Torn" }))
    striking = Server.searching.strike_out(id, book, Seen.of(Findings {}))
    expect wes.open_tab("/desk/{id}").count(css("#searches button")) == 0
    expect wes.send(amending) fails e and e.kind is :forbidden
    expect wes.send(striking) fails e and e.kind is :forbidden

    _ = signed_in("admin").send(amending)
    expect vi.send(striking) fails e and e.code == "changed_elsewhere"

    ann.send(Server.asking.withdraw(id))
    expect vi.open_tab("/desk/{id}").count(css("#searches button")) == 0
    expect vi.send(amending) fails e and e.message.contains("withdrawn")
    expect vi.send(striking) fails e and e.message.contains("withdrawn")
  })
}

test "striking out a search brings an inquiry back only if its source matches, with no mail" {
  play(() => {
    (vi, ann) = (volunteer("vi"), joined("ann"))
    roll = shelve(vi, "Roll", "Chapel", 1850, 1860)
    day_book = shelve(vi, "Day book", "Forge", 1850, 1860)
    id = ask_about(ann, "Forge", 1850, 1860)
    search_in_vain(vi, id, roll)
    search_in_vain(vi, id, day_book)
    reply_to(vi, id, :nothing_found)
    wait(1m)
    since = checkpoint()

    strike_out_search(vi, id, roll)
    expect status_of(ann, id) is :waiting
    expect ann.send(Server.asking.one(id)).checked.map(it => it.title) == ["Day book"]

    strike_out_search(vi, id, day_book)
    expect status_of(ann, id) is :returned
    expect history_of(ann, id) == ["report", "back for Day book"]
    expect ann.send(Server.asking.one(id)).checked.is_empty()
    wait(1m)
    expect since.outgoing_calls("MAIL").is_empty()
  })
}
