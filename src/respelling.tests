// These start the server on what earlier releases saved. test/old_data/record.mjs says what's
// there.
import test_tabs { css }
import extra/data_table { Query }
import server/scenarios { TestClient, checkpoint, kill, program_is_running, start, wait }
import ../share/years { Years }
import ./desk { Tray }
import ./helpers/archive { index_lines, revise, shelve }
import ./helpers/inquiries { ask_about, reply_to }
import ./helpers/rows { mill_inquiry, mill_ledger }
import ./helpers/users { signed_in }
import ./indexing
import ./main { play_on }
import ./people
import ./research
import ./search { Search }
import ./state
import ./unindexed

const first_release_0: [u8] = embed "../test/old_data/first_release.0"
const first_release_1: [u8] = embed "../test/old_data/first_release.1"
const before_respelling_0: [u8] = embed "../test/old_data/before_respelling.0"
const before_respelling_1: [u8] = embed "../test/old_data/before_respelling.1"
const shared_name_0: [u8] = embed "../test/old_data/shared_name.0"
const shared_name_1: [u8] = embed "../test/old_data/shared_name.1"

fn journal(first: [u8], second: [u8]) -> List<(Str, [u8])> {
  [("data/state.0", first), ("data/state.1", second)]
}

// The oldest comes first.
fn all_inquiries(staff: TestClient) -> List<desk.Summary> {
  Tray.all
    .flat_map(tray => staff.send(Server.desk.list(tray, Query {})).inquiries.rows)
    .sorted_by(it => it.asked_at)
}

// Returns a line for each inquiry, with its status, the size of its history and what it returned
// for.
fn histories(staff: TestClient) -> List<Text> {
  all_inquiries(staff).map(it => {
    history = staff.send(Server.research.dossier(it.id)).history
    titles =
      history.filter_map(event => if event.step is :returned(title) { some(title) } else { none })
    Text("{it.subject}: {it.status.name} {history.size} {titles.join(", ")}".trim())
  })
}

test "an upgrade brings back just the waiting inquiries that gain a lead, once and with no mail"
    with scenarios {
  play_on(journal(before_respelling_0, before_respelling_1), () => {
    since = checkpoint()
    simulate(() => start([]))
    expected: List<Text> = [
      "Water-Mill: returned 2 Rate book",
      "Water-Mill: withdrawn 2",
      "Forge: waiting 1",
      "Toll\u{2011}House: waiting 1",
      "Glebe Farm: returned 2 Register",
      "Inn: open 3",
    ]
    admin = signed_in("admin")
    expect histories(admin) == expected
    wait(1h)
    expect since.outgoing_calls("MAIL").is_empty()

    // Its lead is still one that the former spelling would have missed.
    reply_to(admin, all_inquiries(admin)[0].id, :nothing_found)
    kill()
    start([])
    expect histories(admin) == [Text("Water-Mill: waiting 3 Rate book")] + expected[1..]
  })
}

test "the first release's subjects match without their invisible marks" with scenarios {
  play_on(journal(first_release_0, first_release_1), () => {
    start([])
    admin = signed_in("admin")
    expect histories(admin)
      == ["Black\u{ad}smiths: returned 2 Day book", "Wheel\u{ad}wrights: waiting 1"]
    _ = shelve(admin, "Ledger", "Wheelwrights", 1800, 1900)
    expect histories(admin)[1] == "Wheel\u{ad}wrights: returned 2 Ledger"
    id = ask_about(admin, "Rose Cottage", 1850, 1860)
    expect admin.send(Server.research.dossier(id)).leads.map(it => it.title) == ["Map"]
  })
}

test "twin spellings, flags and invitations from before the respelling still work"
    with scenarios, test_tabs {
  play_on(journal(before_respelling_0, before_respelling_1), () => {
    start([])
    admin = signed_in("admin")
    expect admin.send(Server.unindexed.list())
        .map(it => "{it.name} {it.source_count} {it.inquiry_count}")
      == ["Forge 1 1", "Inn 0 1", "Toll-House 1 1", "Water\u{2011}Mill 1 1"]
    expect all_inquiries(admin).map(it => it.lead_count) == [1, 1, 1, 1, 1, 0]
    parish = admin.send(Server.indexing.list())[1].id
    revise(admin, parish, (edit it) => it.other_names.push("Ashby"))
    expect index_lines(admin) == ["Glebe\u{2010}Farm < St Marys", "St Marys = Ashby"]

    tab = admin.open_tab("/desk/{all_inquiries(admin)[5].id}")
    tab.click("Send an answer")
    expect tab.texts(css("dialog .letter p")) == ["Or Hall?", "Or Hill?"]

    everyone = admin.send(Server.people.list())
    admin.send(Server.people.set_disabled(everyone[0].id, true))
    expect admin.send(Server.people.list()).map(it => (it.email, it.is_invited, it.is_disabled))
      == [
        ("edith@example.com", false, true), ("cy@example.com", true, false),
        ("admin@example.com", false, false),
      ]
  })
}

test "the server doesn't start if two entries share a name, and says which" with scenarios {
  play_on(journal(shared_name_0, shared_name_1), () => {
    since = checkpoint()
    start([])
    wait(5s)
    expect since.exit_codes() == [1] and not program_is_running()
    expect since.was_logged("is a name of both “Water-Mill”")
      and since.was_logged("and “Corn Mill”")
  })
}

// ## On drawn data

// Names that have the same number were the same, or are now.
table Name | typed: Str          | former: Int | now: Int {
  hyphen   | "Water-Mill"        | 1           | 1
  spaced   | "the water mill"    | 1           | 1
  pasted   | "Water\u{2011}Mill" | 2           | 1
  marked   | "Wa\u{ad}ter Mill"  | 3           | 1
  joined   | "Watermill"         | 4           | 2
  parish   | "St Mary's"         | 5           | 3
  accented | "St Mary´s"         | 6           | 3
}

// `Subject.new` would drop the invisible mark, which the first release kept.
fn Name.upgraded(self) -> Subject {
  Subject { name: @typed, match_key: Subject(@typed).match_key }
}

// `is_searched` is for all of the inquiries.
data Book { names: (Name, Name), is_searched: Bool, is_too_early: Bool }

type Books = List<Book> where it.size <= 4

// The index has the first of `entries` as a part of the second.
test "an inquiry has a new lead just when a source covers it now, and didn't" (
  books: Books,
  entries: (Name, Name)?,
) {
  var db = State {}
  if entries is some((part, whole)) and part.now != whole.now {
    db.index.put("whole", IndexEntry { heading: whole.upgraded() })
    db.index.put("part", IndexEntry { heading: part.upgraded(), part_of: "whole" })
  }

  for i, book in books {
    subjects = [book.names.0.upgraded(), book.names.1.upgraded()]
    years = Years { first: 1800, last: if book.is_too_early { 1879 } else { 1880 } }
    db.sources.put("{i}", Source { ..mill_ledger(), subjects, years })
  }

  var expected = Map<Text, List<Text>>()
  for asked in Name.all {
    db.inquiries.put(asked.name, Private("ann", Inquiry {
      ..mill_inquiry(:waiting),
      subject: asked.upgraded(),
    }))

    for i, book in books {
      if book.is_searched {
        db.searches.put((asked.name, "{i}"), Search {
          volunteer_id: "vi",
          searched_at: Moment.epoch(),
        })
      }

      is_new = is_covered(book, asked, entries, it => it.now)
        and not is_covered(book, asked, entries, it => it.former)
      if is_new and not book.is_searched and not book.is_too_early {
        expected.get_or_insert(asked.name, []).push("{i}")
      }
    }
  }

  found = new_leads(db)
  expect found.size == expected.size
  for (id, source_id) in found { expect expected.get(id)?.has(source_id) == true }
}

fn is_covered(book: Book, asked: Name, entries: (Name, Name)?, key: fn(Name) -> Int) -> Bool {
  [book.names.0, book.names.1].any(
    held => key(held) == key(asked)
      or (entries is some((part, whole))
        and part.now != whole.now
        and key(asked) == key(part)
        and key(held) == key(whole))
  )
}
