import calls
import tasks
import test_tabs { css, open_tab }
import server/scenarios { becomes_true, kill, start }
import ./asking
import ./catalog
import ./helpers/archive { fill_in_source, ledger, shelve }
import ./helpers/inquiries {
  ask_about, left_waiting, reply_to, search_in_vain, seen_now, status_of,
}
import ./helpers/users { join_by_form, joined, sign_in_by_form, volunteer }
import ./main { play }
import ./replies
import ./returns
import ./subjects { SubjectName }

with scenarios

test "a new source brings back just the waiting inquiries that share its subject and a year" {
  play(() => {
    (vi, ann) = (volunteer("vi"), joined("ann"))
    ids = [
      left_waiting(ann, vi, "Mill", 1870, 1880),
      left_waiting(ann, vi, "the MILL", 1900, 1910),
      left_waiting(ann, vi, "Mill", 1870, 1879),
      left_waiting(ann, vi, "Mill", 1901, 1910),
      left_waiting(ann, vi, "Chapel", 1880, 1900),
      left_waiting(ann, vi, "Mill", 1880, 1900),
      left_waiting(ann, vi, "Mill", 1880, 1900),
      ask_about(ann, "Mill", 1880, 1900),
    ]
    ann.send(Server.asking.withdraw(ids[5]))
    reply_to(vi, ids[6], :answer)
    kill()
    start([])
    _ = shelve(vi, "Day book", "Mill", 1880, 1900)
    expect ids.map(id => status_of(ann, id))
      == [:returned, :returned, :waiting, :waiting, :waiting, :withdrawn, :answered, :open]
  })
}

test "a subject that was pasted with an invisible mark still comes back" {
  play(() => {
    (vi, ann) = (volunteer("vi"), joined("ann"))
    id = left_waiting(ann, vi, "Rose Cottage\u{200e}", 1880, 1900)
    _ = shelve(vi, "Deeds", "Rose Cottage", 1880, 1900)
    expect status_of(ann, id) is :returned
  })
}

test "a source brings back an inquiry whose hyphen, quotes or apostrophe only look the same"
    with test_tabs {
  (asked, cataloged): (SubjectName, SubjectName) = each(
    ("Water-Mill", "Water\u{2011}Mill"),
    ("Water-Mill", "Water\u{2010}Mill"),
    ("Water-Mill", "Water\u{2012}Mill"),
    ("Water-Mill", "Water\u{2015}Mill"),
    ("Water-Mill", "Water\u{2212}Mill"),
    ("Water-Mill", "„Water Mill“"),
    ("Water-Mill", "«Water Mill»"),
    ("St Marys", "St Mary\u{2bc}s"),
    ("St Marys", "St Mary`s"),
    ("St Marys", "St Mary´s"),
    ("St Marys", "St Mary\u{61c}s"),
  )
  play(() => {
    (vi, ann) = (volunteer("vi"), joined("ann"))
    id = left_waiting(ann, vi, asked, 1850, 1860)
    tab = vi.open_tab("/catalog/new")
    fill_in_source(tab, "Rate book", [cataloged], 1800, 1900)
    expect tab.texts(css("#returning li")) == ["{asked}, 1850–1860, from ann"]
    tab.click("Add to the catalog")
    expect status_of(ann, id) is :returned
    expect vi.send(Server.catalog.list())[0].details.subjects == [cataloged.replace("\u{61c}", "")]
  })
}

test "a volunteer sees whom a donation will bring back, and then so does the asker" with test_tabs {
  play(() => {
    (vi, ann) = (volunteer("vi"), joined("ann"))
    _ = (ask_about(ann, "Chapel", 1880, 1900), left_waiting(ann, vi, "Mill", 1700, 1750))
    id = left_waiting(ann, vi, "Mill", 1880, 1900)
    (home, office) = (ann.open_tab("/inquiries/{id}"), vi.open_tab("/catalog/new"))
    fill_in_source(office, "Day book", ["Chapel", "Mill"], 1890, 1920)
    expect office.texts(css("#returning li")) == ["Mill, 1880–1900, from ann"]
    office.click("Add to the catalog")

    office.visit("/desk")
    expect office.texts(css("tbody :is(a, .badge)")) == ["Mill", "Back on the desk", "Chapel"]
    expect becomes_true(
      15s,
      () => home.is_visible("Came back to the desk on Mar 1, 2027, for “Day book”."),
    )
  })
}

test "each form says what it will bring back, or what it needs to know first" with test_tabs {
  play(() => {
    vi = volunteer("vi")
    _ = left_waiting(joined("ann"), vi, "Mill", 1850, 1860)
    (tab, preview) = (vi.open_tab("/catalog/new"), css("#returning p"))
    expect tab.texts(css("#returning h2")) == ["What it will bring back"]
    expect tab.texts(preview)
      == ["Give its subjects and years, to see which waiting inquiries will return to the desk."]
    fill_in_source(tab, "Day book", ["Mill"], 1861, 1870)
    expect tab.texts(preview) == ["This isn't a new lead for any waiting inquiry."]
    tab.type("From year", "1860")
    expect tab.texts(preview) == ["Mill, 1850–1860, from ann"]

    tab.visit("/subjects/new")
    expect tab.texts(css("#returning h2")) == ["What it will bring back"]
    expect tab.texts(preview)
      == ["Give its names, to see which waiting inquiries will return to the desk."]
    tab.type("Heading", "Mill")
    expect tab.texts(preview) == ["This gives no waiting inquiry a new lead."]
  })
}

test "a source that was searched in vain doesn't bring an inquiry back, but the next one does" {
  play(() => {
    (vi, ann) = (volunteer("vi"), joined("ann"))
    id = left_waiting(ann, vi, "Mill", 1880, 1900)
    search_in_vain(vi, id, shelve(vi, "Day book", "Mill", 1880, 1900))
    reply_to(vi, id, :nothing_found)
    _ = shelve(vi, "Roll", "Chapel", 1880, 1900)
    expect vi.send(Server.returns.bring_back(id)) fails e and e.message.contains("No unsearched")
    expect status_of(ann, id) is :waiting
    _ = shelve(vi, "Second day book", "Mill", 1880, 1900)
    expect status_of(ann, id) is :returned
  })
}

test "a donation that races a report and a withdrawal is never missed, and revives nothing" {
  play(() => {
    (vi, wes, ann) = (volunteer("vi"), volunteer("wes"), joined("ann"))
    (kept, dropped) =
      (ask_about(ann, "Mill", 1880, 1900), left_waiting(ann, vi, "Mill", 1880, 1900))
    report = Server.replies.send(seen_now(vi, kept), :nothing_found, "Sorry.")
    first = each(0..3)
    _ = tasks.map_index(3, i => match (first + i) % 3 {
      0 => vi.post_call(report)
      1 => ann.post_call(Server.asking.withdraw(dropped))
      else => wes.post_call(Server.catalog.add(ledger("Day book", "Mill", 1880, 1900)))
    })

    expect status_of(ann, kept) is :open | :returned
    expect status_of(ann, dropped) is :withdrawn
  })
}

test "the example in README.md runs as it's shown" with test_tabs {
  play(() => {
    (home, office) = (open_tab("/", browser: "private"), open_tab("/"))
    join_by_form(home, "Ann")
    home.click("Ask a question")
    home.type("Subject", "Mill")
    home.type("From year", "1850")
    home.type("To year", "1860")
    home.type("Your question", "Who was the miller?")
    home.click("Send inquiry")

    sign_in_by_form(office, "admin", "a-password")
    office.click("Mill")
    office.click("Report nothing found")
    office.click("Send")
    expect becomes_true(15s, () => home.texts(css(".eyebrow .badge")) == ["Nothing found so far"])

    office.click("Catalog")
    office.click("Add a source")
    fill_in_source(office, "Mill ledger", ["Mill"], 1855, 1870)
    expect office.texts(css("#returning li")) == ["Mill, 1850–1860, from Ann"]
    office.click("Add to the catalog")

    office.click("Desk")
    expect office.texts(css("tbody :is(a, .badge)")) == ["Mill", "Back on the desk"]
    office.click("Mill")
    expect office.texts(css("#leads .entry-title")) == ["Mill ledger"]
    expect becomes_true(
      15s,
      () => home.is_visible("Came back to the desk on Mar 1, 2027, for “Mill ledger”."),
    )
  })
}
