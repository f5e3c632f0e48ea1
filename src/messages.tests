import calls { Edit }
import tasks
import test_tabs { BrowserTab, css }
import server/scenarios { TestClient, anonymous, checkpoint, kill, move_clock, start, wait }
import ../share/years { Years }
import ./asking
import ./catalog
import ./helpers/archive { enter, revise, shelve }
import ./helpers/inquiries {
  ask_about, left_waiting, reply_to, search_in_vain, seen_now, status_of, write_again,
}
import ./helpers/users { joined, signed_in, volunteer }
import ./main { play }
import ./refiling { Filing }
import ./replies
import ./searching { Findings }

with scenarios

fn messages_on(asker: TestClient, id: Str) -> List<Text> {
  asker.send(Server.asking.one(id)).history
    .filter_map(it => if it.step is :message(text) { some(Text(text)) } else { none })
}

test "a message is sent once, and both sides see it after the question" with test_tabs {
  play(() => {
    (vi, ann) = (volunteer("vi"), joined("ann"))
    id = ask_about(ann, "Rose Cottage", 1850, 1860)
    wait(24h)
    (home, office) = (ann.open_tab("/inquiries/{id}"), vi.open_tab("/desk/{id}"))
    since = checkpoint()
    home.click("Add a message")
    home.type("Your message", "Her maiden name was Tapsell.")
    home.set_network(each(:ok, :lost_reply(1)))
    home.click("Send")
    wait(1m)
    for (tab, asker) in [(home, "You"), (office, "ann")] {
      expect tab.texts(css("h1")) == ["Rose Cottage, 1850–1860"] and tab.count(css("dialog")) == 0
      expect tab.texts(css(".letter > *")) == [
        "{asker} asked on Mar 1, 2027",
        "Who was there?",
        "{asker} wrote on Mar 2, 2027",
        "Her maiden name was Tapsell.",
      ]
    }

    expect ["ann", "vi", "admin"].all(
      name => since.outgoing_calls("MAIL {name}@example.com").is_empty()
    )
  })
}

test "a message isn't blank or too long, and an inquiry takes ten" with test_tabs {
  play(() => {
    ann = joined("ann")
    id = ask_about(ann, "Mill", 1880, 1900)
    tab = ann.open_tab("/inquiries/{id}")
    tab.click("Add a message")
    for text in ["   ", "é".repeat(2_001)] {
      tab.type("Your message", text)
      tab.click("Send")
      expect tab.is_visible("Write a message of up to 2,000 characters.")
    }

    expect messages_on(ann, id).is_empty()
    tab.type("Your message", "é".repeat(2_000))
    tab.click("Send")
    for _ in 0..9 { write_again(ann, id, "And another thing.") }
    full = ann.send(Server.asking.one(id))
    expect write_again(ann, id, "One more.") fails e and e.message.contains("already sent 10")
    expect ann.send(Server.asking.one(id)) == full
    expect messages_on(ann, id) == ["é".repeat(2_000)] + List.filled(9, Text("And another thing."))

    tab.reload()
    expect tab.is_disabled("Add a message") and tab.has_text(css(".next-step"), "sent 10 messages")
  })
}

test "a stray Escape doesn't lose a message" with test_tabs {
  play(() => {
    ann = joined("ann")
    tab = ann.open_tab("/inquiries/{ask_about(ann, "Mill", 1880, 1900)}")
    tab.click("Add a message")
    tab.type("Your message", "Was it Hale?")
    tab.press("escape")
    tab.click("Keep writing")
    expect tab.value("Your message") == "Was it Hale?"
  })
}

test "of many messages that are sent at once, just ten are kept" {
  play(() => {
    ann = joined("ann")
    id = ask_about(ann, "Mill", 1880, 1900)
    statuses = tasks.map_index(14, _ => ann.post_call(Server.messages.send(id, "Hale?")).status())
    expect statuses.sorted() == List.filled(10, 200) + List.filled(4, 400)
    expect messages_on(ann, id).size == 10
  })
}

test "only its asker can send a message" {
  play(() => {
    (vi, ann) = (volunteer("vi"), joined("ann"))
    id = ask_about(ann, "Mill", 1880, 1900)
    for other in [joined("bo"), copy vi, signed_in("admin")] {
      expect write_again(other, id, "Hale?") fails e and e.kind is :not_found
    }

    expect write_again(anonymous(), id, "Hale?") fails e and e.kind is :signed_out
    expect messages_on(ann, id).is_empty()
  })
}

test "a message is refused once the inquiry is answered or withdrawn, and its text stays"
    with test_tabs {
  play(() => {
    (vi, ann) = (volunteer("vi"), joined("ann"))
    id = ask_about(ann, "Mill", 1880, 1900)
    tab = ann.open_tab("/inquiries/{id}")
    tab.click("Add a message")
    tab.type("Your message", "Was it Hale?")
    ending = each("answered", "withdrawn")
    if ending == "answered" {
      reply_to(vi, id, :answer)
    } else {
      ann.send(Server.asking.withdraw(id))
    }

    wait(15s)
    tab.click("Send")
    expect tab.has_text(css("dialog"), "been {ending}.")
      and tab.value("Your message") == "Was it Hale?"
    tab.click("Cancel")
    expect not tab.is_visible("Add a message") and messages_on(ann, id).is_empty()
  })
}

// ## On the desk

test "an inquiry that's on the desk keeps its place, and the search reads its messages"
    with test_tabs {
  play(() => {
    (vi, ann) = (volunteer("vi"), joined("ann"))
    _ = ask_about(joined("bo"), "Mill", 1800, 1810)
    id = ask_about(ann, "Rose Cottage", 1850, 1860)
    _ = shelve(vi, "Rate book", "Rose Cottage", 1840, 1870)
    write_again(ann, id, "Her maiden name was Tapsell.")
    write_again(ann, id, "It was a bakery then.")
    tab = vi.open_tab("/desk")
    expect tab.texts(css("tbody :is(a, .badge)")) == ["Mill", "Rose Cottage", "Asker wrote again"]
    expect status_of(ann, id) is :open
    tab.type(css("[type=search]"), each("tapsell", "bakery ROSE maiden"))
    wait(2s)
    expect tab.texts(css("tbody a")) == ["Rose Cottage"]
  })
}

test "a message brings back a waiting inquiry that has a lead, and its searches still count"
    with test_tabs {
  play(() => {
    (vi, ann) = (volunteer("vi"), joined("ann"))
    _ = ask_about(joined("bo"), "Mill", 1800, 1810)
    _ = shelve(vi, "Rate book", "Rose Cottage", 1840, 1870)
    census = shelve(vi, "Census", "Rose Cottage", 1840, 1870)
    id = ask_about(ann, "Rose Cottage", 1850, 1860)
    search_in_vain(vi, id, census)
    reply_to(vi, id, :nothing_found)
    wait(1m)
    since = checkpoint()
    write_again(ann, id, "It was a bakery then.")
    wait(1m)
    expect since.outgoing_calls("MAIL ann@example.com").is_empty()

    office = vi.open_tab("/desk")
    expect office.texts(css("tbody :is(a, .badge)"))
      == ["Rose Cottage", "Back on the desk", "Asker wrote again", "Mill"]
    office.click("Rose Cottage")
    expect office.texts(css("#leads .entry-title")) == ["Rate book"]
    home = ann.open_tab("/inquiries/{id}")
    expect home.texts(css("#checked .entry-title")) == ["Census"]
    expect home.texts(css("#correspondence p")) == [
      "Who was there?",
      "With our compliments.",
      "It was a bakery then.",
      "Came back to the desk on Mar 1, 2027, for “Rate book”.",
    ]
  })
}

test "a waiting inquiry with no lead takes a message, and waits until it has one" {
  play(() => {
    (vi, ann) = (volunteer("vi"), joined("ann"))
    id = left_waiting(ann, vi, "Mill", 1880, 1900)
    write_again(ann, id, "Was it Hale?")
    expect status_of(ann, id) is :waiting and messages_on(ann, id) == ["Was it Hale?"]
    _ = shelve(vi, "Day book", "Mill", 1880, 1900)
    expect status_of(ann, id) is :returned and messages_on(ann, id) == ["Was it Hale?"]
  })
}

test "a waiting inquiry can be told again that there's nothing, once for each time it's written to"
    with test_tabs {
  play(() => {
    (vi, ann) = (volunteer("vi"), joined("ann"))
    id = left_waiting(ann, vi, "Flood", 1850, 1860)
    tab = vi.open_tab("/desk/{id}")
    expect reply_to(vi, id, :nothing_found) fails e and e.message.contains("already been told")
    expect not tab.is_visible("Report nothing found")
    write_again(ann, id, "It was 1852.")
    expect is_flagged(vi, id) and status_of(ann, id) is :waiting

    wait(1m)
    since = checkpoint()
    tab.click("Report nothing found")
    tab.type("Your report", "Still nothing, I'm afraid.")
    tab.click("Send")
    wait(1m)
    expect not is_flagged(vi, id) and status_of(ann, id) is :waiting
    expect since.outgoing_calls("MAIL ann@example.com").size == 1
    expect ann.open_tab("/inquiries/{id}").texts(css(".report p"))
      == ["With our compliments.", "Still nothing, I'm afraid."]
    expect reply_to(vi, id, :nothing_found) fails e and e.message.contains("already been told")
    expect not tab.is_visible("Report nothing found")

    write_again(ann, id, "Or 1853.")
    wait(15s)
    tab.click("Mark as read")
    expect tab.is_visible("Report nothing found")
    reply_to(vi, id, :nothing_found)
    expect reply_to(vi, id, :nothing_found) fails e and e.message.contains("already been told")
    _ = shelve(vi, "Diary", "Flood", 1852, 1852)
    expect status_of(ann, id) is :returned
  })
}

// ## The flag

fn is_flagged(staff: TestClient, id: Str) -> Bool {
  staff.send(Server.research.dossier(id)).unread is not none
}

fn reading_now(staff: TestClient, id: Str) -> Seen<Reading> {
  Seen.of(staff.send(Server.research.dossier(id)).unread else panic("it isn't flagged"))
}

test "marking as read only clears the flag, and the asker can't tell" with test_tabs {
  play(() => {
    (vi, ann) = (volunteer("vi"), joined("ann"))
    _ = ask_about(joined("bo"), "Mill", 1800, 1810)
    id = ask_about(ann, "Rose Cottage", 1850, 1860)
    book = shelve(vi, "Rate book", "Rose Cottage", 1840, 1870)
    write_again(ann, id, "Her maiden name was Tapsell.")
    (home, office) = (ann.open_tab("/inquiries/{id}"), vi.open_tab("/catalog/{book}"))
    (screen, sent, answer) = (home.screen(), ann.send(Server.asking.mine()), seen_now(vi, id))
    expect office.is_visible("Asker wrote again") and not home.is_visible("Asker wrote again")
    office.click("Rose Cottage, 1850–1860")
    expect office.is_visible("Asker wrote again")
    office.click("Mark as read")
    expect not office.is_visible("Asker wrote again") and not office.is_visible("Mark as read")
    office.click("Desk")
    expect office.texts(css("tbody :is(a, .badge)")) == ["Mill", "Rose Cottage"]
    home.reload()
    expect home.screen() == screen and ann.send(Server.asking.mine()) == sent
    expect seen_now(vi, id).value == answer.value

    write_again(ann, id, "It was a bakery then.")
    expect is_flagged(vi, id)
    reply_to(vi, id, :answer)
    expect not is_flagged(vi, id)
    expect write_again(ann, id, "Thank you.") fails e and e.message.contains("been answered")
  })
}

test "an asker can't mark their own message as read" {
  play(() => {
    (vi, ann) = (volunteer("vi"), joined("ann"))
    id = ask_about(ann, "Mill", 1880, 1900)
    write_again(ann, id, "Was it Hale?")
    expect ann.send(Server.messages.mark_read(reading_now(vi, id))) fails e and e.kind is :forbidden
    expect is_flagged(vi, id)
  })
}

test "a reply or a marking is refused if a message has come since" {
  play(() => {
    (vi, ann) = (volunteer("vi"), joined("ann"))
    id = ask_about(ann, "Mill", 1880, 1900)
    write_again(ann, id, "Was it Hale?")
    (standing, reading) = (seen_now(vi, id), reading_now(vi, id))
    write_again(ann, id, "Or Hall?")
    expect vi.send(Server.replies.send(standing, :answer, "Yes.")) fails e
      and e.message.contains("has changed")
    expect vi.send(Server.replies.send(standing, :nothing_found, "No.")) fails e
      and e.message.contains("has changed")
    expect vi.send(Server.messages.mark_read(reading)) fails e
      and e.message.contains("another message")
    expect is_flagged(vi, id) and status_of(ann, id) is :open

    match each("answer", "report", "mark") {
      "answer" => reply_to(vi, id, :answer)
      "report" => reply_to(vi, id, :nothing_found)
      else => vi.send(Server.messages.mark_read(reading_now(vi, id)))
    }

    expect not is_flagged(vi, id)
  })
}

test "a message that arrives on a volunteer's open screen stops their marking once" with test_tabs {
  play(() => {
    (vi, ann) = (volunteer("vi"), joined("ann"))
    id = ask_about(ann, "Mill", 1880, 1900)
    write_again(ann, id, "Was it Hale?")
    tab = vi.open_tab("/desk/{id}")
    write_again(ann, id, "Or Hall?")
    wait(15s)
    tab.click("Mark as read")
    expect is_flagged(vi, id) and tab.is_visible("Or Hall?")
    tab.click("Mark as read")
    expect not is_flagged(vi, id)
  })
}

test "a message that comes while a reply is being written is shown, and stops it once"
    with test_tabs {
  play(() => {
    (vi, ann) = (volunteer("vi"), joined("ann"))
    id = ask_about(ann, "Mill", 1880, 1900)
    write_again(ann, id, "Was it Hale?")
    tab = vi.open_tab("/desk/{id}")
    tab.click(each("Send an answer", "Report nothing found"))
    tab.type(css("textarea"), "It wasn't Hale.")
    write_again(ann, id, "Or Hall?")
    wait(15s)
    expect tab.texts(css("dialog .letter > *"))
      == ["ann wrote on Mar 1, 2027", "Was it Hale?", "ann wrote on Mar 1, 2027", "Or Hall?"]
    tab.click("Send")
    expect is_flagged(vi, id) and tab.value(css("textarea")) == "It wasn't Hale."
    tab.click("Send")
    expect not is_flagged(vi, id) and status_of(ann, id) is :answered | :waiting
  })
}

test "a marking isn't stopped by a new lead, or by someone else's marking" {
  play(() => {
    (vi, wes, ann) = (volunteer("vi"), volunteer("wes"), joined("ann"))
    id = left_waiting(ann, vi, "Mill", 1880, 1900)
    write_again(ann, id, "Was it Hale?")
    reading = reading_now(vi, id)
    _ = shelve(vi, "Day book", "Mill", 1880, 1900)
    expect is_flagged(vi, id)
    for staff in [copy vi, wes] { staff.send(Server.messages.mark_read(reading)) }
    expect not is_flagged(vi, id)
  })
}

test "a message that races a marking and a report always leaves the flag up" {
  play(() => {
    (vi, wes, ann) = (volunteer("vi"), volunteer("wes"), joined("ann"))
    id = ask_about(ann, "Mill", 1880, 1900)
    write_again(ann, id, "Was it Hale?")
    (standing, reading, first) = (seen_now(vi, id), reading_now(vi, id), each(0..3))
    _ = tasks.map_index(3, i => match (first + i) % 3 {
      0 => ann.post_call(Server.messages.send(id, "Or Hall?"))
      1 => vi.post_call(Server.messages.mark_read(reading))
      else => wes.post_call(Server.replies.send(standing, :nothing_found, "Sorry."))
    })

    expect is_flagged(vi, id) and messages_on(ann, id) == ["Was it Hale?", "Or Hall?"]
  })
}

test "messages and flags last through a restart, and withdrawing clears just the flag" {
  play(() => {
    (vi, ann, bo) = (volunteer("vi"), joined("ann"), joined("bo"))
    (anns, bos) = (ask_about(ann, "Mill", 1880, 1900), ask_about(bo, "Inn", 1880, 1900))
    write_again(ann, anns, "Was it Hale?")
    write_again(bo, bos, "It had a shop window.")
    vi.send(Server.messages.mark_read(reading_now(vi, bos)))
    kill()
    start([])
    expect messages_on(ann, anns) == ["Was it Hale?"]
      and messages_on(bo, bos) == ["It had a shop window."]
    expect is_flagged(vi, anns) and not is_flagged(vi, bos)

    ann.send(Server.asking.withdraw(anns))
    expect write_again(ann, anns, "Or Hall?") fails e and e.message.contains("been withdrawn")
    expect messages_on(ann, anns) == ["Was it Hale?"] and not is_flagged(vi, anns)
  })
}

// ## No message goes unnoticed

test "the desk links to each flagged inquiry, even one that's waiting or pages away"
    with test_tabs {
  play(() => {
    (vi, ann, bo) = (volunteer("vi"), joined("ann"), joined("bo"))
    forge = left_waiting(bo, vi, "Forge", 1850, 1860)
    houses = List.filled_by(27, i => ask_about(ann, "House {i}", 1880, 1900))
    write_again(ann, houses[26], "It had a shop window.")
    wait(24h)
    tab = vi.open_tab(each("/desk", "/desk?search=chapel", "/desk?tray=answered"))
    write_again(bo, forge, "Was it Hale?")
    write_again(ann, houses[26], "It was a bakery then.")
    wait(15s)
    expect tab.texts(css("#unread :is(strong, a, small)")) == [
      "Asker wrote again, on 2 inquiries.",
      "House 26, 1880–1900",
      "from ann, Mar 1, 2027",
      "Forge, 1850–1860",
      "from bo, Mar 2, 2027",
    ]

    tab.click("Forge, 1850–1860")
    expect tab.is_visible("Was it Hale?") and tab.is_visible("Nothing found so far")
    tab.click("Mark as read")
    tab.click("Desk")
    expect tab.texts(css("#unread :is(strong, a)"))
      == ["Asker wrote again, on 1 inquiry.", "House 26, 1880–1900"]
    ann.send(Server.asking.withdraw(houses[26]))
    wait(15s)
    expect tab.count(css("#unread")) == 0
  })
}

test "a flagged inquiry that's put back to wait stays in the desk's notice" with test_tabs {
  play(() => {
    (vi, ann) = (volunteer("vi"), joined("ann"))
    mill = enter(vi, "Mill", part_of: enter(vi, "Lane"))
    _ = shelve(vi, "Rate book", "Lane", 1880, 1900)
    id = left_waiting(ann, vi, "Mill", 1880, 1900)
    write_again(ann, id, "Was it Hale?")
    expect status_of(ann, id) is :returned

    filing = Filing { subject: "Mill", years: Years { first: 1880, last: 1900 } }
    match each("catalog", "index", "refiling") {
      "catalog" => vi.send(Server.catalog.remove(Seen.of(vi.send(Server.catalog.list())[0])))
      "index" => revise(vi, mill, (edit it) => { it.part_of = none })
      else => {
        _ = vi.send(Server.refiling.refile(id, Edit.of(filing, Filing {
          ..filing,
          subject: "Inn",
        })))
      }
    }

    tab = vi.open_tab("/desk")
    expect status_of(ann, id) is :waiting
      and tab.attribute(css("#unread a"), "href") == "/desk/{id}"
    tab.click("Waiting 1")
    expect tab.texts(css("tbody .badge")) == ["Asker wrote again"]
  })
}

// ## In the reply dialogs

fn messages_in_dialog(tab: BrowserTab) -> List<Text> { tab.texts(css("dialog .letter p")) }

fn count_in_dialog(tab: BrowserTab) -> List<Text> {
  tab.texts(css("dialog .new-messages > strong"))
}

// Whether the newest message's first line is inside the window, and inside all that could cut it
// off.
fn is_newest_in_view(tab: BrowserTab, window_height: F64) -> Bool {
  text = tab.bounding_boxes(css("dialog .letter p")).last() else panic("there's no message")
  (top, bottom) = (text.y, text.y + min(text.height, 25.0))
  frames = tab.bounding_boxes(css("dialog, dialog [role=group]"))
  0.0 <= top
    and bottom <= window_height
    and frames.all(it => it.y <= top and bottom <= it.y + it.height)
}

test "both dialogs show a message that came below the foot of the window" with test_tabs {
  play(() => {
    (vi, ann) = (volunteer("vi"), joined("ann"))
    id = ask_about(ann, "Rose Cottage", 1850, 1860)
    long: MessageText = "It had a bread oven.".repeat(100)
    write_again(ann, id, long)
    tab = vi.open_tab("/desk/{id}")
    tab.resize(1280, 800)
    write_again(ann, id, "Sorry, I had the wrong house: it was Ivy Cottage.")
    wait(15s)
    buttons = ["Send an answer", "Report nothing found"]
    for button in buttons {
      tab.click(button)
      expect messages_in_dialog(tab)
        == [Text(long), "Sorry, I had the wrong house: it was Ivy Cottage."]
      expect count_in_dialog(tab) == ["ann wrote again: 2 messages"]
        and is_newest_in_view(tab, 800.0)
      tab.click("Cancel")
    }

    tab.reload()
    tab.click("Mark as read")
    for button in buttons {
      tab.click(button)
      expect messages_in_dialog(tab).is_empty() and count_in_dialog(tab).is_empty()
      tab.click("Cancel")
    }

    write_again(ann, id, "Or was it Holly Cottage?")
    wait(15s)
    for button in buttons {
      tab.click(button)
      expect messages_in_dialog(tab) == ["Or was it Holly Cottage?"]
      expect count_in_dialog(tab) == ["ann wrote again: 1 message"]
      tab.click("Cancel")
    }
  })
}

type Turn = mark | report | restart | set_clock_back | nothing

// A message is sent before each turn that has true.
type Turns = List<(Bool, Turn)> where 4 <= it.size <= 10

// No time is let pass, so messages and markings can tie, or seem to come in the wrong order.
test "a dialog has just the messages since the last reply or marking" (turns: Turns)
    with test_tabs {
  set_time_limit(5m)
  play(() => {
    (vi, ann) = (volunteer("vi"), joined("ann"))
    id = ask_about(ann, "Mill", 1880, 1900)
    _ = shelve(vi, "Day book", "Mill", 1880, 1900)
    var unread = List<Text>()
    for i, (writes, turn) in turns {
      if writes {
        ann.send(Server.messages.send(id, "Message {i}"))
        unread.push("Message {i}")
      }

      match turn {
        :mark | :report if unread.is_empty() => {}
        :mark => vi.send(Server.messages.mark_read(reading_now(vi, id)))
        :report => reply_to(vi, id, :nothing_found)
        :restart => start([])
        :set_clock_back => move_clock(-30s)
        :nothing => {}
      }

      if turn is :mark | :report { unread.clear() }
      tab = vi.open_tab("/desk/{id}")
      tab.click("Send an answer")
      expect messages_in_dialog(tab) == unread and is_flagged(vi, id) == not unread.is_empty()
      tab.close()
    }
  })
}

test "the newest message is in view, however much else the dialog has" with test_tabs {
  set_time_limit(5m)
  play(() => {
    (vi, ann) = (volunteer("vi"), joined("ann"))
    id = ask_about(ann, "Mill", 1880, 1900)
    find = Findings { outcome: :found, text: "See folio 12.\n".repeat(300) }
    vi.send(Server.searching.log(id, shelve(vi, "Day book", "Mill", 1880, 1900), find))
    for _ in 0..9 { write_again(ann, id, "It had a bread oven.".repeat(100)) }
    tab = vi.open_tab("/desk/{id}")
    for (width, height) in [(1280, 800), (390, 640), (800, 360)] {
      tab.resize(width, height)
      for button in ["Send an answer", "Report nothing found"] {
        tab.click(button)
        expect messages_in_dialog(tab).size == 9 and is_newest_in_view(tab, F64(height))
        tab.click("Cancel")
      }
    }

    tab.click("Send an answer")
    write_again(ann, id, "Or Hall?")
    wait(15s)
    expect messages_in_dialog(tab).last() == "Or Hall?" and is_newest_in_view(tab, 360.0)
  })
}

test "a message stays in an open dialog when someone else marks it as read" with test_tabs {
  play(() => {
    (vi, wes, ann) = (volunteer("vi"), volunteer("wes"), joined("ann"))
    id = ask_about(ann, "Mill", 1880, 1900)
    tab = vi.open_tab("/desk/{id}")
    tab.click("Send an answer")
    tab.type("Your answer", "It was Hale.")
    write_again(ann, id, "Or Hall?")
    wes.send(Server.messages.mark_read(reading_now(wes, id)))
    wait(15s)
    tab.click("Send")
    expect messages_in_dialog(tab) == ["Or Hall?"] and status_of(ann, id) is :open
  })
}
