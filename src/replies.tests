import calls { Edit }
import tasks
import test_tabs { css }
import server/scenarios { TestClient, becomes_true, wait }
import ./asking
import ./helpers/archive { shelve }
import ./helpers/inquiries { ask_about, reply_to, seen_now }
import ./helpers/users { joined, volunteer }
import ./main { play }
import ./searching { Findings }

with scenarios

test "an answer reaches the asker's open page once, even if its reply is lost" with test_tabs {
  play(() => {
    (vi, ann) = (volunteer("vi"), joined("ann"))
    id = ask_about(ann, "Mill", 1880, 1900)
    (home, office) = (ann.open_tab("/inquiries/{id}"), vi.open_tab("/desk/{id}"))
    office.click("Send an answer")
    office.type("Your answer", "Jabez Hale was the miller.")
    office.set_network(each(:ok, :lost_reply(1)))
    office.click("Send")
    wait(45s)
    expect home.is_visible("Answered")
    expect home.texts(css(".letter > *")) == [
      "You asked on Mar 1, 2027",
      "Who was there?",
      "vi answered on Mar 1, 2027",
      "Jabez Hale was the miller.",
    ]
    expect not office.is_visible("Report nothing found")
    office.visit("/desk")
    expect office.texts(css("[role=tab]"))
      == ["On the desk 0", "Waiting 0", "Answered 1", "Withdrawn 0"]
  })
}

test "a report that nothing turned up warns of loose ends, and leaves the inquiry waiting"
    with test_tabs {
  play(() => {
    (vi, id) = (volunteer("vi"), ask_about(joined("ann"), "Mill", 1880, 1900))
    _ = (shelve(vi, "Day book", "Mill", 1880, 1890), shelve(vi, "Deeds", "Mill", 1880, 1890))
    vi.send(Server.searching.log(id, shelve(vi, "Map", "Mill", 1885, 1885), Findings {
      outcome: :found,
    }))

    vi.send(Server.searching.log(id, shelve(vi, "Plan", "Mill", 1885, 1885), Findings {}))
    tab = vi.open_tab("/desk/{id}")
    tab.click("Report nothing found")
    expect tab.texts(css("dialog .alert")) == [
      "2 matching sources haven't been searched. The inquiry will still leave the desk.",
      "1 search found something.",
    ]
    tab.click("Send")
    tab.visit("/desk")
    expect tab.texts(css("tbody a")).is_empty()
    tab.click("Waiting 1")
    expect tab.texts(css("tbody a")) == ["Mill"]
  })
}

test "nothing found is reported once, and never after an answer" {
  play(() => {
    (vi, id) = (volunteer("vi"), ask_about(joined("ann"), "Mill", 1880, 1900))
    reply_to(vi, id, :nothing_found)
    expect reply_to(vi, id, :nothing_found) fails e and e.message.contains("already been told")
    reply_to(vi, id, :answer)
    expect reply_to(vi, id, :nothing_found) fails e and e.message.contains("already been answered")
    reply_to(vi, id, :answer)
  })
}

test "of two volunteers who answer at once, one is stopped" {
  play(() => {
    (staff, id) =
      ([volunteer("vi"), volunteer("wes")], ask_about(joined("ann"), "Mill", 1880, 1900))
    answer = Server.replies.send(seen_now(staff[0], id), :answer, "It was Hale.")
    expect tasks.map_index(2, i => staff[i].post_call(answer)).count(it => it.status() == 200) == 1
  })
}

test "a source that arrives while a report is being written stops it once" with test_tabs {
  play(() => {
    (vi, wes, ann) = (volunteer("vi"), volunteer("wes"), joined("ann"))
    id = ask_about(ann, "Mill", 1880, 1900)
    (tab, stale) = (vi.open_tab("/desk/{id}"), seen_now(vi, id))
    tab.click("Report nothing found")
    _ = shelve(wes, "Day book", "Mill", 1880, 1890)
    expect vi.send(Server.replies.send(stale, :nothing_found, "Sorry.")) fails e
      and e.message.contains("has changed")

    expect becomes_true(15s, () => tab.has_text(css("dialog"), "1 matching source hasn't"))
    tab.click("Send")
    expect ann.send(Server.asking.one(id)).status is :open
    tab.click("Send")
    expect ann.send(Server.asking.one(id)).status is :waiting
  })
}

test "an answer is stopped if the find that it's written from has been corrected" {
  play(() => {
    (vi, wes) = (volunteer("vi"), volunteer("wes"))
    (id, book) =
      (ask_about(joined("ann"), "Mill", 1880, 1900), shelve(vi, "Day book", "Mill", 1880, 1890))
    misread = Findings { outcome: :found, text: "The miller was Hale." }
    wes.send(Server.searching.log(id, book, misread))
    answer = Server.replies.send(seen_now(vi, id), :answer, "It was Hale.")
    corrected = Findings { ..misread, text: "The miller was Hall, and not Hale." }
    _ = wes.send(Server.searching.amend(id, book, Edit.of(misread, corrected)))
    expect vi.send(answer) fails e and e.message.contains("has changed")
  })
}

// What the log says of one source.
type Logged = unsearched | in_vain | found_hale | found_hall

fn Logged.is_find(self) -> Bool { self is :found_hale | :found_hall }

fn relog(staff: TestClient, id: Str, source_id: Str, was: Logged, becomes: Logged) {
  if was is not :unsearched {
    staff.send(Server.searching.strike_out(id, source_id, Seen.of(notes_for(was))))
  }

  if becomes is not :unsearched {
    staff.send(Server.searching.log(id, source_id, notes_for(becomes)))
  }
}

fn notes_for(logged: Logged) -> Findings {
  Findings { outcome: if logged.is_find() { :found } else { :nothing }, text: logged.name }
}

type Rounds = List<(Logged, Logged)> where 6 <= it.size <= 12

// Neither source is a lead, so only the finds can make a difference.
test "a reply is stopped just when the finds have changed" (rounds: Rounds) {
  play(() => {
    (vi, id) = (volunteer("vi"), ask_about(joined("ann"), "Mill", 1880, 1900))
    (roll, map) = (shelve(vi, "Roll", "Inn", 1880, 1890), shelve(vi, "Map", "Inn", 1880, 1890))
    var before = (Logged.unsearched, Logged.unsearched)
    for after in rounds {
      answer = Server.replies.send(seen_now(vi, id), :answer, "It was Hale.")
      var has_changed = false
      for (source_id, was, becomes) in [(roll, before.0, after.0), (map, before.1, after.1)] {
        relog(vi, id, source_id, was, becomes)
        if was != becomes and (was.is_find() or becomes.is_find()) { has_changed = true }
      }

      expect vi.post_call(answer).status() == if has_changed { 400 } else { 200 }
      before = after
    }
  })
}

test "a stray Escape doesn't lose an answer" with test_tabs {
  play(() => {
    tab = volunteer("vi").open_tab("/desk/{ask_about(joined("ann"), "Mill", 1880, 1900)}")
    tab.click("Send an answer")
    tab.type("Your answer", "An hour's writing")
    tab.press("escape")
    tab.click("Keep writing")
    expect tab.value("Your answer") == "An hour's writing"
  })
}

// Returns the buttons beside the inquiry's heading.
fn buttons_at(client: TestClient, address: Str) -> List<Text> {
  client.open_tab(address).texts(css("main header button"))
}

test "each status has its own buttons, for a volunteer and for the asker" with test_tabs {
  play(() => {
    (vi, ann) = (volunteer("vi"), joined("ann"))
    id = ask_about(ann, "Mill", 1850, 1860)
    expect buttons_at(vi, "/desk/{id}") == ["Refile", "Report nothing found", "Send an answer"]
    expect buttons_at(ann, "/inquiries/{id}") == ["Withdraw", "Add a message"]

    reply_to(vi, id, :nothing_found)
    expect buttons_at(vi, "/desk/{id}") == ["Refile", "Send an answer"]
    expect buttons_at(ann, "/inquiries/{id}") == ["Withdraw", "Add a message"]

    reply_to(vi, id, :answer)
    expect buttons_at(vi, "/desk/{id}") == ["Send a further answer"]
    expect buttons_at(ann, "/inquiries/{id}").is_empty()

    withdrawn = ask_about(ann, "Mill", 1850, 1860)
    ann.send(Server.asking.withdraw(withdrawn))
    expect buttons_at(vi, "/desk/{withdrawn}").is_empty()
    expect buttons_at(ann, "/inquiries/{withdrawn}").is_empty()
  })
}
