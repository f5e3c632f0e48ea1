import tasks
import test_tabs { css }
import server/scenarios { TestClient, anonymous, kill, start, wait }
import ./helpers/archive { shelve }
import ./helpers/inquiries { ask_about, reply_to, search_in_vain }
import ./helpers/users { joined, volunteer }
import ./main { play }

with scenarios

test "an inquiry is sent once, whatever the network does" with test_tabs {
  play(() => {
    ann = joined("ann")
    tab = ann.open_tab("/")
    tab.click("Ask a question")
    tab.click("A trade")
    tab.type("Subject", "Blacksmiths")
    tab.type("From year", "1880")
    tab.type("To year", "1900")
    tab.type("Your question", "Who had the forge?")
    tab.set_network(each(:ok, :lost_reply(1)))
    tab.click("Send inquiry")
    wait(45s)
    expect ann.send(Server.asking.mine()).map(it => it.letter) == [
      Letter {
        kind: :trade,
        subject: "Blacksmiths",
        years: Years { first: 1880, last: 1900 },
        question: "Who had the forge?",
      },
    ]
  })
}

test "a mistake in the years is explained, and what was typed stays" with test_tabs {
  play(() => {
    tab = joined("ann").open_tab("/ask")
    tab.type("Subject", "Mill")
    tab.type("Your question", "Who was the miller?")
    tab.type("From year", "1900")
    for (last, message) in [
      ("1880", "The last year can't be before the first."),
      ("19000", "Enter a year, such as 1881."),
      ("2900", "That year hasn't come yet."),
    ] {
      tab.type("To year", last)
      tab.click("Send inquiry")
      expect tab.is_visible(message)
    }

    expect tab.value("Your question") == "Who was the miller?"
  })
}

test "an asker sees just their own inquiries, newest first, even after a restart" with test_tabs {
  play(() => {
    (ann, bo) = (joined("ann"), joined("bo"))
    _ = ask_about(ann, "Mill", 1880, 1900)
    _ = ask_about(bo, "Chapel", 1880, 1900)
    _ = ask_about(ann, "Flood", 1912, 1912)
    kill()
    start([])
    tab = ann.open_tab("/")
    expect tab.texts(css(".cards h2")) == ["Flood", "Mill"]
    expect tab.texts(css(".cards h2 + small"))
      == ["1912 · asked Mar 1, 2027", "1880–1900 · asked Mar 1, 2027"]
    expect anonymous().send(Server.asking.mine()) fails e and e.kind is :signed_out
  })
}

test "an asker sees what was checked for them, without its notes" with test_tabs {
  play(() => {
    (vi, ann, bo) = (volunteer("vi"), joined("ann"), joined("bo"))
    (anns, bos) = (ask_about(ann, "Mill", 1880, 1900), ask_about(bo, "Mill", 1880, 1900))
    search_in_vain(vi, anns, shelve(vi, "Day book", "Mill", 1870, 1890))
    search_in_vain(vi, bos, shelve(vi, "Rate book", "Mill", 1870, 1890))

    tab = ann.open_tab("/")
    expect tab.is_visible("1 source checked")
    tab.click("Mill")
    expect tab.texts(css("#checked :is(.entry-title, small)"))
      == ["Day book", "Ledger · 1870–1890 · checked Mar 1, 2027"]
    expect not ann.post_call(Server.asking.one(anns)).contains("private remark")

    tab.visit("/inquiries/{each(bos, "no-such-id")}")
    expect tab.texts(css("h1")) == ["We couldn't find that inquiry."]
  })
}

test "once an asker withdraws, volunteers can neither search nor reply" with test_tabs {
  play(() => {
    (vi, ann) = (volunteer("vi"), joined("ann"))
    (id, book) = (ask_about(ann, "Mill", 1880, 1900), shelve(vi, "Day book", "Mill", 1870, 1890))
    tab = ann.open_tab("/inquiries/{id}")
    tab.click("Withdraw")
    tab.click("Keep it")
    expect tab.is_visible("On the desk")
    tab.click("Withdraw")
    tab.click("Withdraw it")
    expect tab.is_visible("Withdrawn on Mar 1, 2027.") and not tab.is_visible("Withdraw")

    expect vi.open_tab("/desk/{id}").count(css("main button")) == 0
    expect search_in_vain(vi, id, book) fails e and e.message.contains("withdrawn")
    expect reply_to(vi, id, :answer) fails e and e.message.contains("withdrawn")
    expect reply_to(vi, id, :nothing_found) fails e and e.message.contains("withdrawn")
  })
}

test "only its asker can withdraw an inquiry, and not once it's answered" {
  play(() => {
    (vi, ann) = (volunteer("vi"), joined("ann"))
    id = ask_about(ann, "Mill", 1880, 1900)
    expect joined("bo").send(Server.asking.withdraw(id)) fails e and e.kind is :not_found
    expect vi.send(Server.asking.withdraw(id)) fails e and e.kind is :not_found
    reply_to(vi, id, :answer)
    expect ann.send(Server.asking.withdraw(id)) fails e and e.message.contains("been answered")
  })
}

// ## A flood of inquiries

// Sends them all at once, and returns how many were accepted.
fn count_accepted(asker: TestClient, count: Size) -> Int {
  letter = Letter { subject: "Mill", years: Years { first: 1880, last: 1900 }, question: "Who?" }
  replies = tasks.map_index(count, _ => asker.post_call(Server.asking.ask(letter)))
  replies.count(reply => reply.status() == 200)
}

test "an asker can send 50 inquiries in any 24 hours, even if they withdraw some" {
  play(() => {
    (eve, bo) = (joined("eve"), joined("bo"))
    eve.send(Server.asking.withdraw(ask_about(eve, "Inn", 1880, 1900)))
    wait(2h)
    expect count_accepted(eve, 60) == 49
    expect ask_about(eve, "Inn", 1880, 1900) fails e and e.message.contains("50 inquiries")
    expect count_accepted(bo, 50) == 50

    kill()
    start([])
    wait(21h)
    expect count_accepted(eve, 2) == 0
    eve.send(Server.asking.withdraw(eve.send(Server.asking.mine())[0].id))
    wait(2h)
    expect count_accepted(eve, 2) == 1
  })
}

test "an asker who has reached the limit is told, and keeps their question" with test_tabs {
  play(() => {
    eve = joined("eve")
    expect count_accepted(eve, 50) == 50
    tab = eve.open_tab("/ask")
    tab.type("Subject", "Inn")
    tab.type("From year", "1880")
    tab.type("To year", "1900")
    tab.type("Your question", "Who kept it?")
    tab.click("Send inquiry")
    expect tab.has_text(css("form"), "Please send this one tomorrow.")
    expect tab.value("Your question") == "Who kept it?"
  })
}

test "a volunteer can type in a whole box of old letters" {
  play(() => { expect count_accepted(volunteer("vi"), 60) == 60 })
}
