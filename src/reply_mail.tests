import test_tabs { css }
import server/scenarios { checkpoint, kill, start, wait }
import ./helpers/archive { shelve }
import ./helpers/inquiries { ask_about, reply_to }
import ./helpers/users { id_of, joined, signed_in, volunteer }
import ./main { play }
import ./people

test "an asker is mailed a link for each reply, and nobody else is" with scenarios {
  play(() => {
    (vi, ann, bo) = (volunteer("vi"), joined("ann"), joined("bo"))
    (id, _) = (ask_about(ann, "Workhouse", 1880, 1900), ask_about(bo, "Workhouse", 1880, 1900))
    since = checkpoint()
    reply_to(vi, id, :nothing_found)
    _ = shelve(vi, "Admissions", "Workhouse", 1880, 1900)
    wait(1m)
    kill()
    start([])
    reply_to(vi, id, :answer)
    wait(1m)

    sent = since.outgoing_calls("MAIL ann@example.com")
    expect sent.size == 2 and since.outgoing_calls("MAIL bo@example.com").is_empty()
    for notice in sent {
      expect notice.body.contains("https://app.example/inquiries/{id}")
      expect not notice.body.contains("Workhouse")
    }
  })
}

test "an asker isn't mailed while they're disabled, but sees the answer afterward"
    with scenarios, test_tabs {
  play(() => {
    vi = volunteer("vi")
    id = ask_about(joined("bo"), "Mill", 1850, 1860)
    vi.send(Server.people.set_disabled(id_of(vi, "bo"), true))
    since = checkpoint()
    reply_to(vi, id, :answer)
    wait(1m)
    expect since.outgoing_calls("MAIL").is_empty()

    vi.send(Server.people.set_disabled(id_of(vi, "bo"), false))
    tab = signed_in("bo").open_tab("/inquiries/{id}")
    expect tab.texts(css(".letter p")) == ["Who was there?", "With our compliments."]
    reply_to(vi, id, :answer)
    wait(1m)
    expect since.outgoing_calls("MAIL bo@example.com").size == 1
    expect tab.texts(css(".letter p"))
      == ["Who was there?", "With our compliments.", "With our compliments."]
  })
}
