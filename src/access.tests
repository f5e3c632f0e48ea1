import calls { Edit, Seen }
import server/access_test { Customer }
import server/scenarios { TestClient, anonymous }
import server/two_worlds
import ../share/years { Years }
import ./asking { Letter }
import ./helpers/archive { enter, revise, shelve }
import ./helpers/inquiries { ask_about, reply_to, write_again }
import ./helpers/users { invited, joined, signed_in, volunteer }
import ./main { play }
import ./messages
import ./people
import ./research
import ./returns
import ./searching { Findings }

// This fails if a user can see or change what's another's, or use what's only for volunteers. It
// finds each export by itself, so only what's meant to be shared is listed.
test "each route keeps users apart" with scenarios {
  set_time_limit(5m)
  access_test.run(play, set_up_users, [
    :shared("/_calls/account/join"),
    :shared("/_calls/reset/*"),
    :shared("/_calls/catalog/known_subjects"),
  ])
}

// Whether a guess at the notes is out of date would give them away.
fn try_to_change_search(outsider: TestClient, id: Str, source_id: Str, guess: Findings) {
  amending = Server.searching.amend(id, source_id, Edit.of(guess, Findings {}))
  expect outsider.post_call(amending).status() == 403
  expect outsider.post_call(Server.searching.strike_out(id, source_id, Seen.of(guess))).status()
    == 403
}

// The test above lets a `:shared` route send anything. Those below play a scene twice, changing
// only a secret, and fail if any route then sends an outsider something different.
test "only staff can tell what a member's email address is" with scenarios {
  set_time_limit(5m)
  two_worlds.run(play, worlds => {
    (admin, (bo, _)) = (signed_in("admin"), invited("bo"))
    _ = worlds.secretly_either(
      owner: admin,
      outsiders: [copy bo, anonymous()],
      () => admin.post_call(Server.people.invite("Ann", "ann@example.com", :asker)),
      () => admin.post_call(Server.people.invite("Ann", "amy@example.com", :asker)),
    )
    try_to_change_search(bo, "an-inquiry", "a-source", Findings {})
    expect bo.post_call(Server.searching.log("an-inquiry", "a-source", Findings {})).status() == 403
  })
}

test "an asker can't tell what's in the notes, even on their own inquiry" with scenarios {
  set_time_limit(5m)
  two_worlds.run(play, worlds => {
    (vi, ann) = (volunteer("vi"), joined("ann"))
    (id, book) = (ask_about(ann, "Mill", 1880, 1900), shelve(vi, "Day book", "Mill", 1880, 1890))
    _ = worlds.secretly_either(
      owner: vi,
      outsiders: [copy ann, anonymous()],
      () => vi.post_call(Server.searching.log(id, book, Findings { text: "Water damage" })),
      () => vi.post_call(Server.searching.log(id, book, Findings {
        outcome: :found,
        text: "A debt",
      })),
    )
    try_to_change_search(ann, id, book, Findings { text: "Water damage" })
    _ = shelve(vi, "Rate book", "Mill", 1880, 1890)
    reply_to(vi, id, :nothing_found)
    vi.send(Server.returns.bring_back(id))
  })
}

test "an asker can't tell that someone else has sent an inquiry" with scenarios {
  set_time_limit(5m)
  two_worlds.run(play, worlds => {
    (ann, (bo, _)) = (joined("ann"), invited("bo"))
    letter = Letter {
      subject: "Workhouse",
      years: Years { first: 1880, last: 1900 },
      question: "Why?",
    }

    _ = worlds.secretly(
      owner: ann,
      outsiders: [copy bo, anonymous()],
      () => ann.post_call(Server.asking.ask(letter)),
    )
    _ = ask_about(bo, "the workhouse", 1880, 1900)
  })
}

test "an asker can't tell that a source was searched for someone else" with scenarios {
  set_time_limit(5m)
  two_worlds.run(play, worlds => {
    (vi, ann, (bo, _)) = (volunteer("vi"), joined("ann"), invited("bo"))
    (anns, bos) = (ask_about(ann, "Mill", 1880, 1900), ask_about(bo, "Mill", 1880, 1900))
    book = shelve(vi, "Day book", "Mill", 1880, 1890)
    _ = worlds.secretly(
      owner: vi,
      outsiders: [copy bo, anonymous()],
      () => vi.post_call(Server.searching.log(anns, book, Findings { outcome: :found })),
    )

    try_to_change_search(bo, anns, book, Findings { outcome: :found })

    // The secret could also reach Bo through what's saved, such as the source that he returns for.
    _ = shelve(vi, "Rate book", "Mill", 1880, 1881)
    reply_to(vi, bos, :nothing_found)
    vi.send(Server.returns.bring_back(bos))
    vi.send(Server.searching.log(bos, book, Findings {}))
  })
}

test "an asker can't tell that their message has been read" with scenarios {
  set_time_limit(5m)
  two_worlds.run(play, worlds => {
    (vi, ann) = (volunteer("vi"), joined("ann"))
    id = ask_about(ann, "Mill", 1880, 1900)
    write_again(ann, id, "Was it Hale?")
    reading = vi.send(Server.research.dossier(id)).unread else panic("it isn't flagged")
    _ = worlds.secretly(
      owner: vi,
      outsiders: [copy ann, anonymous()],
      () => vi.post_call(Server.messages.mark_read(Seen.of(reading))),
    )
    try_to_change_search(ann, id, "a-source", Findings {})
    expect ann.post_call(Server.searching.log(id, "a-source", Findings {})).status() == 403
    expect ann.post_call(Server.returns.bring_back(id)).status() == 403
  })
}

// List what a lower role may use after `except`, so that a route that's added later is refused too.
const only_for_volunteers = """
  /_calls/* except /_calls/account/* /_calls/reset/* /_calls/session /_calls/sign_out
  /_calls/changes /_calls/asking/* /_calls/catalog/known_subjects /_calls/messages/send
  """

const only_for_admins = """
  /_calls/people/* except /_calls/people/list /_calls/people/invite /_calls/people/withdraw
  /_calls/people/set_disabled
  """

// This is called for each of two users, on one server. If the test can't make an export work, it
// prints a line to add here, and a release waits for that.
fn set_up_users(name: Str) -> Customer {
  (user, signed_out, admin) = (joined(name), joined("old-{name}"), signed_in("admin"))
  expect signed_out.post("/_calls/sign_out", "").status() == 204
  ((clerk, _), (leaver, leaver_id)) =
    (invited("clerk-{name}", :volunteer), invited("left-{name}", :volunteer))
  _ = ask_about(user, "Cottage of {name}", 1880, 1900)
  (parish, street) = (enter(clerk, "Parish of {name}"), enter(clerk, "Street of {name}"))
  revise(clerk, street, (edit it) => { it.part_of = parish })
  Customer {
    people: [user],
    staff: [copy admin, copy clerk],  // They may see every user's data.
    staff_only: [only_for_volunteers],
    refused: [(signed_out, "/_calls/account/me"), (clerk, only_for_admins)],
    leavers: [(leaver, admin.new_call(Server.people.set_disabled(leaver_id, true)))],
  }
}
