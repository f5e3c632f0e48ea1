// These tests break each rule in `State.rules` on purpose. The mutations never do, so nothing else
// would notice if a rule were weakened or removed.
import ../share/years { Years }
import ./inquiry { Status }
import ./search { notes_owner }
import ./subjects { Subject }

pub fn mill_ledger() -> Source {
  Source {
    title: "Mill ledger",
    kind: :ledger,
    subjects: [Subject("Mill")],
    years: Years { first: 1890, last: 1910 },
    added_at: Moment.epoch(),
  }
}

pub fn mill_inquiry(status: Status) -> Inquiry {
  Inquiry {
    kind: :house,
    subject: Subject("Mill"),
    years: Years { first: 1880, last: 1900 },
    question: "Who was there?",
    asked_at: Moment.epoch(),
    status,
  }
}

// A State in which Ann has asked about the mill, and its ledger is a lead.
fn with_inquiry(status: Status) -> State {
  var db = State {}
  db.sources.insert("ledger", mill_ledger())
  db.inquiries.insert("mill", Private("ann", mill_inquiry(status)))
  db
}

// Returns the name of the rule that this edit breaks, or "" if it's allowed.
fn broken_rule(before: State, user_id: Str, role: Role, make_edit: fn(edit State)) -> Text {
  var after = copy before, tx = saved_state.fake_tx(user_id, Moment.epoch(), role.rank())
  make_edit(edit after)
  saved_state.run_rules(before, after, edit tx)
  if tx.broken_rule is some(broken) { "{broken.text()}" } else { "" }
}

test "only volunteers can set someone else's name" {
  expect broken_rule(State {}, "ann", :asker, db => db.names.put("ann", "Ann")) == ""
  expect broken_rule(State {}, "vi", :volunteer, db => db.names.put("ann", "Ann")) == ""
  expect broken_rule(State {}, "bo", :asker, db => db.names.put("ann", "Ann")).contains("name")
}

test "only volunteers change the catalog" {
  expect broken_rule(State {}, "vi", :volunteer, db => db.sources.put("ledger", mill_ledger()))
    == ""
  expect broken_rule(State {}, "ann", :asker, db => db.sources.put("ledger", mill_ledger()))
    == "only volunteers change the catalog"
}

test "an inquiry is never deleted, or put in another person's name" {
  (before, bos) = (with_inquiry(:open), Private("bo", mill_inquiry(:open)))
  rule = "an inquiry is never deleted, or put in another person's name"
  expect broken_rule(before, "bo", :asker, db => db.inquiries.put("new", bos)) == ""
  expect broken_rule(before, "ann", :asker, db => db.inquiries.put("new", bos)) == rule
  expect broken_rule(before, "bo", :admin, db => db.inquiries.put("mill", bos)) == rule
  expect broken_rule(before, "ann", :admin, db => db.inquiries.remove("mill")) == rule
}

fn set_status(edit db: State, status: Status) {
  db.inquiries.put("mill", Private("ann", mill_inquiry(status)))
}

test "only its asker withdraws an inquiry, and only volunteers work on it" {
  before = with_inquiry(:open)
  rule = "only its asker withdraws an inquiry, and only volunteers work on it"
  expect broken_rule(before, "ann", :asker, db => set_status(edit db, :withdrawn)) == ""
  expect broken_rule(before, "vi", :admin, db => set_status(edit db, :withdrawn)) == rule
  expect broken_rule(before, "vi", :volunteer, db => set_status(edit db, :answered)) == ""
  expect broken_rule(before, "ann", :asker, db => set_status(edit db, :answered)) == rule
}

test "a withdrawn inquiry never changes, even if it has a lead" {
  (before, rule) = (with_inquiry(:withdrawn), "a withdrawn inquiry never changes")
  status = each(Status.open, Status.waiting, Status.returned, Status.answered)
  expect broken_rule(before, "ann", :admin, db => set_status(edit db, status)) == rule
  expect broken_rule(
    before,
    "vi",
    :admin,
    db => db.searches.put(("mill", "ledger"), search_by("vi")),
  ) == rule
  expect broken_rule(
    before,
    "vi",
    :admin,
    db => db.notes.put(("mill", "ledger"), Private(notes_owner, Notes {})),
  ) == rule
}

test "an answered inquiry stays answered" {
  status = each(Status.open, Status.waiting, Status.returned, Status.withdrawn)
  expect broken_rule(with_inquiry(:answered), "ann", :admin, db => set_status(edit db, status))
    == "an answered inquiry stays answered"
}

test "a waiting inquiry returns only if it has a lead" {
  spoiler = each("none", "searched", "other subject", "other years", "no source")
  var before = with_inquiry(:waiting)
  match spoiler {
    "searched" => before.searches.put(("mill", "ledger"), search_by("vi"))
    "other subject" =>
      before.sources.put("ledger", Source { ..mill_ledger(), subjects: [Subject("Inn")] })
    "other years" => before.sources.put("ledger", Source {
      ..mill_ledger(),
      years: Years { first: 1901, last: 1910 },
    })
    "no source" => before.sources.remove("ledger")
    else => {}
  }

  status = each(Status.open, Status.returned)
  broken = broken_rule(before, "vi", :volunteer, db => set_status(edit db, status))
  expect broken
    == if spoiler == "none" { "" } else { "a waiting inquiry returns only if it has a lead" }
}

test "a waiting inquiry that gains a lead returns" {
  rule = "a waiting inquiry that gains a lead returns"
  var before = with_inquiry(:waiting)
  before.searches.put(("mill", "ledger"), search_by("vi"))
  before.inquiries.put("inn", Private("ann", Inquiry {
    ..mill_inquiry(:waiting),
    subject: Subject("Inn"),
  }))

  refiled = Private("ann", mill_inquiry(:waiting))
  expect broken_rule(before, "vi", :volunteer, db => db.sources.put("new", mill_ledger())) == rule
  expect broken_rule(before, "vi", :volunteer, db => db.searches.remove(("mill", "ledger"))) == rule
  expect broken_rule(before, "vi", :volunteer, db => db.inquiries.put("inn", refiled)) == rule
}

fn search_by(volunteer_id: Str) -> Search { Search { volunteer_id, searched_at: Moment.epoch() } }

// Vi searches the ledger for Ann's inquiry.
fn log_search(edit db: State) {
  db.searches.put(("mill", "ledger"), search_by("vi"))
  db.notes.put(("mill", "ledger"), Private(notes_owner, Notes { text: "Damp" }))
}

fn strike_out_search(edit db: State) {
  db.searches.remove(("mill", "ledger"))
  db.notes.remove(("mill", "ledger"))
}

test "only a volunteer logs a search, in their own name" {
  (user_id, role) = (each("vi", "wes"), each(Role.asker, Role.volunteer))
  broken = broken_rule(with_inquiry(:open), user_id, role, log_search)
  is_allowed = user_id == "vi" and role is :volunteer
  expect broken == if is_allowed { "" } else { "only a volunteer logs a search, in their own name" }
}

test "notes never belong to an asker" {
  broken = broken_rule(with_inquiry(:open), "vi", :volunteer, db => {
    db.searches.put(("mill", "ledger"), search_by("vi"))
    db.notes.put(("mill", "ledger"), Private("ann", Notes {}))
  })

  expect broken == "notes never belong to an asker"
}

test "a source that has been searched stays in the catalog" {
  rule = "a source that has been searched stays in the catalog"
  var before = with_inquiry(:open)
  expect broken_rule(before, "vi", :volunteer, db => db.sources.remove("ledger")) == ""
  before.searches.put(("mill", "ledger"), search_by("vi"))
  expect broken_rule(before, "vi", :volunteer, db => db.sources.remove("ledger")) == rule
  expect broken_rule(
    before,
    "vi",
    :volunteer,
    db => db.searches.put(("mill", "lost"), search_by("vi")),
  ) == rule
}

test "only its volunteer or an admin changes a search" {
  var before = with_inquiry(:open)
  log_search(edit before)
  (user_id, role) = (each("vi", "wes"), each(Role.asker, Role.volunteer, Role.admin))
  is_allowed = role is :admin or (role is :volunteer and user_id == "vi")
  expected = if is_allowed { "" } else { "only its volunteer or an admin changes a search" }
  blank = Private(notes_owner, Notes {})
  expect broken_rule(before, user_id, role, strike_out_search) == expected
  expect broken_rule(before, user_id, role, db => db.notes.put(("mill", "ledger"), blank))
    == expected
}

test "a search and its notes come and go together" {
  rule = "a search and its notes come and go together"
  key: SearchKey = ("mill", "ledger")
  var before = with_inquiry(:open)
  blank = Private(notes_owner, Notes {})
  expect broken_rule(before, "vi", :volunteer, db => db.searches.put(key, search_by("vi"))) == rule
  expect broken_rule(before, "vi", :volunteer, db => db.notes.put(key, blank)) == rule
  log_search(edit before)
  expect broken_rule(before, "vi", :volunteer, db => db.searches.remove(key)) == rule
  expect broken_rule(before, "vi", :volunteer, db => db.notes.remove(key)) == rule
}
