// These tests break each rule in `State.rules` on purpose. The mutations never do, so nothing else
// would notice if a rule were weakened or removed.
import ../share/inquiry_status { Status }
import ../share/years { Years }
import ./helpers/rows { mill_inquiry, mill_ledger, put_entry }
import ./inquiry { Event, Reply, Step }
import ./search { notes_owner }
import ./subject_index { IndexEntry }
import ./subjects { Subject, SubjectName }

// A State in which Ann has asked about the mill, and its ledger is a lead.
fn with_inquiry(status: Status) -> State {
  var db = State {}
  db.sources.insert("ledger", mill_ledger())
  db.inquiries.insert("mill", Private("ann", mill_inquiry(status)))
  db
}

// Returns the name of the rule that this edit breaks, or "" if it's allowed.
fn broken_rule(before: State, user_id: Str, role: Role, make_edit: fn(edit State)) -> Text {
  var after = copy before, tx = saved_state.fake_tx(user_id, Moment.epoch(), role.rank())
  make_edit(edit after)
  saved_state.run_rules(before, after, edit tx)
  if tx.broken_rule is some(broken) { "{broken.text()}" } else { "" }
}

test "only volunteers can set someone else's name" {
  expect broken_rule(State {}, "ann", :asker, db => db.names.put("ann", "Ann")) == ""
  expect broken_rule(State {}, "vi", :volunteer, db => db.names.put("ann", "Ann")) == ""
  expect broken_rule(State {}, "bo", :asker, db => db.names.put("ann", "Ann")).contains("name")
}

test "only a volunteer takes over an invitation, in their own name" {
  (user_id, role) = (each("vi", "wes"), each(Role.asker, Role.volunteer))
  broken = broken_rule(State {}, user_id, role, db => db.invited_by.put("flo", "vi"))
  is_allowed = user_id == "vi" and role is :volunteer
  expect broken
    == if is_allowed {
      ""
    } else {
      "only a volunteer takes over an invitation, in their own name"
    }
}

test "only volunteers change the catalog" {
  expect broken_rule(State {}, "vi", :volunteer, db => db.sources.put("ledger", mill_ledger()))
    == ""
  expect broken_rule(State {}, "ann", :asker, db => db.sources.put("ledger", mill_ledger()))
    == "only volunteers change the catalog"
}

test "an inquiry is never deleted, or put in another person's name" {
  (before, bos) = (with_inquiry(:open), Private("bo", mill_inquiry(:open)))
  rule = "an inquiry is never deleted, or put in another person's name"
  expect broken_rule(before, "bo", :asker, db => db.inquiries.put("new", bos)) == ""
  expect broken_rule(before, "ann", :asker, db => db.inquiries.put("new", bos)) == rule
  expect broken_rule(before, "bo", :admin, db => db.inquiries.put("mill", bos)) == rule
  expect broken_rule(before, "ann", :admin, db => db.inquiries.remove("mill")) == rule
}

const sorry = Reply { signed: "Vi", text: "Sorry." }

fn with_history(status: Status, steps: [Step]) -> Inquiry {
  Inquiry { ..mill_inquiry(status), history: steps.map(step => Event { at: Moment.epoch(), step }) }
}

fn save_inquiry(edit db: State, asked: Inquiry) { db.inquiries.put("mill", Private("ann", asked)) }

// Moves Ann's inquiry, with the step that belongs in its history.
fn set_status(edit db: State, status: Status) {
  steps: List<Step> = match status {
    :open => []
    :waiting => [:nothing_found(sorry)]
    :returned => [:returned("Mill ledger")]
    :answered => [:answered(sorry)]
    :withdrawn => [:withdrawn]
  }

  save_inquiry(edit db, with_history(status, steps))
}

const changer_rule =
  "only its asker withdraws an inquiry, and only a volunteer, a message or the upgrade changes it"

test "only its asker withdraws an inquiry, and only a volunteer answers it" {
  before = with_inquiry(:open)
  expect broken_rule(before, "ann", :asker, db => set_status(edit db, :withdrawn)) == ""
  expect broken_rule(before, "vi", :admin, db => set_status(edit db, :withdrawn)) == changer_rule
  expect broken_rule(before, "vi", :volunteer, db => set_status(edit db, :answered)) == ""
  expect broken_rule(before, "ann", :asker, db => set_status(edit db, :answered)) == changer_rule
}

test "a withdrawn inquiry never changes, even if it has a lead" {
  (before, rule) = (with_inquiry(:withdrawn), "a withdrawn inquiry never changes")
  status = each(Status.open, Status.waiting, Status.returned, Status.answered)
  expect broken_rule(before, "ann", :admin, db => set_status(edit db, status)) == rule
  expect broken_rule(
    before,
    "vi",
    :admin,
    db => db.searches.put(("mill", "ledger"), search_by("vi")),
  ) == rule
  expect broken_rule(
    before,
    "vi",
    :admin,
    db => db.notes.put(("mill", "ledger"), Private(notes_owner, Notes {})),
  ) == rule
}

test "an answered inquiry stays answered" {
  status = each(Status.open, Status.waiting, Status.returned, Status.withdrawn)
  expect broken_rule(with_inquiry(:answered), "ann", :admin, db => set_status(edit db, status))
    == "an answered inquiry stays answered"
}

test "a waiting inquiry returns only if it has a lead" {
  spoiler = each("none", "searched", "other subject", "other years", "no source")
  var before = with_inquiry(:waiting)
  match spoiler {
    "searched" => before.searches.put(("mill", "ledger"), search_by("vi"))
    "other subject" =>
      before.sources.put("ledger", Source { ..mill_ledger(), subjects: [Subject("Inn")] })
    "other years" => before.sources.put("ledger", Source {
      ..mill_ledger(),
      years: Years { first: 1901, last: 1910 },
    })
    "no source" => before.sources.remove("ledger")
    else => {}
  }

  status = each(Status.open, Status.returned)
  broken = broken_rule(before, "vi", :volunteer, db => set_status(edit db, status))
  expect broken == match (spoiler, status) {
    ("none", :returned) => ""
    ("none", _) => "an inquiry moves only with the reply or step that tells its asker"
    else => "a waiting inquiry returns only if it has a lead"
  }
}

test "a waiting inquiry that gains a lead returns" {
  rule = "a waiting inquiry that gains a lead returns"
  var before = with_inquiry(:waiting)
  before.searches.put(("mill", "ledger"), search_by("vi"))
  before.inquiries.put("inn", Private("ann", Inquiry {
    ..mill_inquiry(:waiting),
    subject: Subject("Inn"),
  }))

  refiled = Private("ann", mill_inquiry(:waiting))
  expect broken_rule(before, "vi", :volunteer, db => db.sources.put("new", mill_ledger())) == rule
  expect broken_rule(before, "vi", :volunteer, db => db.searches.remove(("mill", "ledger"))) == rule
  expect broken_rule(before, "vi", :volunteer, db => db.inquiries.put("inn", refiled)) == rule
}

fn search_by(volunteer_id: Str) -> Search { Search { volunteer_id, searched_at: Moment.epoch() } }

// Vi searches the ledger for Ann's inquiry.
fn log_search(edit db: State) {
  db.searches.put(("mill", "ledger"), search_by("vi"))
  db.notes.put(("mill", "ledger"), Private(notes_owner, Notes { text: "Damp" }))
}

fn strike_out_search(edit db: State) {
  db.searches.remove(("mill", "ledger"))
  db.notes.remove(("mill", "ledger"))
}

test "only a volunteer logs a search, in their own name" {
  (user_id, role) = (each("vi", "wes"), each(Role.asker, Role.volunteer))
  broken = broken_rule(with_inquiry(:open), user_id, role, log_search)
  is_allowed = user_id == "vi" and role is :volunteer
  expect broken == if is_allowed { "" } else { "only a volunteer logs a search, in their own name" }
}

test "notes never belong to an asker" {
  broken = broken_rule(with_inquiry(:open), "vi", :volunteer, db => {
    db.searches.put(("mill", "ledger"), search_by("vi"))
    db.notes.put(("mill", "ledger"), Private("ann", Notes {}))
  })

  expect broken == "notes never belong to an asker"
}

test "a source that has been searched stays in the catalog" {
  rule = "a source that has been searched stays in the catalog"
  var before = with_inquiry(:open)
  expect broken_rule(before, "vi", :volunteer, db => db.sources.remove("ledger")) == ""
  before.searches.put(("mill", "ledger"), search_by("vi"))
  expect broken_rule(before, "vi", :volunteer, db => db.sources.remove("ledger")) == rule
  expect broken_rule(
    before,
    "vi",
    :volunteer,
    db => db.searches.put(("mill", "lost"), search_by("vi")),
  ) == rule
}

test "only its volunteer or an admin changes a search" {
  var before = with_inquiry(:open)
  log_search(edit before)
  (user_id, role) = (each("vi", "wes"), each(Role.asker, Role.volunteer, Role.admin))
  is_allowed = role is :admin or (role is :volunteer and user_id == "vi")
  expected = if is_allowed { "" } else { "only its volunteer or an admin changes a search" }
  blank = Private(notes_owner, Notes {})
  expect broken_rule(before, user_id, role, strike_out_search) == expected
  expect broken_rule(before, user_id, role, db => db.notes.put(("mill", "ledger"), blank))
    == expected
}

test "a search and its notes come and go together" {
  rule = "a search and its notes come and go together"
  key: SearchKey = ("mill", "ledger")
  var before = with_inquiry(:open)
  blank = Private(notes_owner, Notes {})
  expect broken_rule(before, "vi", :volunteer, db => db.searches.put(key, search_by("vi"))) == rule
  expect broken_rule(before, "vi", :volunteer, db => db.notes.put(key, blank)) == rule
  log_search(edit before)
  expect broken_rule(before, "vi", :volunteer, db => db.searches.remove(key)) == rule
  expect broken_rule(before, "vi", :volunteer, db => db.notes.remove(key)) == rule
}

test "a subject's key is made from its name" {
  subject = Subject { name: "The Inn", match_key: each("inn", "mill", "The Inn") }
  expected = if subject.match_key == "inn" { "" } else { "a subject's key is made from its name" }
  held = Source { ..mill_ledger(), subjects: [Subject("Flood"), copy subject] }
  before = with_inquiry(:open)
  for id in ["ledger", "new"] {
    expect broken_rule(before, "vi", :volunteer, db => db.sources.put(id, held)) == expected
  }

  for entry in [
    IndexEntry { heading: subject },
    IndexEntry { heading: Subject("Tavern"), other_names: [copy subject] },
  ] {
    expect broken_rule(State {}, "vi", :volunteer, db => db.index.put("inn", entry)) == expected
  }

  asked = Inquiry { ..mill_inquiry(:open), subject }
  expect broken_rule(State {}, "ann", :asker, db => save_inquiry(edit db, asked)) == expected
  refiled = Inquiry { ..with_history(:open, [:refiled("Mill", asked.years)]), subject }
  expect broken_by_saving(before, refiled) == expected
}

// ## An inquiry's record

// Returns the rule that a volunteer breaks by saving this as Ann's inquiry.
fn broken_by_saving(before: State, asked: Inquiry) -> Text {
  broken_rule(before, "vi", :volunteer, db => save_inquiry(edit db, asked))
}

test "an inquiry's question and history are never rewritten" {
  (report, answer) = (Step.nothing_found(sorry), Step.answered(sorry))
  saved = with_history(:answered, [report, answer])
  var before = State {}
  save_inquiry(edit before, saved)
  expect broken_by_saving(before, with_history(:answered, [report, answer, answer])) == ""

  for rewritten in [
    Inquiry { ..saved, question: "Who else?" },
    Inquiry { ..saved, kind: :trade },
    Inquiry { ..saved, asked_at: saved.asked_at + 1s },
    Inquiry { ..saved, history: saved.history.map(it => Event { ..it, at: it.at + 1s }) },
    with_history(:answered, [report]),
    with_history(:answered, [answer, report]),
    with_history(:answered, [answer, report, answer]),
    with_history(:answered, [report, :answered(Reply { ..sorry, text: "A miller." })]),
    with_history(:answered, [:nothing_found(Reply { ..sorry, signed: "Wes" }), answer, answer]),
  ] {
    expect broken_by_saving(before, rewritten)
      == "an inquiry's question and history are never rewritten"
  }
}

test "a refiled inquiry's old subject and years are kept in its history" {
  rule = "a refiled inquiry's old subject and years are kept in its history"
  (before, was) = (with_inquiry(:open), mill_inquiry(:open))
  for refiled in [
    Inquiry { ..was, subject: Subject("Inn") },
    Inquiry { ..was, years: Years { first: 1880, last: 1881 } },
  ] {
    truthful = with_history(:open, [:refiled("Mill", was.years)])
    mistaken = with_history(:open, [:refiled(refiled.subject.name, refiled.years)])
    expect broken_by_saving(before, Inquiry { ..refiled, history: truthful.history }) == ""
    expect broken_by_saving(before, Inquiry { ..refiled, history: mistaken.history }) == rule
    expect broken_by_saving(before, refiled) == rule
  }
}

test "an asker can't slip in a reply or a refiling as they ask or withdraw" {
  for (before, asked) in [
    (State {}, with_history(:open, [:answered(sorry)])),
    (with_inquiry(:open), with_history(:withdrawn, [:answered(sorry), :withdrawn])),
    (
      with_inquiry(:open),
      Inquiry { ..with_history(:withdrawn, [:withdrawn]), subject: Subject("Inn") },
    ),
  ] {
    expect broken_rule(before, "ann", :asker, db => save_inquiry(edit db, asked)) == changer_rule
  }
}

// ## Leaving the desk

test "a new inquiry begins on the desk" {
  status = each(Status.open, Status.waiting, Status.returned, Status.answered)
  expect broken_rule(State {}, "ann", :admin, db => set_status(edit db, status))
    == if status is :open { "" } else { "a new inquiry begins on the desk" }
}

fn may_move(from: Status, to: Status, steps: [Step]) -> Bool {
  var before = with_inquiry(from)
  if to is not :returned { before.sources.remove("ledger") }
  broken =
    broken_rule(before, "ann", :volunteer, db => save_inquiry(edit db, with_history(to, steps)))
  expect broken == ""
    or broken == "an inquiry moves only with the reply or step that tells its asker"
  broken == ""
}

test may_move {
  :open, :answered, [:answered(sorry)]            => true
  :open, :answered, []                            => false
  :open, :answered, [:nothing_found(sorry)]       => false
  :waiting, :answered, []                         => false
  :open, :waiting, [:nothing_found(sorry)]        => true
  :open, :waiting, []                             => false
  :open, :waiting, [:answered(sorry)]             => false
  :open, :waiting, [:put_back]                    => false
  :returned, :waiting, [:nothing_found(sorry)]    => true
  :returned, :waiting, [:put_back]                => true
  :open, :waiting, [:put_back_by_refiling]        => false
  :returned, :waiting, [:put_back_by_refiling]    => true
  :returned, :waiting, []                         => false
  :waiting, :returned, [:returned("Mill ledger")] => true
  :waiting, :returned, []                         => false
  :open, :returned, [:returned("Mill ledger")]    => false
  :open, :withdrawn, [:withdrawn]                 => true
  :open, :withdrawn, []                           => false
}

test "an earlier report doesn't let a returned inquiry leave the desk again" {
  returned = with_history(:returned, [:nothing_found(sorry), :returned("Mill ledger")])
  var before = with_inquiry(:returned)
  save_inquiry(edit before, returned)
  expect broken_by_saving(before, Inquiry { ..returned, status: :waiting })
    == "an inquiry moves only with the reply or step that tells its asker"
}

test "an asker isn't told of a move that didn't happen" {
  step = each(
    Step.answered(sorry),
    Step.nothing_found(sorry),
    Step.returned("Mill ledger"),
    Step.put_back,
    Step.put_back_by_refiling,
    Step.withdrawn,
  )
  var before = State {}
  save_inquiry(edit before, mill_inquiry(:open))
  expect broken_by_saving(before, with_history(:open, [step]))
    == "each new step in a history takes effect"
}

test "an inquiry is put back only if it has no lead" {
  put_back = with_history(:waiting, [each(Step.put_back, Step.put_back_by_refiling)])
  var before = with_inquiry(:returned)
  before.sources.put("inn", Source { ..mill_ledger(), subjects: [Subject("Inn")] })
  expect broken_by_saving(before, put_back) == "an inquiry is put back only if it has no lead"
  expect broken_by_saving(before, with_history(:waiting, [:nothing_found(sorry)])) == ""

  with_removal = broken_rule(before, "vi", :volunteer, db => {
    db.sources.remove("ledger")
    save_inquiry(edit db, put_back)
  })

  expect with_removal == ""

  log_search(edit before)
  expect broken_by_saving(before, put_back) == ""
}

// ## Messages

const bakery = Step.message("It was a bakery.")
const first_flag = Flag { since: Moment.epoch(), position: 0 }
const message_rule = "only its asker adds a message to an unanswered inquiry, and ten at most"

// Returns the rule that's broken by adding these steps to Ann's inquiry, and flagging it.
fn broken_by_writing(
  before: State,
  user_id: Str,
  role: Role,
  status: Status,
  steps: [Step],
) -> Text {
  broken_rule(before, user_id, role, db => {
    save_inquiry(edit db, with_history(status, steps))
    db.unread.put("mill", first_flag)
  })
}

test "only its asker adds a message to an unanswered inquiry, and ten at most" {
  (before, role) = (with_inquiry(:open), each(Role.asker, Role.volunteer, Role.admin))
  expect broken_by_writing(before, "ann", role, :open, List.filled(10, bakery)) == ""
  expect broken_by_writing(before, "ann", role, :open, List.filled(11, bakery)) == message_rule
  expect broken_by_writing(before, "bo", role, :open, [bakery]) == message_rule
  expect broken_by_writing(with_inquiry(:answered), "ann", role, :answered, [bakery])
    == message_rule
}

test "an asker can't slip in a reply or a refiling with a message" {
  for asked in [
    with_history(:waiting, [bakery, :nothing_found(sorry)]),
    Inquiry { ..with_history(:open, [bakery]), subject: Subject("Inn") },
  ] {
    expect broken_rule(with_inquiry(:open), "ann", :asker, db => save_inquiry(edit db, asked))
      == changer_rule
  }
}

test "an asker brings an inquiry back only with a message, and only if it has a lead" {
  var before = with_inquiry(:waiting)
  back = Step.returned("Mill ledger")
  expect broken_by_writing(before, "ann", :asker, :returned, [bakery, back]) == ""
  expect broken_by_writing(before, "ann", :asker, :returned, [back]) == changer_rule
  log_search(edit before)
  expect broken_by_writing(before, "ann", :asker, :returned, [bakery, back])
    == "a waiting inquiry returns only if it has a lead"
}

test "an inquiry returns with nobody signed in only during the upgrade, which isn't done again" {
  (user_id, is_respelled) = (each("", "ann"), each(false, true))
  before = State { ..with_inquiry(:waiting), is_respelled }
  expect broken_rule(before, user_id, :asker, db => set_status(edit db, :returned))
    == if user_id == "" and not is_respelled { "" } else { changer_rule }
  expect broken_rule(before, user_id, :asker, db => set_status(edit db, :answered)) == changer_rule
  expect broken_rule(before, user_id, :admin, db => { db.is_respelled = false })
    == if is_respelled { "the upgrade of spellings isn't done again" } else { "" }
}

test "a message is never changed or lost" {
  var before = State {}
  save_inquiry(edit before, with_history(:open, [bakery]))
  for rewritten in [with_history(:open, []), with_history(:open, [:message("It was an inn.")])] {
    expect broken_by_saving(before, rewritten)
      == "an inquiry's question and history are never rewritten"
  }
}

const flag_rule =
  "a message flags its inquiry until a volunteer replies or marks it, or it's withdrawn"

// Whether Ann, in this role, may leave her returned inquiry flagged or not as she takes this step.
fn may_leave_flag(role: Role, step: Step?, was_flagged: Bool, is_flagged: Bool) -> Bool {
  var before = State {}
  save_inquiry(edit before, mill_inquiry(:returned))
  if was_flagged { before.unread.put("mill", first_flag) }
  broken = broken_rule(before, "ann", role, db => {
    if step is some(taken) {
      status: Status = match taken {
        :answered(_) => :answered
        :nothing_found(_) | :put_back => :waiting
        :withdrawn => :withdrawn
        else => :returned
      }

      save_inquiry(edit db, with_history(status, [taken]))
    }

    if is_flagged != was_flagged {
      if is_flagged { db.unread.put("mill", first_flag) } else { db.unread.remove("mill") }
    }
  })

  expect broken == "" or broken == flag_rule
  broken == ""
}

test may_leave_flag {
  :asker, some(bakery), false, true                    => true
  :asker, some(bakery), false, false                   => false
  :volunteer, some(bakery), true, false                => false
  :volunteer, none, true, false                        => true
  :asker, none, true, false                            => false
  :volunteer, none, false, true                        => false
  :volunteer, some(:answered(sorry)), true, false      => true
  :volunteer, some(:answered(sorry)), true, true       => false
  :volunteer, some(:nothing_found(sorry)), true, false => true
  :volunteer, some(:nothing_found(sorry)), true, true  => false
  :asker, some(:withdrawn), true, false                => true
  :asker, some(:withdrawn), true, true                 => false
  :volunteer, some(:put_back), true, true              => true
  :volunteer, some(:put_back), true, false             => false
  :volunteer, some(:put_back), false, true             => false
}

test "only an inquiry can be flagged" {
  expect broken_rule(State {}, "vi", :admin, db => db.unread.put("lost", first_flag)) == flag_rule
}

test "a flag stays at the first message that's unread" {
  (was_flagged, position) = (each(false, true), each(none, some(0), some(1), some(2)))
  var before = State {}
  save_inquiry(edit before, with_history(:open, [bakery]))
  if was_flagged { before.unread.put("mill", first_flag) }
  broken = broken_rule(before, "ann", :asker, db => {
    save_inquiry(edit db, with_history(:open, [bakery, bakery]))
    flag = Flag { ..first_flag, position }
    if db.unread.get("mill") != flag { db.unread.put("mill", flag) }
  })

  is_right = position == if was_flagged { 0 } else { 1 }
  expect broken == if is_right { "" } else { "a flag stays at the first message that's unread" }
}

// ## The subject index

test "only volunteers change the index" {
  expect broken_rule(State {}, "vi", :volunteer, db => put_entry(edit db, "Mill")) == ""
  expect broken_rule(State {}, "ann", :asker, db => put_entry(edit db, "Mill"))
    == "only volunteers change the index"
}

test "no name belongs to two entries" {
  var before = State {}
  put_entry(edit before, "Forge", also: "Smithy")
  name: SubjectName = each("the forge", "SMITHY", "Inn")
  expected = if name == "Inn" { "" } else { "no name belongs to two entries" }
  expect broken_rule(before, "vi", :volunteer, db => put_entry(edit db, name)) == expected
  expect broken_rule(before, "vi", :volunteer, db => put_entry(edit db, "Mill", also: name))
    == expected
}

test "each entry is within three levels of the top, and so isn't part of itself" {
  rule = "each entry is within three levels of the top, and so isn't part of itself"
  var before = State {}
  put_entry(edit before, "County")
  put_entry(edit before, "Parish")
  put_entry(edit before, "Street", part_of: "Parish")
  put_entry(edit before, "House", part_of: "Street")
  expect broken_rule(before, "vi", :volunteer, db => put_entry(edit db, "Inn", part_of: "Street"))
    == ""
  expect broken_rule(before, "vi", :volunteer, db => put_entry(edit db, "Room", part_of: "House"))
    == rule
  expect broken_rule(before, "vi", :volunteer, db => db.index.remove("Street")) == rule
  for whole in ["County", "Parish", "Street", "House", "Nowhere"] {
    expect broken_rule(before, "vi", :volunteer, db => put_entry(edit db, "Parish", part_of: whole))
      == rule
  }
}

// Ann has asked about the mill, and the ledger is on the parish.
fn with_parish_ledger(status: Status, is_mill_in_parish: Bool) -> State {
  var db = with_inquiry(status)
  db.sources.put("ledger", Source { ..mill_ledger(), subjects: [Subject("Parish")] })
  put_entry(edit db, "Parish")
  if is_mill_in_parish { put_entry(edit db, "Mill", part_of: "Parish") }
  db
}

// Returns the rule that's broken by a change to the index that leaves the inquiry with this status.
fn broken_with_index(had_lead: Bool, has_lead: Bool, from: Status, to: Status) -> Text {
  broken_rule(with_parish_ledger(from, had_lead), "vi", :volunteer, db => {
    put_entry(edit db, "Mill", also: "Old Mill", part_of: if has_lead { "Parish" } else { none })
    step: Step = if to is :returned { :returned("Mill ledger") } else { :put_back }
    if to != from { save_inquiry(edit db, with_history(to, [step])) }
  })
}

test broken_with_index {
  false, true, :waiting, :returned => ""
  false, true, :waiting, :waiting  => "a waiting inquiry that gains a lead returns"
  true, true, :waiting, :waiting   => ""
  true, false, :waiting, :returned => "a waiting inquiry returns only if it has a lead"
  true, false, :returned, :waiting => ""
  true, true, :returned, :waiting  => "an inquiry is put back only if it has no lead"
}

test "the index never rewords a source or an inquiry, or moves one that's answered or withdrawn" {
  rule = "the index never rewords a source or an inquiry, or moves one that's answered or withdrawn"
  harm = each("source", "inquiry", "answer")
  before = with_inquiry(if harm == "answer" { :answered } else { :returned })
  has_index_changed = each(false, true)
  broken = broken_rule(before, "vi", :volunteer, db => {
    if has_index_changed { put_entry(edit db, "Water Mill", also: "Mill") }
    match harm {
      "source" =>
        db.sources.put("ledger", Source { ..mill_ledger(), subjects: [Subject("Water Mill")] })
      "inquiry" => save_inquiry(edit db, Inquiry {
        ..with_history(:returned, [:refiled("Mill", mill_inquiry(:open).years)]),
        subject: Subject("Water Mill"),
      })
      else => set_status(edit db, :answered)
    }
  })

  expect broken == if has_index_changed { rule } else { "" }
}
