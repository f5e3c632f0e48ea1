// A plain model of the desk, written from SPEC.md and NOTES.md. The proofs say what can't happen,
// and this tests that all else does: each allowed change is accepted, and saves what was typed. It
// mustn't call the server's own helpers, or one slip would change both.
import calls { Edit, Seen }
import extra/data_table { Query }
import server/scenarios { TestClient, kill, start, wait }
import ../share/inquiry_status { Status }
import ../share/years { Year, Years }
import ./asking { Letter }
import ./catalog { Details }
import ./desk
import ./helpers/inquiries { seen_now }
import ./helpers/users { joined, volunteer }
import ./indexing { EntryDetails, ListedEntry }
import ./inquiry { Reply, Step }
import ./main { play }
import ./messages
import ./refiling { Filing }
import ./replies
import ./research { Reading }
import ./returns
import ./search { Outcome }
import ./searching { Findings }

table Topic | typed: Str  | meaning: Str {
  mill      | "Mill"      | "mill"
  the_mill  | "the MILL." | "mill"
  inn       | "Inn"       | "inn"
  lane      | "Lane"      | "lane"
  flood     | "Flood"     | "flood"
}

// Some of these share just one year, and some miss by one.
table Span | first: Year | last: Year {
  early    | 1880        | 1882
  middle   | 1882        | 1884
  late     | 1883        | 1886
  whole    | 1880        | 1886
}

fn Span.years(self) -> Years { Years { first: @first, last: @last } }

// Picks an inquiry, a source or an entry, counting round if there are fewer.
type Pick = Int where 0 <= it <= 5

type CatalogAction = add(Topic, Span) | correct(Pick, Topic, Span) | remove(Pick)

// An entry's heading, its other name and what it's part of.
data Wording { heading: Topic, also: Topic?, part_of: Pick? }

type IndexAction = add(Wording) | correct(Pick, Wording) | move(Pick, Pick?) | remove(Pick)

type InquiryAction =
  | log(Pick, Outcome)
  | amend(Pick)  // to the other outcome
  | strike_out(Pick)
  | report
  | answer
  | refile(Topic, Span)
  | bring_back
  | withdraw
  | write_again
  | mark_read

type Action =
  | ask(Topic, Span)
  | on_catalog(CatalogAction)
  | on_index(IndexAction)
  | on_inquiry(Pick, InquiryAction)

// ## The model

data Book { id: Text, title: Text, topic: Topic, span: Span }

data Case {
  id: Text,
  topic: Topic,
  span: Span,
  status: Status = :open,
  history: List<Step> = [],
  searched: List<Text> = [],
  searched_since_return: List<Text> = [],
  finds: List<Text> = [],
  message_count: Int = 0,
  is_flagged: Bool = false,
  is_owed_a_reply: Bool = false,
}

data Card { id: Text, names: List<Topic>, part_of: Text? }

data Model {
  books: List<Book> = [],
  index: List<Card> = [],
  cases: List<Case> = [],
  books_added: Int = 0,
}

fn shared_years(book: Book, case: Case) -> Int {
  var count = 0
  for year in book.span.first..=book.span.last {
    if case.span.first <= year <= case.span.last { count += 1 }
  }

  count
}

fn Card.has(self, topic: Topic) -> Bool { @names.any(it => it.meaning == topic.meaning) }

// The card and those above it. It stops at five, in case they go round in a circle.
fn chain(index: [Card], first: Card?) -> List<Card> {
  var cards = List<Card>(), next = copy first
  while cards.size < 5 {
    card = copy (next else break)
    next = copy index.first_where(it => card.part_of == it.id)
    cards.push(card)
  }

  cards
}

fn is_sound(index: [Card]) -> Bool {
  Topic.all.all(topic => index.count(it => it.has(topic)) <= 1)
    and index.all(card => chain(index, card).size <= 3)
    and index.all(card => card.part_of is none or index.any(it => card.part_of == it.id))
}

// How many levels up the book's nearest subject is. Every book is also on the flood.
fn distance(index: [Card], book: Book, case: Case) -> Int? {
  subjects = [Topic.flood, book.topic]
  if subjects.any(it => it.meaning == case.topic.meaning) { return 0 }
  chain(index, index.first_where(it => it.has(case.topic)))
    .find_where(card => subjects.any(it => card.has(it)))
}

fn suits(index: [Card], book: Book, case: Case) -> Bool {
  distance(index, book, case) is not none and shared_years(book, case) > 0
}

fn Case.leads(self, index: [Card], books: [Book]) -> List<Book> {
  books
    .filter(book => suits(index, book, self) and not @searched.has(book.id))
    .sorted_by(
      book => (
        -shared_years(book, self),
        distance(index, book, self) else 0,
        book.span.last - book.span.first,
      )
    )
}

fn Case.findings(self, book: Book) -> Findings {
  Findings { outcome: if @finds.has(book.id) { :found } else { :nothing } }
}

fn Case.needs_a_volunteer(self) -> Bool {
  @status is :open | :returned or (@status is :waiting and not @finds.is_empty()) or @is_flagged
}

fn Case.move_to(edit self, status: Status, take step: Step) {
  @status = status
  if step is :answered(_) | :nothing_found(_) | :withdrawn { @is_flagged = false }
  if step is :answered(_) | :nothing_found(_) { @is_owed_a_reply = false }
  @history.push(step)
  if status is :returned { @searched_since_return = [] }
}

// Returns whether it came back, for a lead that isn't among these.
fn Case.return_for_new_lead(edit self, index: [Card], books: [Book], old_leads: [Book]) -> Bool {
  if @status is not :waiting { return false }
  best = @leads(index, books).first_where(book => not old_leads.any(it => it.id == book.id))
    else return false
  @move_to(:returned, :returned(best.title))
  true
}

fn Case.is_back_for_nothing(self, index: [Card], books: [Book]) -> Bool {
  @status is :returned and @leads(index, books).is_empty() and @searched_since_return.is_empty()
}

fn Model.follow_catalog(edit self, old_books: [Book]) {
  for edit case in @cases {
    old_leads = case.leads(@index, old_books)
    _ = case.return_for_new_lead(@index, @books, old_leads)
    has_lost_a_match =
      @books.count(it => suits(@index, it, case)) < old_books.count(it => suits(@index, it, case))
    if has_lost_a_match and case.is_back_for_nothing(@index, @books) {
      case.move_to(:waiting, :put_back)
    }
  }
}

// Returns the ids of the inquiries that came back.
fn Model.follow_index(edit self, old_index: [Card]) -> List<Text> {
  var returned = List<Text>()
  for edit case in @cases {
    old_leads = case.leads(old_index, @books)
    if case.return_for_new_lead(@index, @books, old_leads) { returned.push(case.id) }
    if not old_leads.is_empty() and case.is_back_for_nothing(@index, @books) {
      case.move_to(:waiting, :put_back)
    }
  }

  returned
}

// Returns false if the action should be refused.
fn Case.apply(edit self, index: [Card], books: [Book], action: InquiryAction) -> Bool {
  if @status is :withdrawn { return false }
  old_leads = @leads(index, books)
  match action {
    :log(pick, outcome) => {
      id = books[pick % books.size].id
      if @searched.has(id) { return false }
      @searched.push(id)
      @searched_since_return.push(id)
      if outcome is :found { @finds.push(id) }
    }
    :amend(pick) => {
      id = books[pick % books.size].id
      if not @searched.has(id) { return false }
      if @finds.has(id) { @finds.retain(it => it != id) } else { @finds.push(id) }
    }
    :strike_out(pick) => {
      id = books[pick % books.size].id
      if not @searched.has(id) { return false }
      @searched.retain(it => it != id)
      @searched_since_return.retain(it => it != id)
      @finds.retain(it => it != id)
    }
    :answer => @move_to(:answered, :answered(Reply { signed: "vi", text: "A miller." }))
    :refile(topic, span) if topic == @topic and span == @span => {}
    :mark_read => @is_flagged = false
    _ if @status is :answered => return false
    :write_again if @message_count == 10 => return false
    :write_again => {
      @history.push(:message("It had a shop window."))
      @message_count += 1
      @is_flagged = true
      @is_owed_a_reply = true
      _ = @return_for_new_lead(index, books, [])
    }
    :report if @status is :waiting and not @is_owed_a_reply => return false
    :report => @move_to(:waiting, :nothing_found(Reply { signed: "vi", text: "Sorry." }))
    :refile(topic, span) => {
      @history.push(:refiled(@topic.typed, @span.years()))
      @topic = topic
      @span = span
    }
    :bring_back => return @return_for_new_lead(index, books, [])
    :withdraw => @move_to(:withdrawn, :withdrawn)
  }

  _ = @return_for_new_lead(index, books, old_leads)
  if not old_leads.is_empty() and @is_back_for_nothing(index, books) {
    @move_to(:waiting, :put_back_by_refiling)
  }

  true
}

// ## The server beside it

// The askers take turns to ask.
data People { vi: TestClient, askers: List<TestClient> }

fn Book.details(self) -> Details {
  Details {
    title: @title,
    subjects: if @topic is :flood { ["Flood"] } else { ["Flood", @topic.typed] },
    years: @span.years(),
  }
}

fn change_catalog(edit model: Model, vi: TestClient, action: CatalogAction) {
  old_books = copy model.books
  match action {
    :add(topic, span) => {
      model.books_added += 1
      book = Book { id: "", title: "Book {model.books_added}", topic, span }
      id = vi.send(Server.catalog.add(book.details()))
      model.books.push(Book { ..book, id })
    }
    :correct(pick, topic, span) => {
      was = old_books[pick % old_books.size]
      corrected = Book { ..was, topic, span }
      _ = vi.send(Server.catalog.correct(was.id, Edit.of(was.details(), corrected.details())))
      model.books[pick % old_books.size] = corrected
    }
    :remove(pick) => {
      id = old_books[pick % old_books.size].id
      entry =
        vi.send(Server.catalog.list()).first_where(it => it.id == id) else panic("a source is lost")
      is_done = vi.post_call(Server.catalog.remove(Seen.of(entry))).status() < 300
      expect is_done == not model.cases.any(case => case.searched.has(id))
      if is_done { model.books.retain(book => book.id != id) }
    }
  }

  model.follow_catalog(old_books)
}

fn Card.details(self) -> EntryDetails {
  EntryDetails {
    heading: @names[0].typed,
    other_names: @names[1..].map(it => it.typed),
    part_of: @part_of,
  }
}

fn id_of(index: [Card], pick: Pick?) -> Text? {
  if index.is_empty() { none } else { index[(try pick) % index.size].id }
}

fn Wording.card(self, index: [Card], id: Str) -> Card {
  var card = Card { id, names: [@heading], part_of: id_of(index, @part_of) }
  if @also is some(name) and not card.has(name) { card.names.push(name) }
  card
}

fn change_index(edit model: Model, vi: TestClient, action: IndexAction) {
  old_index = copy model.index
  was: Card? = match action {
    :add(_) => none
    _ if old_index.is_empty() => return
    :correct(pick, _) | :move(pick, _) | :remove(pick) => old_index[pick % old_index.size]
  }

  becomes: Card? = match action {
    :add(wording) | :correct(_, wording) => wording.card(old_index, was?.id else "new")
    :move(_, whole) => was.map(it => Card { ..it, part_of: id_of(old_index, whole) })
    :remove(_) => none
  }

  preview = becomes.map(card => vi.send(Server.indexing.would_return(was?.id, card.details())))
  reply = match (was, becomes) {
    (some(card), some(corrected)) =>
      vi.post_call(Server.indexing.correct(card.id, Edit.of(card.details(), corrected.details())))
    (some(card), none) => vi.post_call(Server.indexing.remove(Seen.of(ListedEntry {
      id: card.id,
      details: card.details(),
    })))
    (none, some(card)) => vi.post_call(Server.indexing.add(card.details()))
    (none, none) => panic("each action has an entry")
  }

  var proposed = old_index.filter(it => was?.id != it.id)
  if becomes is some(card) { proposed.push(card) }
  expect reply.status() / 100 == if is_sound(proposed) { 2 } else { 4 }
  if not is_sound(proposed) {
    expect preview is none | some(:refused(_))
    return
  }

  if was is none {
    added =
      vi.send(Server.indexing.list()).first_where(it => not old_index.any(card => card.id == it.id))
    proposed[proposed.size - 1].id = added?.id else panic("an entry is lost")
  }

  model.index = proposed
  returned = model.follow_index(old_index)
  shown: List<Text> = if preview is some(:returning(listed)) { listed.map(it => it.id) } else { [] }
  expect shown.sorted() == returned.sorted()
}

// Returns the reply's status.
fn send(
  vi: TestClient,
  asker: TestClient,
  books: [Book],
  case: Case,
  action: InquiryAction,
) -> Int {
  id = case.id
  reply = match action {
    :log(pick, outcome) =>
      vi.post_call(Server.searching.log(id, books[pick % books.size].id, Findings { outcome }))
    :amend(pick) => {
      book = books[pick % books.size]
      was = case.findings(book)
      amended = Findings { outcome: if was.outcome is :found { :nothing } else { :found } }
      vi.post_call(Server.searching.amend(id, book.id, Edit.of(was, amended)))
    }
    :strike_out(pick) => {
      book = books[pick % books.size]
      vi.post_call(Server.searching.strike_out(id, book.id, Seen.of(case.findings(book))))
    }
    :report => vi.post_call(Server.replies.send(seen_now(vi, id), :nothing_found, "Sorry."))
    :answer => vi.post_call(Server.replies.send(seen_now(vi, id), :answer, "A miller."))
    :refile(topic, span) => vi.post_call(
      Server.refiling.refile(id, Edit.of(filing(case.topic, case.span), filing(topic, span)))
    )
    :bring_back => vi.post_call(Server.returns.bring_back(id))
    :withdraw => asker.post_call(Server.asking.withdraw(id))
    :write_again => asker.post_call(Server.messages.send(id, "It had a shop window."))
    :mark_read => vi.post_call(Server.messages.mark_read(Seen.of(Reading {
      id,
      message_count: case.message_count,
    })))
  }

  reply.status()
}

fn filing(topic: Topic, span: Span) -> Filing {
  Filing { subject: topic.typed, years: span.years() }
}

fn act(edit model: Model, people: People, action: Action) {
  match action {
    :ask(topic, span) => {
      letter = Letter { subject: topic.typed, years: span.years(), question: "Who was there?" }
      id = people.askers[model.cases.size % 2].send(Server.asking.ask(letter))
      model.cases.push(Case { id, topic, span })
    }
    :on_catalog(:correct(_, _, _) | :remove(_))
        | :on_inquiry(_, :log(_, _) | :amend(_) | :strike_out(_)) if model.books.is_empty() => {}
    :on_catalog(change) => change_catalog(edit model, people.vi, change)
    :on_index(change) => change_index(edit model, people.vi, change)
    :on_inquiry(pick, change) => {
      at = pick % model.cases.size
      status = send(people.vi, people.askers[at % 2], model.books, model.cases[at], change)
      is_allowed = model.cases[at].apply(model.index, model.books, change)
      expect status / 100 == if is_allowed { 2 } else { 4 }
    }
  }

  wait(1s)
}

fn expect_agreement(model: Model, people: People) {
  lists = people.askers.map(asker => asker.send(Server.asking.mine()).reversed())
  expect lists.sum(it => it.size) == model.cases.size
  entries = people.vi.send(Server.indexing.list())
  expect entries.size == model.index.size
  for card in model.index {
    expect entries.has(ListedEntry { id: card.id, details: card.details() })
  }

  first_tray = people.vi.post_call(Server.desk.list(:on_desk, Query { page_size: 50 }))
  found = people.vi.send(Server.desk.list(:waiting, Query { search: "shop", page_size: 50 }))
  expect found.unread.map(it => it.inquiry.value.id).sorted()
    == model.cases.filter(it => it.is_flagged).map(it => it.id).sorted()
  expect found.inquiries.rows.reversed().map(it => (it.id, it.has_unread_message))
    == model.cases
      .filter(it => it.status is :waiting and it.message_count > 0)
      .map(it => (it.id, it.is_flagged))

  for at, case in model.cases {
    expect first_tray.contains(case.id) == case.needs_a_volunteer()
    page = lists[at % 2][at / 2]
    expect page.id == case.id and page.status == case.status
    expect page.letter
      == Letter { subject: case.topic.typed, years: case.span.years(), question: "Who was there?" }
    expect page.history.map(it => copy it.step) == case.history
    expect page.checked.map(it => it.title)
      == case.searched.flat_map(id => model.books.filter(it => it.id == id).map(it => it.title))
    dossier = people.vi.send(Server.research.dossier(case.id))
    expect dossier.leads.map(it => it.title)
      == case.leads(model.index, model.books).map(it => it.title)
    expect (dossier.unread is not none) == case.is_flagged
  }
}

// This leaves an inquiry that has returned, one that waits after a find, one that waits with a
// lead that was skipped, and one that's open. So a short run can reach each rule.
const opening: List<Action> = [
  :ask(:mill, :early),
  :on_inquiry(0, :report),
  :on_catalog(:add(:mill, :middle)),
  :ask(:the_mill, :whole),
  :on_inquiry(1, :log(0, :found)),
  :on_inquiry(1, :report),
  :ask(:mill, :late),
  :on_inquiry(2, :report),
  :ask(:inn, :middle),
]

type Actions = List<Action> where 8 <= it.size <= 24

test "the server agrees with a plain model, and still does after a restart" (actions: Actions)
    with scenarios {
  set_time_limit(5m)
  compare(opening, actions)
}

// This goes on to an inn that's part of a lane, with inquiries that wait on each, and an entry for
// the flood.
const index_opening: List<Action> = [
  :on_index(:add(Wording { heading: :lane, also: none, part_of: none })),
  :on_index(:add(Wording { heading: :inn, also: none, part_of: 0 })),
  :on_index(:add(Wording { heading: :flood, also: none, part_of: none })),
  :on_catalog(:add(:lane, :late)),
  :on_catalog(:add(:mill, :whole)),
  :on_inquiry(3, :report),
  :ask(:lane, :early),
  :ask(:inn, :early),
  :on_inquiry(4, :report),
  :on_inquiry(5, :report),
]

type IndexRounds = List<(IndexAction, IndexAction, Action)> where 3 <= it.size <= 8

test "it agrees while the index is changed again and again" (rounds: IndexRounds) with scenarios {
  set_time_limit(5m)
  compare(opening + index_opening, rounds.flat_map(((first, second, other)) => [
    Action.on_index(first),
    :on_index(second),
    other,
  ]))
}

type MessageRounds = List<(Pick, Action)> where 4 <= it.size <= 12

// The last inquiry begins with nine messages, so that a run can reach the limit.
test "it agrees while askers write again and again" (rounds: MessageRounds) with scenarios {
  set_time_limit(5m)
  compare(
    opening + List.filled(9, Action.on_inquiry(3, :write_again)),
    rounds.flat_map(((pick, other)) => [Action.on_inquiry(pick, :write_again), other]),
  )
}

type Exchange = write_again | mark_read | report | refile(Topic)

type Exchanges = List<Exchange> where 6 <= it.size <= 16

// The last inquiry waits with no lead. A refiling can bring it back, and another put it back.
test "it agrees while a waiting inquiry is written to and reported on" (exchanges: Exchanges)
    with scenarios {
  set_time_limit(5m)
  compare(
    opening + [Action.on_inquiry(3, :report)],
    exchanges.map(it => Action.on_inquiry(3, match it {
      :write_again => :write_again
      :mark_read => :mark_read
      :report => :report
      :refile(topic) => :refile(topic, :middle)
    })),
  )
}

fn compare(first_actions: [Action], actions: [Action]) {
  play(() => {
    people = People { vi: volunteer("vi"), askers: [joined("ann"), joined("bo")] }
    var model = Model {}
    for action in first_actions { act(edit model, people, action) }
    for action in actions {
      act(edit model, people, action)
      expect_agreement(model, people)
    }

    kill()
    start([])
    expect_agreement(model, people)
  })
}
