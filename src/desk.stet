// The volunteers' list of everyone's inquiries.
import fields
import format { Flat }
import text_search
import extra/data_table { Query, ServerPage }
import extra/text_order
import server/backend { Staff }
import ../share/inquiry_status { Status }
import ../share/years { Years }
import ./access
import ./account
import ./inquiry { Inquiry, InquiryKind }
import ./lead_finder { LeadFinder }
import ./mention { Mention }
import ./research
import ./state { State }

pub type Tray = on_desk | waiting | answered | withdrawn

table tray_for(status: Status) -> Tray {
  :open or :returned => :on_desk
  :waiting           => :waiting
  :answered          => :answered
  :withdrawn         => :withdrawn
}

// A list has room for two lines of each question, and may have thousands of them.
pub type Excerpt = Text where it.char_count() <= 300

pub data Summary {
  key id: Text,
  kind: InquiryKind,
  subject: Text,
  years: Years,
  question: Excerpt,
  asker: Text,
  asked_at: Moment,
  status: Status,
  search_count: Int,
  lead_count: Int,
  has_unsent_find: Bool,
  has_unread_message: Bool,
}

pub Summary is fields.Fields

pub data TraySize { key tray: Tray, size: Int }

// A waiting inquiry for which a search has found something. `Flat` sends the Mention's fields as
// this record's own.
pub data WaitingFind { inquiry: Flat<Mention>, asked_at: Moment }

// An inquiry that's flagged for a message.
pub data Unread { inquiry: Flat<Mention>, since: Moment }

// `waiting_finds` comes with the first tray alone. It has them all, whatever the query, with the
// oldest first. `unread` comes with every tray, since a flagged inquiry may be waiting, or pages
// away.
pub data Desk {
  sizes: List<TraySize>,
  waiting_finds: List<WaitingFind>,
  unread: List<Unread>,
  inquiries: ServerPage<Summary>,
}

// Unless another order is asked for, what has returned comes first on the desk, and then whoever
// has waited longest. The other trays have the newest first.
export query list(staff: Staff, db: State, tray: Tray, query: Query) -> Desk {
  // `State.rules` lets only an inquiry be flagged, and none is ever deleted.
  spec has_true_flags = every id: Text {
    if db.unread.row(id) is not none { db.inquiries.row(id) is not none }
  }

  claim if has_true_flags { succeeds }
  claim if succeeds {
    every id: Text {
      (db.unread.row(id) is not none) == any line in result.unread { line.inquiry.value.id == id }
    }
  }

  var waiting_finds = List<WaitingFind>()
  trays = access.pick_from_files(db, staff, file => {
    if tray is :on_desk and waiting_find(db, staff, file) is some(found) {
      waiting_finds.push(found)
    }

    some(tray_for(file.inquiry.status))
  })

  waiting_finds.sort_by(it => it.asked_at)
  sizes = Tray.all.map(each_tray => TraySize {
    tray: each_tray,
    size: trays.count(it => it == each_tray),
  })

  (words, finder) = (query.search_words(), LeadFinder(db.sources, db.index))
  var inquiries = access.pick_from_files(db, staff, file => {
    is_wanted = tray_for(file.inquiry.status) == tray and has_words(db, file, words)
    if is_wanted { some(summarize(db, staff, finder, file)) } else { none }
  })

  inquiries.sort_by(it => (it.status != :returned, it.asked_at))
  if tray != :on_desk { inquiries.reverse() }
  sort_by_column(edit inquiries, query)
  Desk { sizes, waiting_finds, unread: all_unread(db, staff), inquiries: query.page_of(inquiries) }
}

// The longest unread comes first.
fn all_unread(db: State, staff: Staff) -> List<Unread> {
  flagged = db.unread.all().to_list().map(((id, flag)) => Unread {
    inquiry: Flat(Mention(db, access.file(db, staff, id))),
    since: flag.since,
  })

  flagged.sorted_by(it => it.since)
}

fn waiting_find(db: State, staff: Staff, file: access.InquiryFile) -> WaitingFind? {
  Inquiry { asked_at, status, .. } = file.inquiry
  if status is not :waiting or research.finds(db, staff, file.id).is_empty() { return none }
  WaitingFind { inquiry: Flat(Mention(db, file)), asked_at }
}

// This reads the whole question and the messages, which the page isn't sent.
fn has_words(db: State, file: access.InquiryFile, words: [Text]) -> Bool {
  if words.is_empty() { return true }
  Inquiry { subject, years, question, .. } = file.inquiry
  asker = account.name_of(db, file.asker_id)
  added = file.inquiry.messages().join(" ")
  text = text_search.fold("{subject.name} {years.first} {years.last} {asker} {question} {added}")
  words.all(word => text.contains(word))
}

fn sort_by_column(edit inquiries: List<Summary>, query: Query) {
  order = query.order("")
  match order.field {
    "subject" => text_order.sort_by(edit inquiries, it => it.subject)
    "years.first" => inquiries.sort_by(it => it.years.first)
    "asker" => text_order.sort_by(edit inquiries, it => it.asker)
    "asked_at" => inquiries.sort_by(it => it.asked_at)
    "search_count" => inquiries.sort_by(it => it.search_count)
    "lead_count" => inquiries.sort_by(it => it.lead_count)
    else => return
  }

  if order.is_descending { inquiries.reverse() }
}

pub fn summarize(db: State, staff: Staff, finder: LeadFinder, file: access.InquiryFile) -> Summary {
  Inquiry { kind, subject, years, question, asked_at, status, .. } = file.inquiry
  Summary {
    id: file.id,
    kind,
    subject: subject.name,
    years,
    question: question.first_chars(300),
    asker: account.name_of(db, file.asker_id),
    asked_at,
    status,
    search_count: db.searches.count_under(file.id),
    lead_count: finder.count(db.searches, file.id, file.inquiry),
    has_unsent_find: file.inquiry.is_unanswered()
      and not research.finds(db, staff, file.id).is_empty(),
    has_unread_message: db.unread.has(file.id),
  }
}
