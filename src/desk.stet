// The volunteers' list of everyone's inquiries.
import fields
import server/backend { Staff }
import ../share/years { Years }
import ./access
import ./account
import ./inquiry { Inquiry, InquiryKind, Status }
import ./leads
import ./research
import ./state { State }

pub type Tray = on_desk | waiting | answered | withdrawn

table tray_for(status: Status) -> Tray {
  :open or :returned => :on_desk
  :waiting           => :waiting
  :answered          => :answered
  :withdrawn         => :withdrawn
}

// A list has room for two lines of each question, and may have thousands of them.
pub type Excerpt = Text where it.char_count() <= 300

pub data Summary {
  key id: Text,
  kind: InquiryKind,
  subject: Text,
  years: Years,
  question: Excerpt,
  asker: Text,
  asked_at: Moment,
  status: Status,
  search_count: Int,
  lead_count: Int,
  has_unsent_find: Bool,
}

pub Summary is fields.Fields

pub data TraySize { key tray: Tray, size: Int }

pub data Desk { sizes: List<TraySize>, inquiries: List<Summary> }

// On the desk, what has returned comes first, and then whoever has waited longest. The other trays
// have the newest first.
export query list(staff: Staff, db: State, tray: Tray) -> Desk {
  files = access.all_files(db, staff)
  sizes = Tray.all.map(each_tray => TraySize {
    tray: each_tray,
    size: files.count(file => tray_for(file.inquiry.status) == each_tray),
  })

  var inquiries = files
    .filter(file => tray_for(file.inquiry.status) == tray)
    .map(file => summarize(db, staff, file))
  inquiries.sort_by(it => (it.status != :returned, it.asked_at))
  if tray != :on_desk { inquiries.reverse() }
  Desk { sizes, inquiries }
}

pub fn summarize(db: State, staff: Staff, file: access.InquiryFile) -> Summary {
  Inquiry { kind, subject, years, question, asked_at, status, .. } = file.inquiry
  Summary {
    id: file.id,
    kind,
    subject: subject.name,
    years,
    question,
    asker: account.name_of(db, file.asker_id),
    asked_at,
    status,
    search_count: db.searches.count_under(file.id),
    lead_count: leads.for_inquiry(db, file.id, file.inquiry).size,
    has_unsent_find: file.inquiry.is_unanswered() and research.count_finds(db, staff, file.id) > 0,
  }
}
