// Filing an inquiry under the subject and years that the catalog uses.
import calls { Edit }
import server/backend { Staff, Tx }
import ../share/years { Years }
import ./access
import ./calendar
import ./inquiry { Inquiry }
import ./leads
import ./state { State }
import ./steps
import ./subjects { Subject, SubjectName }

pub data Filing { subject: SubjectName, years: Years }

export mutation refile(
  staff: Staff,
  edit db: State,
  edit tx: Tx,
  id: Text,
  change: Edit<Filing>,
) -> Filing {
  var file = access.file_to_change(db, staff, id)
  was = copy file.inquiry
  old_filing = Filing { subject: was.subject.name, years: was.years }
  filing = change.over(old_filing)
  if filing == old_filing { return filing }

  calendar.check_not_in_future(filing.years, tx.now)
  file.inquiry.subject = Subject(filing.subject)
  file.inquiry.years = filing.years
  steps.apply(edit file.inquiry, :refiled(was.subject.name, was.years), tx.now)

  if was.status is :waiting and best_new_lead(db, file, was) is some(lead) {
    steps.apply(edit file.inquiry, :returned(lead.source.title), tx.now)
  }

  steps.save(edit db, file)
  Filing { ..filing, subject: file.inquiry.subject.name }
}

// Returns the best lead that the inquiry didn't have as it `was`.
fn best_new_lead(db: State, file: access.InquiryFile, was: Inquiry) -> leads.Lead? {
  claim if result is some(lead) {
    db.sources.row(lead.source_id) is some(held)
      and leads.matches(held, file.inquiry)
      and db.searches.row((file.id, lead.source_id)) is none
  }

  claim if result is none {
    every source_id: Text {
      if db.sources.row(source_id) is some(held) and db.searches.row((file.id, source_id)) is none {
        leads.matches(held, was) or not leads.matches(held, file.inquiry)
      }
    }
  }

  leads.for_inquiry(db, file.id, file.inquiry).first_where(it => not leads.matches(it.source, was))
}
