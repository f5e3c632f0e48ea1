// Filing an inquiry under the subject and years that the catalog uses.
import calls { Edit }
import server/backend { Staff, Tx }
import ../share/years { Years }
import ./access
import ./calendar
import ./leads
import ./state { State }
import ./steps
import ./subjects { Subject, SubjectName }

pub data Filing { subject: SubjectName, years: Years }

export mutation refile(
  staff: Staff,
  edit db: State,
  edit tx: Tx,
  id: Text,
  change: Edit<Filing>,
) -> Filing {
  var file = access.file_to_change(db, staff, id)
  was = copy file.inquiry
  old_filing = Filing { subject: was.subject.name, years: was.years }
  filing = change.over(old_filing)
  if filing == old_filing { return filing }

  calendar.check_not_in_future(filing.years, tx.now)
  file.inquiry.subject = Subject(filing.subject)
  file.inquiry.years = filing.years
  steps.record(edit db, file, :refiled(was.subject.name, was.years), tx.now)

  found = leads.for_inquiry(db, id, file.inquiry)
  if was.status is :waiting
      and found.first_where(lead => not leads.matches(lead.source, was)) is some(new_lead) {
    steps.record(edit db, access.file(db, staff, id), :returned(new_lead.source.title), tx.now)
  }

  filing
}
