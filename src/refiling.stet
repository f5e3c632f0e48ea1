// Filing an inquiry under the subject and years that the catalog uses.
import calls { Edit }
import server/backend { Staff, Tx }
import ../share/years { Years }
import ./access
import ./calendar
import ./inquiry { Inquiry }
import ./leads { has_lead, has_new_lead, is_lead }
import ./put_back
import ./state { State }
import ./steps
import ./subjects { Subject, SubjectName }

pub data Filing { subject: SubjectName, years: Years }

export mutation refile(
  staff: Staff,
  edit db: State,
  edit tx: Tx,
  id: Text,
  change: Edit<Filing>,
) -> Filing {
  var file = access.file_to_change(db, staff, id)
  was = copy file.inquiry
  old_filing = Filing { subject: was.subject.name, years: was.years }
  filing = change.over(old_filing)
  if filing == old_filing { return filing }

  calendar.check_not_in_future(filing.years, tx.now)
  file.inquiry.subject = Subject(filing.subject)
  file.inquiry.years = filing.years
  steps.apply(edit file.inquiry, :refiled(was.subject.name, was.years), tx.now)

  if was.status is :waiting and best_new_lead(db, file, was) is some(lead) {
    steps.apply(edit file.inquiry, :returned(lead.source.title), tx.now)
  } else if put_back.is_due(db, file, none, () => leads.best(db, id, was) is not none) {
    steps.apply(edit file.inquiry, :put_back_by_refiling, tx.now)
  }

  // The proof that no new lead is missed needs this.
  prove if file.inquiry.status is :waiting {
    not has_new_lead(db, file.id, file.inquiry, db.index, was)
  }

  steps.save(edit db, file)

  // The proof that nothing is put back with a lead needs these.
  prove file.id == id
  prove db.inquiries.row(id) is some(stored)
    and identical(access.as_volunteer(staff, stored), file.inquiry)
  prove if file.inquiry.history[was.history.size..].any(
    it => it.step is :put_back | :put_back_by_refiling
  ) {
    was.status is :returned and file.inquiry.status is :waiting
  }

  prove if was.status is :returned and file.inquiry.status is :waiting {
    not has_lead(db, id, file.inquiry)
  }

  Filing { ..filing, subject: file.inquiry.subject.name }
}

// Returns the best lead that the inquiry didn't have as it `was`.
fn best_new_lead(db: State, file: access.InquiryFile, was: Inquiry) -> leads.Lead? {
  claim if result is some(lead) { is_lead(db, file.id, file.inquiry, lead.source_id) }
  claim if result is none { not has_new_lead(db, file.id, file.inquiry, db.index, was) }

  leads.for_inquiry(db, file.id, file.inquiry)
    .first_where(it => not leads.matches(db.index, it.source, was))
}
