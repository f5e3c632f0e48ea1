// Filing an inquiry under the subject and years that the catalog uses.
import calls { Edit }
import server/backend { Staff, Tx }
import ../share/years { Years }
import ./access
import ./calendar
import ./inquiry { Inquiry }
import ./leads
import ./returns { has_no_lead, has_returned_for_nothing }
import ./state { State }
import ./steps
import ./subjects { Subject, SubjectName }

pub data Filing { subject: SubjectName, years: Years }

export mutation refile(
  staff: Staff,
  edit db: State,
  edit tx: Tx,
  id: Text,
  change: Edit<Filing>,
) -> Filing {
  var file = access.file_to_change(db, staff, id)
  was = copy file.inquiry
  old_filing = Filing { subject: was.subject.name, years: was.years }
  filing = change.over(old_filing)
  if filing == old_filing { return filing }

  calendar.check_not_in_future(filing.years, tx.now)
  file.inquiry.subject = Subject(filing.subject)
  file.inquiry.years = filing.years
  steps.apply(edit file.inquiry, :refiled(was.subject.name, was.years), tx.now)

  if was.status is :waiting and best_new_lead(db, file, was) is some(lead) {
    steps.apply(edit file.inquiry, :returned(lead.source.title), tx.now)
  } else if was.status is :returned and puts_back(db, file, was) {
    steps.apply(edit file.inquiry, :put_back_by_refiling, tx.now)
  }

  // The proof that no new lead is missed needs this.
  prove if file.inquiry.status is :waiting { has_no_new_lead(db, file, was) }

  steps.save(edit db, file)

  // The proof that nothing is put back with a lead needs these.
  prove file.id == id
  prove db.inquiries.row(id) is some(stored)
    and identical(access.as_volunteer(staff, stored), file.inquiry)
  prove if file.inquiry.history[was.history.size..].any(
    it => it.step is :put_back | :put_back_by_refiling
  ) {
    was.status is :returned and file.inquiry.status is :waiting
  }

  prove if was.status is :returned and file.inquiry.status is :waiting { has_no_lead(db, file) }

  Filing { ..filing, subject: file.inquiry.subject.name }
}

// Otherwise undoing a mistaken refiling would cost the asker a second report that nothing turned
// up.
fn puts_back(db: State, file: access.InquiryFile, was: Inquiry) -> Bool {
  claim if result {
    every source_id: Text {
      if db.sources.row(source_id) is some(held) and db.searches.row((file.id, source_id)) is none {
        not leads.is_match(db.index, held, file.inquiry)
      }
    }
  }

  leads.best(db, file.id, was) is not none and has_returned_for_nothing(db, file)
}

// Returns the best lead that the inquiry didn't have as it `was`.
fn best_new_lead(db: State, file: access.InquiryFile, was: Inquiry) -> leads.Lead? {
  claim if result is some(lead) {
    db.sources.row(lead.source_id) is some(held)
      and leads.is_match(db.index, held, file.inquiry)
      and db.searches.row((file.id, lead.source_id)) is none
  }

  claim if result is none { has_no_new_lead(db, file, was) }

  leads.for_inquiry(db, file.id, file.inquiry)
    .first_where(it => not leads.matches(db.index, it.source, was))
}

spec fn has_no_new_lead(db: State, file: access.InquiryFile, was: Inquiry) -> Bool {
  every source_id: Text {
    if db.sources.row(source_id) is some(held) and db.searches.row((file.id, source_id)) is none {
      leads.is_match(db.index, held, was) or not leads.is_match(db.index, held, file.inquiry)
    }
  }
}
