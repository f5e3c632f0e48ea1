// How a volunteer's list names an inquiry.
import ../share/years { Years }
import ./access { InquiryFile }
import ./account
import ./state { State }

pub data Mention { key id: Text, subject: Text, years: Years, asker: Text }

pub fn Mention.new(db: State, file: InquiryFile) -> Mention {
  Mention {
    id: file.id,
    subject: file.inquiry.subject.name,
    years: file.inquiry.years,
    asker: account.name_of(db, file.asker_id),
  }
}
