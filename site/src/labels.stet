// The words and icons for each kind and status.
import icons { Icon }
import ../../share/inquiry_status { Status }
import ../../src/inquiry { InquiryKind }
import ../../src/search { Outcome }
import ../../src/source { SourceKind }

pub table inquiry_kind_label(kind: InquiryKind) -> Str {
  :house => "A house"
  :trade => "A trade"
  :event => "An event"
  :other => "Something else"
}

pub table source_kind_label(kind: SourceKind) -> Str {
  :ledger      => "Ledger"
  :minute_book => "Minute book"
  :register    => "Register"
  :deeds       => "Deeds"
  :map         => "Map"
  :newspaper   => "Newspaper"
  :photographs => "Photographs"
  :letters     => "Letters"
  :other       => "Other"
}

pub view InquiryIcon(kind: InquiryKind) {
  match kind {
    :house => <Icon name={icons.house}/>
    :trade => <Icon name={icons.anvil}/>
    :event => <Icon name={icons.calendar_days}/>
    :other => <Icon name={icons.signpost}/>
  }
}

pub view StatusBadge(status: Status) {
  match status {
    :open => <span class="badge hue-1">"On the desk"</span>
    :waiting => <span class="badge warning">"Nothing found so far"</span>
    :returned => <span class="badge primary">"Back on the desk"</span>
    :answered => <span class="badge success">"Answered"</span>
    :withdrawn => <span class="badge">"Withdrawn"</span>
  }
}

pub view UnreadBadge() {
  <span class="badge warning">"Asker wrote again"</span>
}

pub table outcome_label(outcome: Outcome) -> Str {
  :nothing => "Nothing there"
  :found   => "Found something"
}

pub view OutcomeBadge(outcome: Outcome) {
  <span class="badge" class.success={outcome is :found}>{outcome_label(outcome)}</span>
}
