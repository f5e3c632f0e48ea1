// The flag on an inquiry whose asker has written again, as it's saved.
import server/store
import ./inquiry { Event }

// The time of the first unread message, and its position in the inquiry's history. Times alone can
// tie, or go backward with the clock. A flag that was saved as just a time has no position.
pub data Flag { since: Moment, position: Size? }

pub Flag is store.Row {
  version = 2
  fn upgrade(take since: Moment) -> Flag { Flag { since, position: none } }
}

// Every message from this position on is unread.
pub fn Flag.unread_from(self, history: [Event]) -> Size {
  @position
    else history.find_where(it => it.step is :message(_) and it.at == @since)
    else panic("a flag has the time of its message")
}
