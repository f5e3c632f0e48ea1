import ./helpers/rows { mill_inquiry }

const asked_years = Years { first: 1880, last: 1900 }

// The mill's inquiry, refiled from each of these subjects in turn, at 10 s, 20 s and so on.
fn refiled_from(names: [Str]) -> Inquiry {
  var asked = mill_inquiry(:open)
  for i, name in names {
    asked.history.push(Event {
      at: Moment.epoch() + 10s * (i + 1),
      step: :refiled(name, asked_years),
    })
  }

  asked
}

// Returns the subject that's shown beside a search that the first release saved at this time.
fn old_search_mark(names: [Str], time: Duration) -> Text {
  made = Search { volunteer_id: "vi", searched_at: Moment.epoch() + time }
  earlier_filing(State {}.index, refiled_from(names), made)?.subject else ""
}

test old_search_mark {
  [], 5s                    => ""
  ["Inn", "Forge"], 5s      => "Inn"
  ["Inn", "Forge"], 10s     => "Inn"
  ["Inn", "Forge"], 15s     => "Forge"
  ["Inn", "Forge"], 25s     => ""
  ["the mill", "Forge"], 5s => ""
  ["Mill\u{200e}"], 5s      => ""
}
