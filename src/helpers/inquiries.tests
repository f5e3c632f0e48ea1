// What askers and volunteers do with an inquiry in a scene.
import calls { Seen }
import server/scenarios { TestClient, wait }
import ../../share/inquiry_status { Status }
import ../../share/years { Year, Years }
import ../asking { Letter }
import ../inquiry { MessageText }
import ../messages
import ../replies { ReplyKind }
import ../research { Standing }
import ../searching { Findings }
import ../subjects { SubjectName }

// Returns the new inquiry's id. Time then passes, so that no two are asked at the same moment.
pub fn ask_about(asker: TestClient, subject: SubjectName, first: Year, last: Year) -> Text {
  letter = Letter { subject, years: Years { first, last }, question: "Who was there?" }
  id = asker.send(Server.asking.ask(letter))
  wait(1s)
  id
}

// Returns the id of a new inquiry for which nothing has turned up.
pub fn left_waiting(
  asker: TestClient,
  staff: TestClient,
  subject: SubjectName,
  first: Year,
  last: Year,
) -> Text {
  id = ask_about(asker, subject, first, last)
  reply_to(staff, id, :nothing_found)
  id
}

// Time then passes, so that no two are sent at the same moment.
pub fn write_again(asker: TestClient, id: Str, text: MessageText) {
  asker.send(Server.messages.send(id, text))
  wait(1s)
}

const in_vain = Findings { text: "A private remark" }

pub fn search_in_vain(staff: TestClient, inquiry_id: Str, source_id: Str) {
  staff.send(Server.searching.log(inquiry_id, source_id, in_vain))
}

// Strikes out a search that `search_in_vain` logged.
pub fn strike_out_search(staff: TestClient, inquiry_id: Str, source_id: Str) {
  staff.send(Server.searching.strike_out(inquiry_id, source_id, Seen.of(in_vain)))
}

pub fn reply_to(staff: TestClient, id: Str, kind: ReplyKind) {
  staff.send(Server.replies.send(seen_now(staff, id), kind, "With our compliments."))
}

pub fn seen_now(staff: TestClient, id: Str) -> Seen<Standing> {
  Seen.of(staff.send(Server.research.dossier(id)).standing)
}

// ## Reading back

pub fn status_of(asker: TestClient, id: Str) -> Status { asker.send(Server.asking.one(id)).status }

// Returns each lead's title, and the subject that it's said to match through.
pub fn lead_lines(staff: TestClient, id: Str) -> List<Text> {
  staff.send(Server.research.dossier(id)).leads.map(lead => {
    if lead.matched_subject is some(name) { "{lead.title} by {name}" } else { lead.title }
  })
}

// Returns a few words for each step that the asker sees.
pub fn history_of(asker: TestClient, id: Str) -> List<Text> {
  asker.send(Server.asking.one(id)).history.map(event => match event.step {
    :nothing_found(_) => "report"
    :returned(title) => "back for {title}"
    :put_back => "put back"
    else => "another step"
  })
}
