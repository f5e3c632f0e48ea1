import test_tabs { css }
import server/scenarios
import ./asking
import ./helpers/archive { enter, shelve }
import ./helpers/inquiries { ask_about, left_waiting, reply_to }
import ./helpers/users { joined, volunteer }
import ./main { play }

with scenarios, test_tabs

test "the subjects in no entry are listed alphabetically, with their sources and open questions" {
  play(() => {
    (vi, ann) = (volunteer("vi"), joined("ann"))
    _ = (left_waiting(ann, vi, "the mill", 1850, 1860), ask_about(ann, "MILL", 1850, 1860))
    _ = (shelve(vi, "Roll", "Mill", 1850, 1860), ask_about(ann, "almshouse", 1850, 1860))
    _ = (shelve(vi, "Roll", "Chapel", 1850, 1860), shelve(vi, "Deeds", "chapel", 1850, 1860))
    _ = (shelve(vi, "Roll", "Forge", 1850, 1860), ask_about(ann, "smithy", 1850, 1860))
    _ = enter(vi, "Forge", also: ["Smithy"])
    ann.send(Server.asking.withdraw(ask_about(ann, "Pound", 1850, 1860)))
    reply_to(vi, ask_about(ann, "Chapel", 1850, 1860), :answer)

    expect vi.open_tab("/subjects").texts(css("#loose tbody td")) == [
      "almshouse", "0", "1",
      "Chapel", "2", "0",
      "Mill", "1", "2",
    ]
    expect ann.send(Server.unindexed.list()) fails e and e.kind is :forbidden
  })
}
