import calls { Edit }
import tasks
import test_tabs
import server/scenarios
import ../share/years { Years }
import ./asking
import ./helpers/archive { shelve }
import ./helpers/inquiries { left_waiting, reply_to, status_of }
import ./helpers/users { joined, volunteer }
import ./main { play }
import ./refiling { Filing }

with scenarios

test "an inquiry can be brought back for a skipped lead, unless it's closed" with test_tabs {
  play(() => {
    (vi, ann) = (volunteer("vi"), joined("ann"))
    _ = shelve(vi, "Day book", "Mill", 1880, 1900)
    id = left_waiting(ann, vi, "Mill", 1880, 1900)
    vi.open_tab("/desk/{id}").click("Bring back to the desk")
    expect status_of(ann, id) is :returned
    expect vi.send(Server.returns.bring_back(id)) fails e and e.message.contains("already on")

    closed_as = each("withdrawn", "answered")
    if closed_as == "answered" {
      reply_to(vi, id, :answer)
    } else {
      ann.send(Server.asking.withdraw(id))
    }

    expect vi.send(Server.returns.bring_back(id)) fails e and e.message.contains(closed_as)
  })
}

test "an inquiry that returns with several leads names the best one" {
  play(() => {
    (vi, ann) = (volunteer("vi"), joined("ann"))
    _ = shelve(vi, "Map", "Mill", 1880, 1880)
    _ = shelve(vi, "Day book", "Mill", 1880, 1900)
    _ = shelve(vi, "Deeds", "Mill", 1880, 1885)
    (skipped, misfiled) =
      (left_waiting(ann, vi, "Mill", 1880, 1900), left_waiting(ann, vi, "Inn", 1880, 1900))
    vi.send(Server.returns.bring_back(skipped))
    was = Filing { subject: "Inn", years: Years { first: 1880, last: 1900 } }
    _ = vi.send(Server.refiling.refile(misfiled, Edit.of(was, Filing { ..was, subject: "Mill" })))
    for id in [skipped, misfiled] {
      expect ann.send(Server.asking.one(id)).history.last()?.step == :returned("Day book")
    }
  })
}
