import test_tabs { css }
import server/scenarios
import ./account { joined }
import ./catalog { shelve, volunteer }
import ./main { play }
import ./replies { reply_to }
import ./returns { left_waiting, status_of }
import ./asking

with scenarios

fn filed_under(subject: SubjectName) -> Filing {
  Filing { subject, years: Years { first: 1880, last: 1900 } }
}

test "refiling under the catalog's word brings an inquiry back, and its asker sees why"
    with test_tabs {
  play(() => {
    (vi, ann) = (volunteer("vi"), joined("ann"))
    _ = shelve(vi, "Day book", "Forge", 1880, 1900)
    id = left_waiting(ann, vi, "Smithy", 1880, 1900)
    tab = vi.open_tab("/desk/{id}")
    tab.click("Refile")
    tab.type("Subject", "forge")
    tab.click("Forge")
    tab.click("Save")
    expect ann.open_tab("/inquiries/{id}").texts(css("h1, .badge, .milestone")) == [
      "Back on the desk",
      "Forge, 1880–1900",
      "Refiled on Mar 1, 2027, from “Smithy, 1880–1900”.",
      "Came back to the desk on Mar 1, 2027, for “Day book”.",
    ]
  })
}

test "refiling brings nothing back without a new lead, and is refused if stale or closed" {
  play(() => {
    (vi, ann) = (volunteer("vi"), joined("ann"))
    _ = shelve(vi, "Day book", "Forge", 1880, 1900)
    id = left_waiting(ann, vi, "the forge", 1880, 1900)
    _ = vi.send(Server.refiling.refile(id, Edit.of(filed_under("the forge"), filed_under("Forge"))))
    expect status_of(ann, id) is :waiting

    stale = Server.refiling.refile(id, Edit.of(filed_under("the forge"), filed_under("Inn")))
    expect vi.send(stale) fails e and e.code == "changed_elsewhere"

    closed_as = each("withdrawn", "answered")
    if closed_as == "answered" {
      reply_to(vi, id, :answer)
    } else {
      ann.send(Server.asking.withdraw(id))
    }

    too_late = Server.refiling.refile(id, Edit.of(filed_under("Forge"), filed_under("Inn")))
    expect vi.send(too_late) fails e and e.message.contains(closed_as)
  })
}
