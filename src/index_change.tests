import server/scenarios { checkpoint, kill, start, wait }
import ./asking
import ./catalog { Details }
import ./helpers/archive {
  enter, enter_ashby, index_lines, ledger, remove_entry, remove_source, revise, shelve,
}
import ./helpers/inquiries {
  ask_about, history_of, lead_lines, left_waiting, reply_to, search_in_vain, seen_now, status_of,
}
import ./helpers/users { joined, volunteer }
import ./indexing { EntryDetails }
import ./main { play }
import ./replies

with scenarios

test "another name brings an inquiry back, and taking it out puts that back, with no mail" {
  play(() => {
    (vi, ann, bo) = (volunteer("vi"), joined("ann"), joined("bo"))
    _ = shelve(vi, "Day book", "Forge", 1855, 1870)
    roll = shelve(vi, "Roll", "Chapel", 1855, 1870)
    id = left_waiting(ann, vi, "Smithy", 1850, 1860)
    bos = [(1850, 1860), (1900, 1910), (1850, 1860)].map(
      span => left_waiting(bo, vi, "Smithy", span.0, span.1)
    )
    bo.send(Server.asking.withdraw(bos[0]))
    reply_to(vi, bos[2], :answer)
    wait(1m)
    (since, bos_before) = (checkpoint(), bo.send(Server.asking.mine()))

    details = EntryDetails { heading: "Forge", other_names: ["Smithy"] }
    expect vi.send(Server.indexing.would_return(none, details)) is :returning([only])
      and only.id == id
    expect status_of(ann, id) is :waiting and index_lines(vi).is_empty()
    forge = vi.send(Server.indexing.add(details))
    expect status_of(ann, id) is :returned and lead_lines(vi, id) == ["Day book by Forge"]
    expect ann.send(Server.asking.one(id)).letter.subject == "Smithy"

    revise(vi, forge, (edit it) => it.other_names.clear())
    expect status_of(ann, id) is :waiting
    revise(vi, forge, (edit it) => it.other_names.push("Smithy"))
    search_in_vain(vi, id, roll)
    remove_entry(vi, forge)
    expect status_of(ann, id) is :returned and lead_lines(vi, id).is_empty()
    expect history_of(ann, id) == ["report", "back for Day book", "put back", "back for Day book"]

    wait(1m)
    expect bo.send(Server.asking.mine()) == bos_before
    for name in ["ann", "bo"] {
      expect since.outgoing_calls("MAIL {name}@example.com").is_empty()
    }
  })
}

test "a lead that was left unsearched isn't new for matching in another way" {
  play(() => {
    (vi, ann) = (volunteer("vi"), joined("ann"))
    (mill_lane, church_lane) = (enter(vi, "Mill Lane"), enter(vi, "Church Lane"))
    cottage = enter(vi, "Rose Cottage", part_of: mill_lane)
    rates = shelve(vi, "Rate book", "Mill Lane", 1800, 1900, also: ["Church Lane"])
    id = left_waiting(ann, vi, "Rose Cottage", 1850, 1860)

    revise(vi, cottage, (edit it) => { it.part_of = church_lane })
    expect status_of(ann, id) is :waiting
    was = vi.send(Server.catalog.list())[0].details
    _ = vi.send(Server.catalog.correct(rates, calls.Edit.of(was, Details {
      ..was,
      subjects: ["Mill Lane", "Church Lane", "Rose Cottage"],
    })))

    expect status_of(ann, id) is :waiting

    map = ledger("Map", "Church Lane", 1860, 1860)
    expect vi.send(Server.catalog.would_return(none, map.subjects, map.years)).map(it => it.id)
      == [copy id]
    _ = vi.send(Server.catalog.add(map))
    expect history_of(ann, id) == ["report", "back for Map"]
  })
}

test "moving a street brings back its houses' inquiries, each for its best new lead" {
  play(() => {
    (vi, ann) = (volunteer("vi"), joined("ann"))
    street = enter_ashby(vi).street
    parish = enter(vi, "Norton", also: ["Norton Parva"])
    _ = shelve(vi, "Skipped deeds", "12 High Street", 1850, 1859)
    searched = shelve(vi, "Searched roll", "Norton", 1850, 1859)
    _ = shelve(vi, "Map", "Norton", 1850, 1850)
    _ = shelve(vi, "Long register", "Norton", 1700, 1950)
    _ = shelve(vi, "Census", "Norton Parva", 1840, 1870)
    _ = shelve(vi, "Later census", "Norton", 1840, 1870)
    (id, beside) =
      (ask_about(ann, "12 High Street", 1850, 1859), left_waiting(ann, vi, "Ashby", 1850, 1859))
    search_in_vain(vi, id, searched)
    reply_to(vi, id, :nothing_found)

    revise(vi, street, (edit it) => { it.part_of = parish })
    expect history_of(ann, id) == ["report", "back for Census"]
    expect status_of(ann, beside) is :waiting

    // It still has the deeds.
    revise(vi, street, (edit it) => { it.part_of = none })
    expect status_of(ann, id) is :returned
  })
}

test "a report is refused once an entry has given its inquiry a lead, which a restart keeps" {
  play(() => {
    (vi, wu, ann) = (volunteer("vi"), volunteer("wu"), joined("ann"))
    _ = shelve(vi, "Day book", "Forge", 1855, 1870)
    id = ask_about(ann, "Smithy", 1850, 1860)
    report = Server.replies.send(seen_now(vi, id), :nothing_found, "Sorry.")
    _ = enter(wu, "Forge", also: ["Smithy"], part_of: enter(wu, "Ashby"))
    expect vi.send(report) fails e and e.message.contains("has changed")

    kill()
    start([])
    expect index_lines(vi) == ["Ashby", "Forge = Smithy < Ashby"]
    expect status_of(ann, id) is :open and lead_lines(vi, id) == ["Day book by Forge"]
  })
}

test "the index and the catalog each put back an inquiry that the other brought back" {
  play(() => {
    (vi, ann) = (volunteer("vi"), joined("ann"))
    id = left_waiting(ann, vi, "Smithy", 1850, 1860)
    ledger_id = shelve(vi, "Ledger", "Farriers", 1850, 1860)
    smithy = enter(vi, "Smithy", also: ["Farriers"])
    remove_source(vi, ledger_id)
    _ = shelve(vi, "Bill", "Farriers", 1855, 1855)
    remove_entry(vi, smithy)
    expect history_of(ann, id)
      == ["report", "back for Ledger", "put back", "back for Bill", "put back"]
    expect status_of(ann, id) is :waiting
  })
}
