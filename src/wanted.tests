import test_tabs { css }
import server/scenarios
import ./asking
import ./helpers/archive { enter }
import ./helpers/inquiries { ask_about, left_waiting }
import ./helpers/users { joined, volunteer }
import ./main { play }

test "the wanted list groups waiting inquiries by subject" with scenarios, test_tabs {
  play(() => {
    (vi, ann) = (volunteer("vi"), joined("ann"))
    _ = (left_waiting(ann, vi, "Flood", 1912, 1912), left_waiting(ann, vi, "Mill", 1890, 1910))
    scenarios.wait(24h)
    _ = (left_waiting(ann, vi, "the mill", 1880, 1900), left_waiting(ann, vi, "Mill", 1750, 1760))
    _ = ask_about(ann, "Mill", 1600, 1650)
    ann.send(Server.asking.withdraw(left_waiting(ann, vi, "Inn", 1880, 1900)))

    expect vi.open_tab("/wanted").texts(css("tbody td")) == [
      "Mill", "1750–1760, 1880–1910", "3", "Mar 1, 2027",
      "Flood", "1912", "1", "Mar 1, 2027",
    ]
  })
}

test "an entry's names share a line under its heading, and its parts have their own"
    with scenarios, test_tabs {
  play(() => {
    (vi, ann) = (volunteer("vi"), joined("ann"))
    _ = enter(vi, "Forge Yard", part_of: enter(vi, "Forge", also: ["Smithy"]))
    _ = left_waiting(ann, vi, "Smithy", 1800, 1810)
    _ = left_waiting(ann, vi, "the forge", 1805, 1820)
    _ = left_waiting(ann, vi, "forge yard", 1900, 1900)

    expect vi.open_tab("/wanted").texts(css("tbody td")) == [
      "Forge", "1800–1820", "2", "Mar 1, 2027",
      "Forge Yard", "1900", "1", "Mar 1, 2027",
    ]
  })
}

test "spans that touch are joined, and a year's gap keeps them apart" with scenarios, test_tabs {
  play(() => {
    (vi, ann) = (volunteer("vi"), joined("ann"))
    for (first, last) in [(1800, 1809), (1810, 1819), (1821, 1821)] {
      _ = left_waiting(ann, vi, "Pound", first, last)
    }

    expect vi.open_tab("/wanted").texts(css("tbody td"))
      == ["Pound", "1800–1819, 1821", "3", "Mar 1, 2027"]
  })
}
