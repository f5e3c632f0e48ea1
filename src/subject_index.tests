import test_tabs { css }
import extra/data_table { Query }
import server/scenarios
import ./desk
import ./helpers/archive { enter, enter_ashby, shelve }
import ./helpers/inquiries { ask_about, lead_lines, search_in_vain }
import ./helpers/users { joined, volunteer }
import ./main { play }

with scenarios

test "a source covers the entries below it, and the nearest comes first among ties" with test_tabs {
  play(() => {
    (vi, ann) = (volunteer("vi"), joined("ann"))
    _ = enter_ashby(vi)
    _ = shelve(vi, "Census", "Ashby", 1840, 1870)
    rates = shelve(vi, "Rate book", "High St", 1800, 1900)
    _ = shelve(vi, "Deeds", "Ashby", 1700, 1950, also: ["12 High Street"])
    _ = shelve(vi, "Lease", "12 High Street", 1859, 1865)
    _ = shelve(vi, "Will", "14 High Street", 1850, 1859)
    house = ask_about(ann, "12 High Street", 1850, 1859)
    street = ask_about(ann, "High Street", 1850, 1859)
    _ = ask_about(ann, "12 High Street", 1951, 1960)

    expect lead_lines(vi, street) == ["Rate book by High St", "Census by Ashby", "Deeds by Ashby"]
    tab = vi.open_tab("/desk/{house}")
    expect tab.texts(css("#leads :is(.entry-title, .matched)")) == [
      "Deeds",
      "Rate book",
      "Matches through “High St”",
      "Census",
      "Matches through “Ashby”",
      "Lease",
    ]

    tab.click("Census")
    expect tab.texts(css("#to-search a")).sorted()
      == ["12 High Street, 1850–1859", "High Street, 1850–1859"]
    expect tab.texts(css(".matched")) == ["Matches through “Ashby”", "Matches through “Ashby”"]

    search_in_vain(vi, street, rates)
    counts = vi.send(Server.desk.list(:on_desk, Query {})).inquiries.rows.map(it => it.lead_count)
    expect counts.sorted() == [0, 2, 4]
  })
}

test "an entry's names are all as near, and a source with the very name asked for has no mark" {
  play(() => {
    (vi, ann) = (volunteer("vi"), joined("ann"))
    _ = enter(vi, "Forge", also: ["Smithy", "Farrier"])
    _ = shelve(vi, "Long", "Smithy", 1800, 1900)
    _ = shelve(vi, "First", "Farrier", 1850, 1860)
    _ = shelve(vi, "Second", "Forge", 1850, 1860, also: ["the smithy"])
    _ = shelve(vi, "Third", "Forge", 1850, 1860)
    expect lead_lines(vi, ask_about(ann, "Smithy", 1850, 1860))
      == ["First by Farrier", "Second", "Third by Forge", "Long"]
  })
}
