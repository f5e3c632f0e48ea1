// Reads the screens back, with the data in helpers/village.tests.
import test_tabs { css }
import server/scenarios
import ./helpers/village { Village, village }
import ./main { play }
import ./searching { Findings }

test "the village's desk and an asker's list agree with what has happened"
    with scenarios, test_tabs {
  play(() => {
    Village { margaret, tom, .. } = village()
    office = margaret.open_tab("/")
    expect office.texts(css("[role=tab]"))
      == ["On the desk 3", "Waiting 1", "Answered 1", "Withdrawn 0"]
    expect office.texts(css("tbody a")) == ["Blacksmiths", "Rose Cottage", "Coronation pageant"]
    expect tom.open_tab("/").texts(css(".cards .row > *")) == [
      "Answered",
      "1 source checked",
      "Nothing found so far",
      "0 sources checked",
      "Back on the desk",
      "2 sources checked",
    ]
  })
}

test "the village's headings, years and dates read back rightly" with scenarios, test_tabs {
  play(() => {
    Village { margaret, tom, forge_inquiry, day_book } = village()
    office = margaret.open_tab("/desk")
    expect office.texts(css("tbody tr:first-child td + td"))
      == ["1875–1905", "Tom", "Mar 2, 2027", "2", "2"]

    margaret.send(Server.searching.log(forge_inquiry, day_book, Findings {}))
    office.click("Blacksmiths")
    expect office.texts(css("h2")) == ["Correspondence", "Not yet searched (1)", "Searched (3)"]
    office.click("Poor rate book")
    expect office.texts(css("h2"))
      == ["Catalog card", "Inquiries to search it for (1)", "Already searched for (2)"]

    expect tom.open_tab("/inquiries/{forge_inquiry}").texts(css("#checked :is(h2, small)")) == [
      "Sources checked for you (3)",
      "Ledger · 1840–1885 · checked Mar 5, 2027",
      "Minute book · 1862–1894 · checked Mar 5, 2027",
      "Ledger · 1882–1914 · checked Mar 6, 2027",
    ]
  })
}
