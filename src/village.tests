// A village with some history behind it. To look at a screen with this data, give `stet eval
// src/main.stet` a line such as `village().margaret.open_tab("/desk").screenshot("desk")`.
import test_tabs { css }
import server/scenarios { TestClient, wait }
import ../share/years { Year, Years }
import ./account { joined }
import ./asking { Letter }
import ./catalog { Details, SubjectNames, volunteer }
import ./indexing { enter }
import ./inquiry { InquiryKind, Question }
import ./main { play }
import ./replies { seen_now }
import ./searching { Findings }
import ./source { SourceKind, Title }
import ./subjects { SubjectName }

pub type Village {
  pub margaret: TestClient,
  pub tom: TestClient,
  pub forge_inquiry: Text,
  pub day_book: Text,
}

fn write_in(
  asker: TestClient,
  kind: InquiryKind,
  subject: SubjectName,
  span: (Year, Year),
  question: Question,
) -> Text {
  wait(20h)
  asker.send(Server.asking.ask(Letter {
    kind,
    subject,
    years: Years { first: span.0, last: span.1 },
    question,
  }))
}

fn hold(
  staff: TestClient,
  title: Title,
  kind: SourceKind,
  span: (Year, Year),
  names: SubjectNames,
) -> Text {
  covered = Years { first: span.0, last: span.1 }
  staff.send(Server.catalog.add(Details {
    title,
    kind,
    subjects: names,
    years: covered,
    shelf: "Reading room, shelf 2",
    donor: "The Pargeter family",
  }))
}

pub fn village() -> Village {
  (margaret, tom, priya) = (volunteer("Margaret"), joined("Tom"), joined("Priya"))
  rates = hold(margaret, "Poor rate book", :ledger, (1840, 1885), [
    "Rose Cottage", "Blacksmiths", "Water Mill",
  ])
  vestry = hold(margaret, "Vestry minutes, volume 3", :minute_book, (1862, 1894), [
    "St Mary's", "Blacksmiths",
  ])
  _ = hold(margaret, "Kelly's county directory", :register, (1897, 1897), [
    "Blacksmiths", "Water Mill",
  ])
  _ = hold(margaret, "Tithe map and apportionment", :map, (1841, 1841), ["Rose Cottage"])

  forge = write_in(
    tom,
    :trade,
    "Blacksmiths",
    (1875, 1905),
    "My great-grandfather Eli Marsh is said to have been apprenticed at the forge. Is there any record of him, or of his master?",
  )
  flood = write_in(
    tom,
    :event,
    "The Great Flood",
    (1912, 1912),
    "Is it true that the footbridge was carried away?",
  )
  mill = write_in(tom, :house, "Water Mill", (1850, 1900), "Who was the last miller?")
  _ = write_in(
    priya,
    :house,
    "Rose Cottage",
    (1830, 1870),
    "We found a bread oven behind the plaster. Was the cottage ever a bakery?",
  )
  _ = write_in(
    priya,
    :event,
    "Coronation pageant",
    (1953, 1953),
    "My mother played Britannia. Are there any photographs?",
  )

  margaret.send(Server.searching.log(forge, rates, Findings {
    text: "Read 1875 to 1885. The forge is rated to J. Pargeter throughout. Tried Marsh, March and Mash.",
  }))

  margaret.send(Server.searching.log(forge, vestry, Findings {}))
  margaret.send(Server.searching.log(mill, rates, Findings { outcome: :found, text: "Folio 88." }))
  margaret.send(
    Server.replies.send(
      seen_now(margaret, mill),
      :answer,
      "It was Jabez Hale, who paid the rates until 1884.",
    )
  )
  for id in [copy forge, flood] {
    margaret.send(
      Server.replies.send(
        seen_now(margaret, id),
        :nothing_found,
        "Nothing has turned up so far, but we'll keep your question.",
      )
    )
  }

  wait(20h)
  day_book = hold(margaret, "Pargeter's forge day book", :ledger, (1882, 1914), ["Blacksmiths"])
  Village { margaret, tom, forge_inquiry: forge, day_book }
}

// The same, once Margaret has begun the index.
pub fn indexed_village() -> Village {
  made = village()
  parish = enter(made.margaret, "Ashby", also: ["Ashby St Mary"])
  lane = enter(made.margaret, "Mill Lane", also: ["Back Lane", "Watery Lane"], part_of: parish)
  _ = enter(
    made.margaret,
    "Rose Cottage",
    also: ["4, Mill Lane", "The Old Bakehouse"],
    part_of: lane,
  )
  _ = enter(made.margaret, "Water Mill", part_of: lane)
  _ = enter(made.margaret, "Forge", also: [
    "Blacksmiths", "Smithy", "Farriers", "Pargeter's Yard", "Shoeing smiths",
  ])
  _ = hold(made.margaret, "Census returns", :register, (1841, 1911), ["Ashby"])
  _ = hold(made.margaret, "Parish magazine", :newspaper, (1910, 1914), ["Floods"])
  made
}

test "the village's desk and an asker's list agree with what has happened"
    with scenarios, test_tabs {
  play(() => {
    Village { margaret, tom, .. } = village()
    office = margaret.open_tab("/")
    expect office.texts(css("[role=tab]"))
      == ["On the desk 3", "Waiting 1", "Answered 1", "Withdrawn 0"]
    expect office.texts(css("tbody a")) == ["Blacksmiths", "Rose Cottage", "Coronation pageant"]
    expect tom.open_tab("/").texts(css(".cards .row > *")) == [
      "Answered",
      "1 source checked",
      "Nothing found so far",
      "0 sources checked",
      "Back on the desk",
      "2 sources checked",
    ]
  })
}

test "the village's headings, years and dates read back rightly" with scenarios, test_tabs {
  play(() => {
    Village { margaret, tom, forge_inquiry, day_book } = village()
    office = margaret.open_tab("/desk")
    expect office.texts(css("tbody tr:first-child td + td"))
      == ["1875–1905", "Tom", "Mar 2, 2027", "2", "2"]

    margaret.send(Server.searching.log(forge_inquiry, day_book, Findings {}))
    office.click("Blacksmiths")
    expect office.texts(css("h2")) == ["Correspondence", "Not yet searched (1)", "Searched (3)"]
    office.click("Poor rate book")
    expect office.texts(css("h2"))
      == ["Catalog card", "Inquiries to search it for (1)", "Already searched for (2)"]

    expect tom.open_tab("/inquiries/{forge_inquiry}").texts(css("#checked :is(h2, small)")) == [
      "Sources checked for you (3)",
      "Ledger · 1840–1885 · checked Mar 5, 2027",
      "Minute book · 1862–1894 · checked Mar 5, 2027",
      "Ledger · 1882–1914 · checked Mar 6, 2027",
    ]
  })
}
