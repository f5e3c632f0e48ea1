// A village with some history behind it. To look at a screen with this data, give `stet eval
// src/main.stet` a line such as `village().margaret.open_tab("/desk").screenshot("desk")`.
import server/scenarios { TestClient, wait }
import ../../share/years { Year, Years }
import ../asking { Letter }
import ../inquiry { InquiryKind, Question }
import ../replies
import ../searching { Findings }
import ../subjects { SubjectName }
import ./archive { enter, shelve }
import ./inquiries { seen_now }
import ./users { joined, volunteer }

const shelf = "Reading room, shelf 2"
const donor = "The Pargeter family"

pub type Village {
  pub margaret: TestClient,
  pub tom: TestClient,
  pub forge_inquiry: Text,
  pub day_book: Text,
}

fn write_in(
  asker: TestClient,
  kind: InquiryKind,
  subject: SubjectName,
  span: (Year, Year),
  question: Question,
) -> Text {
  wait(20h)
  asker.send(Server.asking.ask(Letter {
    kind,
    subject,
    years: Years { first: span.0, last: span.1 },
    question,
  }))
}

pub fn village() -> Village {
  (margaret, tom, priya) = (volunteer("Margaret"), joined("Tom"), joined("Priya"))
  rates = shelve(
    margaret,
    "Poor rate book",
    "Rose Cottage",
    1840,
    1885,
    also: ["Blacksmiths", "Water Mill"],
    shelf: shelf,
    donor: donor,
  )
  vestry = shelve(
    margaret,
    "Vestry minutes, volume 3",
    "St Mary's",
    1862,
    1894,
    also: ["Blacksmiths"],
    kind: :minute_book,
    shelf: shelf,
    donor: donor,
  )
  _ = shelve(
    margaret,
    "Kelly's county directory",
    "Blacksmiths",
    1897,
    1897,
    also: ["Water Mill"],
    kind: :register,
    shelf: shelf,
    donor: donor,
  )
  _ = shelve(
    margaret,
    "Tithe map and apportionment",
    "Rose Cottage",
    1841,
    1841,
    kind: :map,
    shelf: shelf,
    donor: donor,
  )

  forge = write_in(
    tom,
    :trade,
    "Blacksmiths",
    (1875, 1905),
    "My great-grandfather Eli Marsh is said to have been apprenticed at the forge. Is there any record of him, or of his master?",
  )
  flood = write_in(
    tom,
    :event,
    "The Great Flood",
    (1912, 1912),
    "Is it true that the footbridge was carried away?",
  )
  mill = write_in(tom, :house, "Water Mill", (1850, 1900), "Who was the last miller?")
  _ = write_in(
    priya,
    :house,
    "Rose Cottage",
    (1830, 1870),
    "We found a bread oven behind the plaster. Was the cottage ever a bakery?",
  )
  _ = write_in(
    priya,
    :event,
    "Coronation pageant",
    (1953, 1953),
    "My mother played Britannia. Are there any photographs?",
  )

  margaret.send(Server.searching.log(forge, rates, Findings {
    text: "Read 1875 to 1885. The forge is rated to J. Pargeter throughout. Tried Marsh, March and Mash.",
  }))

  margaret.send(Server.searching.log(forge, vestry, Findings {}))
  margaret.send(Server.searching.log(mill, rates, Findings { outcome: :found, text: "Folio 88." }))
  margaret.send(
    Server.replies.send(
      seen_now(margaret, mill),
      :answer,
      "It was Jabez Hale, who paid the rates until 1884.",
    )
  )
  for id in [copy forge, flood] {
    margaret.send(
      Server.replies.send(
        seen_now(margaret, id),
        :nothing_found,
        "Nothing has turned up so far, but we'll keep your question.",
      )
    )
  }

  wait(20h)
  day_book = shelve(
    margaret,
    "Pargeter's forge day book",
    "Blacksmiths",
    1882,
    1914,
    shelf: shelf,
    donor: donor,
  )
  Village { margaret, tom, forge_inquiry: forge, day_book }
}

// The same, once Margaret has begun the index.
pub fn indexed_village() -> Village {
  made = village()
  parish = enter(made.margaret, "Ashby", also: ["Ashby St Mary"])
  lane = enter(made.margaret, "Mill Lane", also: ["Back Lane", "Watery Lane"], part_of: parish)
  _ = enter(
    made.margaret,
    "Rose Cottage",
    also: ["4, Mill Lane", "The Old Bakehouse"],
    part_of: lane,
  )
  _ = enter(made.margaret, "Water Mill", part_of: lane)
  _ = enter(made.margaret, "Forge", also: [
    "Blacksmiths", "Smithy", "Farriers", "Pargeter's Yard", "Shoeing smiths",
  ])
  _ = shelve(
    made.margaret,
    "Census returns",
    "Ashby",
    1841,
    1911,
    kind: :register,
    shelf: shelf,
    donor: donor,
  )
  _ = shelve(
    made.margaret,
    "Parish magazine",
    "Floods",
    1910,
    1914,
    kind: :newspaper,
    shelf: shelf,
    donor: donor,
  )
  made
}
