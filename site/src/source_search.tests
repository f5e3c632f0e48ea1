import ../../share/years { Years }
import ../../src/subjects { SubjectName }

type Run = Int where 1 <= it <= 120

test "each source is offered once its whole label is typed" (volumes: Run) {
  entries = List.filled_by(volumes, i => Entry {
    id: "{i}",
    details: Details {
      title: "Minutes",
      subjects: ["Vestry"],
      years: Years { first: 1800 + i, last: 1800 + i + i % 2 },
    },
    added_at: Moment.epoch(),
  })

  search = SourceSearch(entries)
  for entry in entries {
    expect search.find(label_of(entry.details)).options.any(option => option.value == entry.id)
  }
}

fn photograph(subject: SubjectName) -> Entry {
  details = Details {
    title: "Photograph",
    subjects: [subject],
    years: Years { first: 1900, last: 1910 },
  }

  Entry { id: subject, details, added_at: Moment.epoch() }
}

test "each of many alike is offered first for its subject, and more are owned up to" (houses: Run) {
  search = SourceSearch(List.filled_by(houses, i => photograph("House {houses - i}")))
  for number in 1..=houses {
    expect search.find("photograph house {number}").options[0].value == "House {number}"
  }

  offer = search.find("photograph")
  expect offer.options.size == min(houses, 50) and offer.has_more == (houses > 50)
}

test "a subject is found in any spelling that matches it" {
  search = SourceSearch([photograph("Water\u{2011}Mill"), photograph("St Mary´s")])
  expect search.find("water-mill").options.map(it => it.value) == ["Water\u{2011}Mill"]
  expect search.find("Mary's 1900-1910").options.map(it => it.value) == ["St Mary´s"]
}
