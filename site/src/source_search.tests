import ../../share/years { Years }
import ../../src/subjects { SubjectName }

type Run = Int where 1 <= it <= 120

test "each source is offered once its whole label is typed" (volumes: Run) {
  listed = List.filled_by(volumes, i => ListedSource {
    id: "{i}",
    details: Details {
      title: "Minutes",
      subjects: ["Vestry"],
      years: Years { first: 1800 + i, last: 1800 + i + i % 2 },
    },
    added_at: Moment.epoch(),
  })

  search = SourceSearch(listed)
  for source in listed {
    expect search.find(label_of(source.details)).options.any(option => option.value == source.id)
  }
}

fn photograph(subject: SubjectName) -> ListedSource {
  details = Details {
    title: "Photograph",
    subjects: [subject],
    years: Years { first: 1900, last: 1910 },
  }

  ListedSource { id: subject, details, added_at: Moment.epoch() }
}

test "each of many alike is offered first for its subject, and more are owned up to" (houses: Run) {
  search = SourceSearch(List.filled_by(houses, i => photograph("House {houses - i}")))
  for number in 1..=houses {
    expect search.find("photograph house {number}").options[0].value == "House {number}"
  }

  offer = search.find("photograph")
  expect offer.options.size == min(houses, 50) and offer.has_more == (houses > 50)
}

test "a subject is found in any spelling that matches it" {
  search = SourceSearch([photograph("Water\u{2011}Mill"), photograph("St Mary´s")])
  expect search.find("water-mill").options.map(it => it.value) == ["Water\u{2011}Mill"]
  expect search.find("Mary's 1900-1910").options.map(it => it.value) == ["St Mary´s"]
}
