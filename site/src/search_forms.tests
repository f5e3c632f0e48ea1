import ../../share/years { Years }

type Run = Int where 1 <= it <= 120

test "each source is offered once its whole label is typed" (volumes: Run) {
  entries = List.filled_by(volumes, i => catalog.Entry {
    id: "{i}",
    details: catalog.Details {
      title: "Minutes",
      subjects: ["Vestry"],
      years: Years { first: 1800 + i, last: 1800 + i + i % 2 },
    },
    added_at: Moment.epoch(),
  })

  for entry in entries {
    label = titled([entry], "")[0].label
    expect titled(entries, label).any(option => option.value == entry.id)
  }
}
