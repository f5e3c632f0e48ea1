// Spans of years, which inquiries ask about and sources cover.

pub type Year = Int where 1 <= it <= 9999, "Enter a year, such as 1881."

// Both ends are included, so a single year is 1881 to 1881.
pub data Years { first: Year, last: Year }
  where first <= last, "The last year can't be before the first."

pub fn Years.label(self) -> Text {
  if @first == @last { "{@first}" } else { "{@first}–{@last}" }
}

pub fn Years.has(self, year: Int) -> Bool { @first <= year <= @last }

pub fn Years.count(self) -> Int { @last - @first + 1 }

// Returns the years that are in both spans, or none if there aren't any.
pub fn Years.overlap(self, other: Years) -> Years? {
  claim every year: Int {
    (result is some(shared) and shared.has(year)) == (@has(year) and other.has(year))
  }

  (first, last) = (max(@first, other.first), min(@last, other.last))
  if first <= last { Years { first, last } } else { none }
}

pub fn Years.count_shared(self, other: Years) -> Int {
  claim result == max(0, min(@last, other.last) - max(@first, other.first) + 1)

  @overlap(other)?.count() else 0
}

// Returns the same years in order, in as few spans as possible.
pub fn merged(spans: [Years]) -> List<Years> {
  var joined = List<Years>()
  for span in spans.sorted_by(it => it.first) {
    if joined.last() is some(previous) and span.first <= previous.last + 1 {
      joined[joined.size - 1] = Years { first: previous.first, last: max(previous.last, span.last) }
    } else {
      joined.push(span)
    }
  }

  joined
}

test "merged spans have the same years, with gaps between them" (spans: List<Years>) {
  joined = merged(spans)
  for year in spans.flat_map(it => [it.first - 1, it.first, it.last, it.last + 1]) {
    expect joined.any(it => it.has(year)) == spans.any(it => it.has(year))
  }

  for i in 1..joined.size { expect joined[i - 1].last + 1 < joined[i].first }
}

test "shared years are counted as they would be one by one" (one: Years, other: Years) {
  var by_hand = 0
  for year in one.first..=one.last {
    if other.first <= year <= other.last { by_hand += 1 }
  }

  expect one.count_shared(other) == by_hand
}
