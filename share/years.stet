// Spans of years, which inquiries ask about and sources cover.

pub type Year = Int where 1 <= it <= 9999, "Enter a year, such as 1881."

// Both ends are included, so a single year is 1881 to 1881.
pub data Years { first: Year, last: Year }
  where first <= last, "The last year can't be before the first."

pub fn Years.label(self) -> Text {
  if @first == @last { "{@first}" } else { "{@first}–{@last}" }
}
