// Wording that the page and the server's refusals share.
import time { Date }

// As in "3 Mar 2027", which can't be misread on either side of the Atlantic.
pub fn date(day: Date) -> Text { "{day.day} {month(day.month)} {day.year}" }

pub fn month(number: time.Month) -> Text { time.month_names[number - 1].first_bytes(3) }

pub fn days(count: Int) -> Text { count.with_noun("day", "days") }

pub fn list(items: [Text]) -> Text {
  if items.size < 2 { return items.join("") }
  "{items[..items.size - 1].join(", ")} and {items[items.size - 1]}"
}
