// Why an entry was written late, or changes an earlier one. Authors read these, so they come from a
// list. Words that someone typed could name a reviewer.

pub table Reason  | label: Str {
  found_in_email  | "Found in the email"
  heard_later     | "Only heard of it later"
  not_written     | "Not written down at the time"
  wrong_day       | "The day was wrong"
  wrong_person    | "The person was wrong"
  wrong_decision  | "The decision was wrong"
  wrong_order     | "The order was wrong"
  never_happened  | "It didn't happen"
  mistyped        | "It was mistyped"
  authors_request | "The authors asked for it"
  other           | "Another reason"
}
