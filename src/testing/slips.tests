// Slips that are made by hand, for tests that need no server.
import ../handover { Handover, Step }
import ../slip { Change, Details, Entry, Slip }
import ./days { day }

// Ann's paper, with each of these steps written down by the office on the day that it happened.
pub fn slip_with(steps: [(Int, Step)]) -> Slip {
  var made = Slip { first_details: Details { title: "Tides", author_ids: ["ann"] }, entries: [] }
  write(edit made, :recorded(at(0, :submitted), 0), 0)
  for (number, step) in steps { write(edit made, made.recording(at(number, step)), number) }
  made
}

pub fn at(number: Int, step: Step) -> Handover { Handover { step, on: day(number) } }

pub fn write(edit written: Slip, change: Change, today: Int) {
  written.entries.push(Entry { change, by: :office("mo"), written_on: day(today), reason: :other })
}

// ## At random

const some_steps: List<Step> = [
  :assigned("ed"),
  :assigned("flo"),
  :sent_for_review(1),
  :sent_for_review(2),
  :reported(1),
  :declined(2),
  :decided(:minor_revision),
  :letter_sent(:minor_revision),
  :resubmitted,
  :sent_back,
]

pub type Attempt = record(step: u8, days_ago: u8) | move(line: u8, days_ago: u8) | strike(line: u8)

pub fn change_for(attempt: Attempt, current: Slip, today: Int) -> Change {
  lines = current.lines()
  match attempt {
    :record(step, days_ago) =>
      current.recording(at(today - Int(days_ago) % 4, some_steps[Int(step) % some_steps.size]))
    :move(choice, days_ago) => {
      line = lines[Int(choice) % lines.size]
      current.correcting(line.entry, at(today - Int(days_ago) % 9, line.handover.step))
    }
    :strike(choice) => current.striking(lines[Int(choice) % lines.size].entry)
  }
}

// Ed's paper after each attempt that fits, with one attempt a day.
pub fn slip_after(attempts: [Attempt]) -> Slip {
  var tides = slip_with([(0, :assigned("ed"))])
  for today, attempt in attempts {
    write(edit tides, change_for(attempt, tides, today), today) catch _ {}
  }

  tides
}
