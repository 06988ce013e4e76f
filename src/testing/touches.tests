// What's done to a line in a draft. A line of the slip goes by its entry's number.
import time { Date }
import ../../share/custody { Decision }
import ../corrections { Correction }
import ../draft { NewLine, Touch }

pub fn adding(id: Int, new: NewLine) -> Touch { Touch { line: :added(id), act: :add(new) } }

pub fn redating(number: Int, on: Date) -> Touch {
  Touch { line: :entry(number), act: :correct(Correction { on }) }
}

pub fn deciding(number: Int, on: Date, decision: Decision) -> Touch {
  Touch { line: :entry(number), act: :correct(Correction { on, decision }) }
}

pub fn striking_out(number: Int) -> Touch { Touch { line: :entry(number), act: :strike } }

pub fn moving_above(number: Int, other: Int) -> Touch {
  Touch { line: :entry(number), act: :move_above(:entry(other)) }
}

pub fn moving_below(number: Int, other: Int) -> Touch {
  Touch { line: :entry(number), act: :move_below(:entry(other)) }
}
