// Recording a handover a second time mustn't change who had the paper (rule 6).
//
// Most repeats make no sense, and are refused for that. But one can seem to fit higher up the slip.
// If Edwin handed a paper back and it then went to Florence, a second "Assigned: Florence" fits
// above his line, and the slip then says that he handed back a paper that was hers.
import calls
import ./handover { Handover, Step }
import ./refusals
import ./slip { Line, Slip }

// A single form looks for a handover's place from the end of its day upward, and gives up here. The
// line above says the same, or the one below assigns the same editor, on whatever day.
pub fn is_beside_its_original(place: Size, handover: Handover, others: [Handover]) -> Bool {
  others[..place].last() == handover
    or (handover.step is :assigned(_) and others.get(place)?.step == handover.step)
}

// Refuses a new line that assigns someone whom the slip already assigns, if another editor's
// handing back or decision would then fall in their time. `below` is the lines that would be below
// it.
pub fn check_new_line(saved: Slip, added: Handover, below: [Line]) {
  :assigned(editor_id) = added.step else return
  ending = below.first_where(line => ends_an_editors_time(line.handover.step)) else return
  if ending.handover.step is :assigned(_) { return }

  // A line that the same set adds or changes isn't saved yet. It will be in the set's writer's
  // name.
  written_by = saved.entries.get(ending.entry)?.by else return
  originals = saved.lines().filter(line => line.handover.step == added.step)
  is_refused = match written_by {
    :editor(writer_id) => writer_id != editor_id and not originals.is_empty()

    // The office may have recorded it for either editor, so only the same day shows a repeat.
    else => originals.any(original => original.handover.on == added.on)
  }

  if is_refused { fail calls.invalid(refusals.already_assigned) }
}

fn ends_an_editors_time(step: Step) -> Bool { step is :assigned(_) | :handed_back | :decided(_) }
