// The buttons above a slip, and the form that they open to record a handover.
import icons { Icon }
import widgets/menus
import ../../share/kinds { Kind }
import ../../src/handovers { NewHandover }
import ../../src/sheet { Sheet, SheetReview }
import ../../src/writing { Why }
import ./form_parts { Buttons, Choice, FormDialog, LateFields, NoteField, WhenFields }
import ./line_fields { FieldsForKind, KindField }

const max_buttons = 3

// `on.choose` is given none for a late entry, whose kind is chosen in the form.
pub view HandoverButtons(sheet: Sheet, on.choose: Kind?) {
  live next = sheet.offers.next

  for index, kind in @next if index < max_buttons key kind {
    <button
      class.primary={index == 0 and sheet.summary.position.is_mine}
      on.click={on.choose(kind)}
    >
      {kind.action}
    </button>
  }
  if @next.size > max_buttons {
    <menus.Menu>
      view label() { "More" <Icon name={icons.chevron_down}/> }
      for kind in @next[max_buttons..] {
        <menus.MenuItem on.click={on.choose(kind)}>{kind.action}</menus.MenuItem>
      }
    </menus.Menu>
  }
  if not sheet.offers.late.is_empty() {
    <button class="ghost" on.click={on.choose(none)}>
      <Icon name={icons.calendar_plus}/>
      "Add a late entry"
    </button>
  }
}

pub view HandoverForm(sheet: Sheet, given_kind: Kind?, on.record: (NewHandover, Why), on.close) {
  var kind = given_kind

  fn entered(new: NewHandover, why: Why) -> (NewHandover, Why) { (new, why) }

  <FormDialog title={given_kind?.action else "Add a late entry"} on.close={on.close()}>
    // allow(unchecked-edit): it's sent with the slip's edition, and refused if that has changed.
    <form on.submit={await on.record(entered(form))}>
      if given_kind is some(given) {
        <input type="hidden" name="kind" value={given.name}/>
      } else {
        <KindField sheet={sheet} on.choose={@kind = value}/>
      }
      <FieldsForKind sheet={sheet} kind={@kind} is_in_draft={false}>
        <SeatField sheet={sheet} is_late={given_kind is none}/>
      </FieldsForKind>
      if @kind is some(:decided | :withdrawn) and sheet.summary.position.desk == :reviewers {
        <p class="alert warning">"This ends the reviews that are still out."</p>
      }
      if given_kind is none {
        <LateFields label="Day it happened"/>
      } else {
        <WhenFields question="It happened before today" label="Day it happened"/>
      }
      if @kind is some(:sent_for_review | :reported | :letter_sent | :resubmitted) {
        <p class="muted">"This only records it. Send the document itself as you usually do."</p>
      }
      <NoteField/>
      <Buttons action_label="Record it" on.close={on.close()}/>
    </form>
  </FormDialog>
}

// A reviewer answers for themselves, and so has nothing to choose.
view SeatField(sheet: Sheet, is_late: Bool) {
  live reviews = sheet.reviews.filter(review => is_late or review.ending is none)

  if sheet.summary.capacity is not :reviewer {
    <Choice label="Reviewer" name="seat">
      for seat, name in reviewers_by_seat(@reviews) { <option value="{seat}">{name}</option> }
    </Choice>
  }
}

fn reviewers_by_seat(reviews: [SheetReview]) -> Map<Int, Text> {
  Map.of(reviews, review => (review.seat else 0, copy review.reviewer))
}
