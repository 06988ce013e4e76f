// Making several changes to a slip. The draft is only here, as the list of what was done to it, and
// the server says what comes of that.
import calls
import icons { Icon }
import router
import widgets/toasts
import ../../share/custody { Desk }
import ../../share/limits
import ../../share/reasons { Reason }
import ../../share/words
import ../../src/draft { LineId, NewLine, Touch }
import ../../src/draft_sheet { DraftLine, DraftSheet }
import ../../src/register
import ../../src/sets
import ../../src/sheet { Sheet }
import ./draft_forms { AddLineForm, CorrectLineForm }
import ./draft_lines { DraftRow, name_of }
import ./desks { DeskMark }
import ./form_parts { NoteField, ReasonField }
import ./layout { Shell }

view DraftScreen(number: Text) at "/manuscripts/{number}/draft" in Shell {
  live found = await Server.register.slip(number, none, false)

  <title>"{number}: make several changes"</title>
  if @found.sheet is some(sheet) {
    // Samples that are loaded afresh are other slips, under the same numbers.
    <Drafting sheet={sheet} key={sheet.summary.edition.sample_load}/>
  }
}

view Drafting(sheet: Sheet) {
  var touches = List<Touch>()
  var is_over = false
  live latest = Server.sets.preview(sheet.summary.number, @touches)
  live shown = calls.keep_previous(@latest)

  task guard_draft {
    run while not @is_over and (@shown.value?.change_count else 0) > 0

    await router.ask_before_leaving("Leave this draft without saving it?")
  }

  fn leave() {
    @is_over = true
    router.return_to("/manuscripts/{sheet.summary.number}")
  }

  <header>
    <hgroup>
      <h1>"Make several changes"</h1>
      <p>"{sheet.summary.number}, {sheet.summary.title}. Nobody else sees this draft."</p>
    </hgroup>
  </header>
  if @latest.failure is some(error) { <p class="alert danger" role="alert">{error.message}</p> }
  if @shown.value is some(draft) and not @is_over {
    <Draft
      sheet={sheet}
      draft={draft}
      touches={edit @touches}
      is_stale={@shown.is_stale}
      on.leave={leave()}
    />
  }
}

type OpenForm = adding | correcting(DraftLine)

// While `is_stale`, the last touch isn't shown yet, and so the draft can't be saved.
view Draft(sheet: Sheet, draft: DraftSheet, edit touches: List<Touch>, is_stale: Bool, on.leave) {
  live decision = calls.deciding_on(draft.edition)
  live kept = @touches.filter(touch => draft.lines.any(line => line.id == touch.line))
  var open_form: OpenForm? = none
  var lines_added = 0

  fn add(lines: [NewLine]) {
    for new in lines {
      @lines_added += 1
      @touches.push(Touch { line: :added(@lines_added), act: :add(new) })
    }

    @open_form = none
  }

  // Another line may have passed this one and been passed back. That goes too, or it would show.
  fn take_back(id: LineId) {
    @touches.retain(touch => {
      passes_it = touch.act == :move_above(id) or touch.act == :move_below(id)
      is_spent = passes_it and draft.lines.any(line => line.id == touch.line and line.mark is none)
      touch.line != id and not is_spent
    })
  }

  <div class="draft">
    <Result draft={draft}/>
    <ol aria-label="Handovers" tabindex="-1">
      for line in draft.lines {
        <DraftRow
          line={line}
          problem={if draft.outcome is :refused(id, why) and id == line.id { why } else { none }}
          on.act={@touches.push(Touch { line: line.id, act: value })}
          on.correct={@open_form = OpenForm.correcting(line)}
          on.take_back={take_back(line.id)}
        />
      }
    </ol>
    <div class="actions">
      <button on.click={@open_form = OpenForm.adding}>
        <Icon name={icons.plus}/>"Add a handover"
      </button>
    </div>
  </div>
  for gone in draft.dropped {
    <p class="alert warning dropped" role="alert">
      "Someone has since changed “{gone.said}”, so this draft has dropped your change to it."
    </p>
  }

  // allow(unchecked-edit): it's sent with the slip's edition, and refused if that has changed.
  <form
    class="form-card"
    data-never-store=""
    on.submit={
      await Server.sets.save(@decision.seen, @kept, form)
      toasts.show("The changes are on the slip.", kind: :success)
      await on.leave()
    }
  >
    <ReasonField reasons={Reason.all}/>
    <NoteField/>
    <footer>
      <button type="button" on.click={on.leave()}>"Cancel the draft"</button>
      <button class="primary" disabled={is_stale}>"Save the changes"</button>
    </footer>
  </form>

  match @open_form {
    none => {}
    some(:adding) => <AddLineForm
      sheet={sheet}
      reviewers={draft.reviewers}
      on.add={add(value)}
      on.close={@open_form = none}
    />
    some(:correcting(line)) => <CorrectLineForm
      sheet={sheet}
      line={line}
      on.correct={
        @touches.push(Touch { line: line.id, act: :correct(value) })
        @open_form = none
      }
      on.close={@open_form = none}
    />
  }
}

// It stays in sight, and is read out, as the lines are changed.
view Result(draft: DraftSheet) {
  <div class="result" role="status">
    <p class="eyebrow count" class.danger={draft.change_count > limits.max_changes}>
      "Draft: {draft.change_count.with_noun("change", "changes")}"
      if draft.change_count > limits.max_changes { ", and a set has at most {limits.max_changes}" }
    </p>
    match draft.outcome {
      :refused(id, why) => <p class="verdict danger"><strong>"See {name_of(id)}. "</strong>{why}</p>
      :fits(position, charged) => {
        <p class="verdict">
          if position.desk is none {
            "It would be closed: " <strong>{position.status}</strong>
          } else {
            "It would be with: " <strong>{position.holder}</strong>
          }
          ", since {words.date(position.since)}"
        </p>
        <dl>
          for desk in Desk.all {
            <div class.differs={charged.at(desk) != draft.charged_today.at(desk)}>
              <dt><DeskMark desk={desk}/></dt>
              <dd>
                <strong>"{charged.at(desk)}"</strong>
                " "
                <small>"today {draft.charged_today.at(desk)}"</small>
              </dd>
            </div>
          }
        </dl>
      }
    }
  </div>
}
