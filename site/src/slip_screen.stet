// One manuscript's routing slip, and what can be written on it.
import calls
import icons { Icon }
import router
import tab
import time { Date }
import widgets/tabs
import widgets/toasts
import ../../share/kinds { Kind }
import ../../src/corrections
import ../../src/handovers
import ../../src/manuscripts
import ../../src/register { FoundSlip }
import ../../src/sheet { Sheet, SheetLine }
import ./as_of { AsOfField, PastNotice }
import ./correction_form { CorrectionForm }
import ./handover_form { HandoverButtons, HandoverForm }
import ./heading_forms { AmendForm }
import ./layout { Shell }
import ./routing_slip { RoutingSlip, Side }

view SlipScreen(
  number: Text,
  edit side: Side = :front,
  edit as_of: Date? = none,
  edit authors_copy: Bool = false,
) at "/manuscripts/{number}" in Shell {
  live found = await Server.register.slip(number, @as_of, false)
  live is_insider = @found.sheet?.summary.capacity is some(:office | :editor)

  <title>"{number} {@found.sheet?.summary.title else ""}"</title>
  <div class="slip-screen">
    <div class="row viewing screen-only">
      <AsOfField day={edit @as_of}/>
      if @is_insider or @authors_copy {
        <label>
          <input type="checkbox" role="switch" checked={edit @authors_copy}/>
          "Author's copy"
        </label>
      }
      <button class="ghost wide-only" on.click={Window.print()}>
        <Icon name={icons.printer}/>
        "Print"
      </button>
    </div>
    if @authors_copy {
      <AuthorsCopy number={number} side={edit @side} as_of={edit @as_of}/>
    } else {
      <ShownSlip found={@found} side={edit @side} as_of={edit @as_of}/>
    }
  </div>
}

// It has a query of its own, which isn't awaited. An awaited one would leave the reader's own slip,
// with the reviewers' names, on the screen and the printout until the copy had come.
view AuthorsCopy(number: Text, edit side: Side, edit as_of: Date?) {
  live asked = Server.register.slip(number, @as_of, true)

  if @asked is some(found) {
    <ShownSlip found={found} side={edit @side} as_of={edit @as_of}/>
  } else if @asked.failure is none and tab.online {
    <p class="alert top" role="status">"The author's copy is loading…"</p>
  } else {
    <p class="alert danger top" role="alert">"The author's copy couldn't be loaded."</p>
  }
}

view ShownSlip(found: FoundSlip, edit side: Side, edit as_of: Date?) {
  if found.past_day is some(day) {
    <PastNotice day={day} on.leave={@as_of = none}/>
  } else if found.sheet?.is_copy == true {
    <p class="alert top screen-only">
      "This is what the authors see, so it's safe to print and send to them."
    </p>
  }
  if found.sheet is some(sheet) {
    // Coming back from a copy mustn't look like someone else's change.
    <Blotter sheet={sheet} side={edit @side} key={sheet.is_copy}/>
  } else {
    <p class="empty">"There was no such slip on that day."</p>
  }
}

type OpenForm = handover(Kind?) | correction(SheetLine) | heading

// Every write is sent from here, with the edition of the slip that the person was looking at.
view Blotter(sheet: Sheet, edit side: Side) {
  live decision = calls.deciding_on(sheet.summary.edition)
  var open_form: OpenForm? = none

  fn finish(message: Str) {
    @open_form = none
    toasts.show(message, kind: :success)
  }

  if not sheet.is_copy {
    <div class="row actions top screen-only">
      <HandoverButtons sheet={sheet} on.choose={@open_form = OpenForm.handover(value)}/>
      if sheet.offers.may_draft {
        <button class="ghost" on.click={router.push("/manuscripts/{sheet.summary.number}/draft")}>
          <Icon name={icons.list_ordered}/>
          "Make several changes"
        </button>
      }
      if sheet.heading is not none {
        <button class="ghost" on.click={@open_form = OpenForm.heading}>
          <Icon name={icons.pencil}/>
          "Change the title or authors"
        </button>
      }
    </div>
  }
  <div class="sides">
    <tabs.Tabs
      id="sides"
      class="screen-only"
      aria-label="Sides of the slip"
      items={Side.all}
      selected={@side}
      on.select={@side = value}
    >
      view label(shown) {
        if shown is :front { "Slip" } else { "History ({sheet.history.size})" }
      }
    </tabs.Tabs>
    <tabs.Panel id="sides">
      <RoutingSlip
        sheet={sheet}
        side={@side}
        on.change_line={@open_form = OpenForm.correction(value)}
      />
    </tabs.Panel>
  </div>

  match @open_form {
    none => {}
    some(:handover(kind)) => <HandoverForm
      sheet={sheet}
      given_kind={kind}
      on.close={@open_form = none}
      on.record={
        await Server.handovers.record(@decision.seen, value.0, value.1)
        finish("It's on the slip.")
      }
    />
    some(:heading) => if sheet.heading is some(shown) {
      <AmendForm
        shown={shown}
        on.close={@open_form = none}
        on.amend={
          await Server.manuscripts.amend(@decision.seen, value.0, value.1)
          finish("The slip is amended.")
        }
      />
    }
    some(:correction(line)) => <CorrectionForm
      sheet={sheet}
      line={line}
      on.close={@open_form = none}
      on.correct={
        await Server.corrections.correct(@decision.seen, line.entry_number, value.0, value.1)
        finish("The line is corrected.")
      }
      on.strike={
        await Server.corrections.strike(@decision.seen, line.entry_number, value)
        finish("The line is struck out.")
      }
    />
  }
}
