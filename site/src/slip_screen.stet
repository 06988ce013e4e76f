// One manuscript's routing slip, and what can be written on it.
import calls
import icons { Icon }
import widgets/tabs
import widgets/toasts
import ../../share/kinds { Kind }
import ../../src/corrections
import ../../src/handovers
import ../../src/register
import ../../src/sheet { Sheet, SheetLine }
import ./correction_form { CorrectionForm }
import ./handover_form { HandoverButtons, HandoverForm }
import ./layout { Shell }
import ./routing_slip { RoutingSlip, Side }

view SlipScreen(number: Text, edit side: Side = :front) at "/manuscripts/{number}" in Shell {
  live sheet = await Server.register.slip(number)

  <title>"{number}: {@sheet.summary.title}"</title>
  <Blotter sheet={@sheet} side={edit @side}/>
}

type OpenForm = handover(Kind?) | correction(SheetLine)

// Every write is sent from here, with the edition of the slip that the person was looking at.
view Blotter(sheet: Sheet, edit side: Side) {
  live decision = calls.deciding_on(sheet.summary.edition)
  var open_form: OpenForm? = none

  fn finish(message: Str) {
    @open_form = none
    toasts.show(message, kind: :success)
  }

  <div class="row screen-only">
    <HandoverButtons sheet={sheet} on.choose={@open_form = OpenForm.handover(value)}/>
    <button class="ghost end" on.click={Window.print()}><Icon name={icons.printer}/>"Print"</button>
  </div>
  <div class="sides">
    <tabs.Tabs
      id="sides"
      class="screen-only"
      aria-label="Sides of the slip"
      items={Side.all}
      selected={@side}
      on.select={@side = value}
    >
      view label(shown) {
        if shown is :front { "Slip" } else { "History ({sheet.history.size})" }
      }
    </tabs.Tabs>
    <tabs.Panel id="sides">
      <RoutingSlip
        sheet={sheet}
        side={@side}
        on.change_line={@open_form = OpenForm.correction(value)}
      />
    </tabs.Panel>
  </div>

  match @open_form {
    none => {}
    some(:handover(kind)) => <HandoverForm
      sheet={sheet}
      given_kind={kind}
      on.close={@open_form = none}
      on.record={
        await Server.handovers.record(@decision.seen, value.0, value.1)
        finish("It's on the slip.")
      }
    />
    some(:correction(line)) => <CorrectionForm
      line={line}
      on.close={@open_form = none}
      on.correct={
        await Server.corrections.correct(@decision.seen, line.entry_number, value.0, value.1)
        finish("The line is corrected.")
      }
      on.strike={
        await Server.corrections.strike(@decision.seen, line.entry_number, value)
        finish("The line is struck out.")
      }
    />
  }
}
