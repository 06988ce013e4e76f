// One manuscript's routing slip, and what can be written on it.
import calls
import icons { Icon }
import widgets/toasts
import ../../share/kinds { Kind }
import ../../src/handovers
import ../../src/register
import ../../src/sheet { Sheet }
import ./handover_form { HandoverButtons, HandoverForm }
import ./layout { Shell }
import ./routing_slip { RoutingSlip }

view SlipScreen(number: Text) at "/manuscripts/{number}" in Shell {
  live sheet = await Server.register.slip(number)

  <title>"{number}: {@sheet.summary.title}"</title>
  <Blotter sheet={@sheet}/>
}

type OpenForm = handover(Kind?)

// Every write is sent from here, with the edition of the slip that the person was looking at.
view Blotter(sheet: Sheet) {
  live decision = calls.deciding_on(sheet.summary.edition)
  var open_form: OpenForm? = none

  fn finish(message: Str) {
    @open_form = none
    toasts.show(message, kind: :success)
  }

  <div class="row screen-only">
    <HandoverButtons sheet={sheet} on.choose={@open_form = OpenForm.handover(value)}/>
    <button class="ghost end" on.click={Window.print()}><Icon name={icons.printer}/>"Print"</button>
  </div>
  <RoutingSlip sheet={sheet}/>

  match @open_form {
    none => {}
    some(:handover(kind)) => <HandoverForm
      sheet={sheet}
      given_kind={kind}
      on.close={@open_form = none}
      on.record={
        await Server.handovers.record(@decision.seen, value.0, value.1)
        finish("It's on the slip.")
      }
    />
  }
}
