// One manuscript's routing slip.
import icons { Icon }
import ../../src/register
import ./layout { Shell }
import ./routing_slip { RoutingSlip }

view SlipScreen(number: Text) at "/manuscripts/{number}" in Shell {
  live sheet = await Server.register.slip(number)

  <title>"{number}: {@sheet.summary.title}"</title>
  <div class="row screen-only">
    <button class="ghost end" on.click={Window.print()}><Icon name={icons.printer}/>"Print"</button>
  </div>
  <RoutingSlip sheet={@sheet}/>
}
