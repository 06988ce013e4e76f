// Turning the register back to an earlier day.
import time { Date }
import ../../share/words

pub view AsOfField(edit day: Date?) {
  <label class="as-of screen-only">"As it read on" <input type="date" value={edit @day}/></label>
}

pub view PastNotice(day: Date, on.leave) {
  <div class="alert warning row past-notice" role="status">
    <span>
      "This is what the register said at the end of "
      <strong>{words.date(day)}</strong>
      ". Anything written since is left out."
    </span>
    <button class="small end screen-only" on.click={on.leave()}>"Back to today"</button>
  </div>
}
