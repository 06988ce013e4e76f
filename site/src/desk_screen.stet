// The first screen: what's waiting for this person, what needs chasing, and the rest of theirs.
import ../../share/words
import ../../src/account
import ../../src/register
import ../../src/summary { Summary }
import ./desks { DayBar, DeskKey, DeskMark, Overdue }
import ./heading_forms { EnterForm }
import ./layout { Shell }
import ./sample_notice { ClearSamples, LoadSamples }

table Pile | heading: Str {
  waiting  | "On your desk"
  to_chase | "Overdue elsewhere"
  handling | "Others that you're handling"
  papers   | "Your papers"
  reviewed | "Your past reviews"
}

// The office finds the manuscripts that are in no pile in the register.
fn pile_for(row: Summary) -> Pile? {
  if row.position.is_mine { return :waiting }
  match row.capacity {
    :author => :papers
    :reviewer => :reviewed
    :office | :editor if row.days_overdue > 0 => :to_chase
    :editor if row.position.desk is not none => :handling
    else => none
  }
}

view DeskScreen() at "/" in Shell {
  live me = await Server.account.me()
  live found = await Server.register.list(none)
  live rows = @found.rows.sorted_by(row => (-row.days_overdue, -(row.days_waiting else -1)))
  var is_entering = false

  <title>"My desk"</title>
  <header>
    <hgroup><h1>"My desk"</h1><p>{words.date(@found.today)}</p></hgroup>
    <div class="row actions">
      <a class="button" class.primary={@me.role is :member} href="/submit">"Submit a paper"</a>
      if @me.role is :managing_editor {
        <button class="primary" on.click={@is_entering = true}>"Enter a manuscript"</button>
      }
    </div>
  </header>
  if @is_entering { <EnterForm on.close={@is_entering = false}/> }
  for pile in Pile.all {
    piled = @rows.filter(row => pile_for(row) == pile)
    if piled.is_empty() and pile is not :waiting { continue }
    <section class="pile-{pile.name}">
      <h2>"{pile.heading} " <span class="count">"{piled.size}"</span></h2>
      if piled.is_empty() { <p class="muted">"Nothing is waiting for you."</p> }
      <ul class="pile">
        for row in piled { <Docket row={row}/> }
      </ul>
    </section>
  }
  if @rows.any(row => pile_for(row) is not none and row.charged is not none) { <DeskKey/> }
  if @me.role is :managing_editor {
    if @rows.is_empty() { <LoadSamples/> }
    if @rows.any(row => row.is_sample) { <ClearSamples/> }
  } else if @rows.is_empty() {
    <p class="empty">"The papers that you submit, and any that you're sent, will be here."</p>
  }
}

view Docket(row: Summary) {
  live position = row.position

  <li class="docket">
    <div class="docket-head">
      <span class="serial">{row.number}</span>
      <span class="eyebrow">{@position.status}</span>
    </div>
    <a class="docket-title" href="/manuscripts/{row.number}">{row.title}</a>
    <div class="docket-foot">
      if @position.desk is some(desk) {
        <p class="holder">
          <DeskMark desk={desk}/>
          if desk is not :office { <span>{@position.holder}</span> }
        </p>
        <p class="since">
          <span>"Since {words.date(@position.since)}, {words.days(row.days_waiting else 0)}"</span>
          <Overdue days={row.days_overdue}/>
          if row.days_overdue == 0 and @position.due_on is some(due_on) {
            <span>"Due {words.date(due_on)}"</span>
          }
        </p>
      } else {
        <p class="since">"On {words.date(@position.since)}"</p>
      }
      if row.charged is some(charged) { <DayBar charged={charged}/> }
    </div>
  </li>
}
