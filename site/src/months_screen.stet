// The office's report of where the months went.
import time
import extra/data_table
import ../../share/custody { Days, Desk }
import ../../share/words
import ../../src/months { EditorRow, Month, ReviewerRow, Wait }
import ./desks { DeskMark }
import ./layout { Shell }

view MonthsScreen(edit year: time.Year? = none) at "/months" in Shell {
  live report = await Server.months.report(@year)

  <title>"Where the months went"</title>
  <header>
    <hgroup>
      <h1>"Where the months went"</h1>
      <p>
        "Days of waiting, added up over every manuscript but your own."
        if @report.has_samples { " This includes the samples." }
      </p>
    </hgroup>
    <select class="period" aria-label="Period" value={edit @year}>
      <option value="">"The last twelve months"</option>
      for choice in @report.years { <option value="{choice}">"{choice}"</option> }
    </select>
  </header>
  if @report.charged.total() == 0 and @report.editors.is_empty() {
    <p class="empty">"No manuscript waited in this period."</p>
  } else {
    <div class="account">
      <Totals charged={@report.charged}/>
      <MonthChart months={@report.months}/>
    </div>
    <div class="columns">
      <section><h2>"The longest waits"</h2><Waits waits={@report.longest_waits}/></section>
      <section><h2>"Editors"</h2><Editors rows={@report.editors}/></section>
    </div>
    <section><h2>"Reviews sent in this period"</h2><Reviewers rows={@report.reviewers}/></section>
  }
}

view Totals(charged: Days) {
  <dl class="totals">
    for desk in Desk.all {
      share = 100.0 * F64(charged.at(desk)) / F64(max(1, charged.total()))
      <div>
        <dt><DeskMark desk={desk}/></dt>
        <dd class="share">"{share.to_fixed(0)}%"</dd>
        <dd class="total">{words.days(charged.at(desk))}</dd>
      </div>
    }
  </dl>
}

view MonthChart(months: List<Month>) {
  live tallest = max(1, months.map(it => it.charged.total()).max() else 0)

  <ol class="chart" aria-label="Days of waiting in each month">
    for index, entry in months key index {
      (month, charged) = (entry.month, entry.charged)
      description = "{words.month(month.month)} {month.year}: {desks.describe(charged)}"
      <li>
        <div class="plot">
          <span class="sum">"{charged.total()}"</span>
          <div
            class="column"
            role="img"
            tabindex="0"
            aria-label={description}
            data-tip={description}
            style.height="{13.0 * F64(charged.total()) / F64(@tallest)}rem"
          >
            for desk in Desk.all if charged.at(desk) > 0 {
              <span class="desk-{desk.name}" style.flex-grow="{charged.at(desk)}"></span>
            }
          </div>
        </div>
        <span class="month">
          {words.month(month.month)}
          if index == 0 or month.month == 1 { <small>"{month.year}"</small> }
        </span>
      </li>
    }
  </ol>
}

view Waits(waits: List<Wait>) {
  <ul class="list waits">
    for index, wait in waits key index {
      <li>
        <div>
          <a href="/manuscripts/{wait.number}">{wait.title}</a>
          <small><DeskMark desk={wait.desk}/>" from {words.date(wait.from)}"</small>
        </div>
        <strong>{words.days(wait.days)}</strong>
      </li>
    }
  </ul>
}

view Editors(rows: List<EditorRow>) {
  live columns = [
    data_table.column("name", "Editor"),
    data_table.column("manuscripts", "Manuscripts"),
    data_table.column("days", "Days charged"),
  ]
  live table = data_table.table(rows, row => row.id, @columns, default_sort: "-days")

  <data_table.Table table={@table} label="Editors" class="editors" empty="None had a manuscript."/>
  if @table.page_count > 1 { <data_table.Footer table={@table}/> }
}

view Reviewers(rows: List<ReviewerRow>) {
  live columns = [
    data_table.column("name", "Reviewer"),
    data_table.column("asked", "Asked"),
    data_table.column("reported", "Reported"),
    data_table.column("still_out", "Still out"),
    data_table.column("days_to_report", "Average days to report"),
  ]
  live table = data_table.table(rows, row => row.id, @columns, default_sort: "-days_to_report")

  <data_table.DataTable table={@table} label="Reviewers" class="reviewers" empty="None was sent."/>
}
