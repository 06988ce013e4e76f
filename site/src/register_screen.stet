// Every manuscript that this person has a part in, today or on an earlier day. The search reads
// only the rows that the server sent them, so it can't find a name that they may not learn.
import time { Date }
import extra/data_table { Column, DataTable, FilterOption, Query }
import ../../share/custody { Desk }
import ../../share/words
import ../../src/register
import ../../src/summary { Summary }
import ./as_of { AsOfField, PastNotice }
import ./desks as figures { DayBar, DeskKey, DeskMark, Overdue }
import ./layout { Shell }

fn columns() -> List<Column> {
  desks = Desk.all.map(desk => FilterOption { value: desk.name, label: desk.label })
  [
    data_table.column("number", "No.", cell_class: "card-top"),
    data_table.column("title", "Manuscript", cell_class: "wrap", also_shows: [
      "authors", "editor", "reviewers",
    ]),
    data_table.column("position.desk", "Desk", options: desks, cell_class: "wrap", also_shows: [
      "position.holder",
    ]),
    data_table.column("position.status", "Stage", filter: true),
    data_table.column("days_waiting", "Days there", searchable: false),
    data_table.column("age", "Age", searchable: false),
    data_table.column("editor", "Editor", filter: true, hidden: true),
    data_table.column("reviewers", "Reviewers", hidden: true, cell_class: "wrap"),
  ]
}

view RegisterScreen(
  edit as_of: Date? = none,
  edit search: Text = "",
  edit filter: Text = "",
  edit sort: Text = "",
  edit page: Int = 1,
  edit page_size: Int = 25,
) at "/manuscripts" in Shell {
  live found = await Server.register.list(@as_of)
  live query = Query {
    search: @search,
    filter: @filter,
    sort: @sort,
    page: @page,
    page_size: @page_size,
  }

  live table = data_table.table(
    @found.rows,
    row => row.number,
    columns(),
    @query,
    default_sort: "-days_waiting",
    on.query: (@search, @filter, @sort, @page, @page_size) = value.parts(),
  )

  <title>"Register"</title>
  <header>
    <hgroup><h1>"Register"</h1><p>{tally(@found.rows)}</p></hgroup>
    <AsOfField day={edit @as_of}/>
  </header>
  if @found.past_day is some(day) { <PastNotice day={day} on.leave={@as_of = none}/> }
  <DataTable
    table={@table}
    label="Manuscripts"
    empty="There are no manuscripts to show."
    class="ledger"
  >
    view cell(row, field) {
      match field {
        "number" => <span class="serial">{row.number}</span>
        "title" => <TitleCell row={row} past_day={@found.past_day}/>
        "position.desk" => <DeskCell row={row}/>
        "days_waiting" => <WaitingCell row={row}/>
        "age" => if row.charged is some(charged) {
          <div class="age"><DayBar charged={charged}/><span>"{charged.total()}"</span></div>
        }
        else => "{@table.cell_text(row, field)}"
      }
    }
  </DataTable>
  <DeskKey/>
}

fn tally(rows: [Summary]) -> Text {
  open = rows.count(row => row.position.desk is not none)
  overdue = rows.count(row => row.days_overdue > 0)
  "{rows.size.with_noun("manuscript", "manuscripts")}: {open} waiting, {overdue} of them overdue"
}

view TitleCell(row: Summary, past_day: Date?) {
  <div class="two-lines">
    if past_day is some(day) {
      <a class="row-link title" href="/manuscripts/{row.number}?as_of={day}">{row.title}</a>
    } else {
      <a class="row-link title" href="/manuscripts/{row.number}">{row.title}</a>
    }
    <small>
      if row.capacity is :reviewer { "You were asked to review it" } else { {row.authors} }
    </small>
  </div>
}

view DeskCell(row: Summary) {
  <div class="two-lines desk">
    if row.position.desk is some(desk) {
      <DeskMark desk={desk}/>
      if desk is not :office { <small>{row.position.holder}</small> }
    } else {
      <small>"Ended {words.date(row.position.since)}"</small>
    }
  </div>
}

view WaitingCell(row: Summary) {
  if row.days_waiting is some(days) {
    <div class="waiting"><Overdue days={row.days_overdue}/><span>"{days}"</span></div>
  }
}
