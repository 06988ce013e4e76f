// The slip itself, ruled and boxed like a printed form.
import icons { Icon }
import ../../share/words
import ../../src/sheet { Sheet, SheetLine, SheetReview }
import ../../src/summary { Summary }
import ./desks { DeskMark, Overdue }
import ./slip_history { SlipHistory }
import ./timeline { Timeline }

pub type Side = front | history

pub view RoutingSlip(sheet: Sheet, side: Side, on.change_line: SheetLine) {
  live summary = sheet.summary

  <div class="slip">
    <header class="masthead">
      <p>
        "Routing slip"
        if @summary.capacity is :author | :reviewer {
          <small>"{@summary.capacity.name}'s copy"</small>
        }
      </p>
      <span class="eyebrow dated">"As of {words.date(sheet.day)}"</span>
      <span class="serial">"No. {@summary.number}"</span>
    </header>
    <div class="title-box">
      <p class="eyebrow">"Manuscript"</p>
      <h1>{@summary.title}</h1>
      <span class="stamp" class.closed={@summary.position.desk is none}>
        {@summary.position.status}
      </span>
    </div>
    if side is :history {
      <h2 class="band">"Everything written on this slip, newest first"</h2>
      <SlipHistory entries={sheet.history}/>
    } else {
      <Particulars summary={@summary}/>
      if @summary.charged is some(charged) {
        <ReviewsOut reviews={sheet.reviews.filter(review => review.ending is none)}/>
        <h2 class="band">"Where the days went"</h2>
        <Timeline sheet={sheet} charged={charged}/>
      }
      <h2 class="band">"Handovers"</h2>
      <Lines sheet={sheet} on.change_line={on.change_line(value)}/>
    }
  </div>
}

view Particulars(summary: Summary) {
  live position = summary.position

  if summary.capacity is not :reviewer {
    <dl class="boxes">
      <Box label="Authors" class="double">{summary.authors}</Box>
      <Box label="Editor">
        if summary.editor.is_empty() { "Not assigned" } else { {summary.editor} }
      </Box>
      <Box label="Age">{words.days(summary.age else 0)}</Box>
    </dl>
  }
  <dl class="boxes custody">
    if @position.desk is some(desk) {
      <Box label="On the desk of" class="double desk-{desk.name}">
        <strong>{@position.holder}</strong>
      </Box>
      <Box label="Since">
        "{words.date(@position.since)}, "
        <span class="unbroken">{words.days(summary.days_waiting else 0)}</span>
      </Box>
      <Box label="Due">
        if @position.due_on is some(due_on) { "{words.date(due_on)} " }
        <Overdue days={summary.days_overdue}/>
      </Box>
    } else {
      <Box label="On the desk of" class="double">
        if summary.capacity is :reviewer { "No longer with you" } else { "Nobody: it's closed" }
      </Box>
      <Box label="Since" class="double">{words.date(@position.since)}</Box>
    }
  </dl>
}

// With only one review out, the boxes above have said it all.
view ReviewsOut(reviews: List<SheetReview>) {
  if reviews.size > 1 {
    <dl class="boxes out">
      for review in reviews key (review.seat else 0) {
        <Box label="Out with {review.reviewer}">
          "Since {words.date(review.span.from)} "
          <Overdue days={review.days_overdue}/>
        </Box>
      }
    </dl>
  }
}

view Box(label: Str, children: view(), ...div) {
  <div ...><dt class="eyebrow">{label}</dt><dd>children()</dd></div>
}

view Lines(sheet: Sheet, on.change_line: SheetLine) {
  live shows_days = sheet.summary.charged is not none

  <table class="lines" aria-label="Handovers">
    <thead>
      <tr>
        <th>"Entry"</th>
        <th>"Happened"</th>
        <th>"Handover"</th>
        if @shows_days {
          <th>"Then with"</th>
          <th class="days">"Days"</th>
        }
        <th>"Written down"</th>
      </tr>
    </thead>
    <tbody>
      for line in sheet.lines {
        <LineRow line={line} shows_days={@shows_days} on.change={on.change_line(line)}/>
      }
    </tbody>
  </table>
}

view LineRow(line: SheetLine, shows_days: Bool, on.change) {
  <tr>
    <td class="entry">"{line.entry_number}"</td>
    <td class="happened">{words.date(line.on)}</td>
    <td class="what">
      {line.kind.label}
      if not line.detail.is_empty() { ": " <strong>{line.detail}</strong> }
      if line.corrected_from is some(earlier) and not line.is_only_moved { <del>{earlier}</del> }
    </td>
    if shows_days {
      <td class="with">
        if line.desk is some(desk) { <DeskMark desk={desk}/> } else { "Closed" }
      </td>
      <td class="days">
        if line.days is some(days) { "{days}" }
      </td>
    }
    <td class="written">
      <div>
        <span>
          "{words.date(line.written_on)}, {line.by} "
          if line.is_only_moved {
            <span class="flag">"Moved"</span>
          } else if line.corrected_from is not none {
            <span class="flag">"Corrected"</span>
          } else if line.written_on > line.on {
            <span class="flag">"Late"</span>
          }
        </span>
        if line.may_change {
          <button
            class="ghost icon small screen-only"
            aria-label="Change entry {line.entry_number}"
            data-tip="Correct or strike out"
            on.click={on.change()}
          >
            <Icon name={icons.pencil}/>
          </button>
        }
      </div>
    </td>
  </tr>
}
