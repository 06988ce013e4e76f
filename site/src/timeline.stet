// The days charged to each desk, drawn along the manuscript's life. Each review has a thin lane of
// its own, which shows where they overlap.
import time { Date, days_between }
import ../../share/custody { Days, Desk }
import ../../share/words
import ../../src/sheet { Sheet, SheetReview, Span }
import ./desks { DeskMark }

pub view Timeline(sheet: Sheet, charged: Days) {
  live life = Span {
    from: sheet.stays.first()?.span.from else sheet.day,
    until: sheet.stays.last()?.span.until else sheet.day,
  }

  <div class="timeline">
    for desk in Desk.all {
      <div class="lane desk-{desk.name}">
        <DeskMark desk={desk}/>
        <div class="track">
          for index, stay in sheet.stays if stay.desk == desk key index {
            <Bar span={stay.span} life={@life} label={desk.label}/>
          }
        </div>
        <span class="charged">"{charged.at(desk)}"</span>
      </div>
      if desk is :reviewers { <ReviewLanes reviews={sheet.reviews} life={@life}/> }
    }
    <div class="lane total">
      <strong>"Age in days"</strong>
      <div class="track">
        for tick in ticks(@life) {
          <span class="tick" style.left="{share_of(@life, @life.from, tick)}%">
            {tick_label(tick)}
          </span>
        }
      </div>
      <span class="charged">"{charged.total()}"</span>
    </div>
  </div>
}

view ReviewLanes(reviews: List<SheetReview>, life: Span) {
  for seat in Set.of(reviews.map(review => review.seat else 0).sorted()) {
    theirs = reviews.filter(review => review.seat == seat)
    <div class="lane review desk-reviewers">
      <span class="name">{theirs[0].reviewer}</span>
      <div class="track">
        for index, review in theirs key index {
          <Bar span={review.span} life={life} label={review.ending?.label else "Still out"}/>
        }
      </div>
      <span class="held" data-tip="Held this long. A day that reviewers share is charged once.">
        "({theirs.sum(review => days_between(review.span.from, review.span.until))})"
      </span>
    </div>
  }
}

view Bar(span: Span, life: Span, label: Str) {
  live days = days_between(span.from, span.until)
  live tip = "{label}: {words.date(span.from)} to {words.date(span.until)}, {words.days(@days)}"

  if @days > 0 {
    <span
      class="bar"
      role="img"
      aria-label={@tip}
      data-tip={@tip}
      style.left="{share_of(life, life.from, span.from)}%"
      style.width="{share_of(life, span.from, span.until)}%"
    ></span>
  }
}

// As a percentage of the manuscript's life.
fn share_of(life: Span, from: Date, until: Date) -> F64 {
  100.0 * F64(days_between(from, until)) / F64(max(1, days_between(life.from, life.until)))
}

// The first days of up to six evenly spaced months. One near the end has no room for its label.
fn ticks(life: Span) -> List<Date> {
  firsts = life.from.year_month().through(life.until.year_month()).map(month => month.first_day())
  inside = firsts.filter(day => day >= life.from and share_of(life, life.from, day) < 92.0)
  inside.chunks(max(1, inside.size.ceil_div(6))).map(months => months[0])
}

fn tick_label(day: Date) -> Text { "{words.month(day.month)} ’{(day.year % 100).zero_pad(2)}" }
