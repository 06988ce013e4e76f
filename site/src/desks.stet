// Small pieces that show where a manuscript is, and where its days went.
import ../../share/custody { Days, Desk }
import ../../share/words

pub view DeskMark(desk: Desk) {
  <span class="desk-mark desk-{desk.name}">{desk.label}</span>
}

pub view Overdue(days: Int) {
  if days > 0 {
    <span class="badge danger">"{words.days(days)} overdue"</span>
  }
}

pub fn describe(charged: Days) -> Text {
  Desk.all.map(desk => "{desk.label} {charged.at(desk)}").join(", ")
}

// One bar, divided among the desks by the days charged to each.
pub view DayBar(charged: Days) {
  live description = describe(charged)

  <div class="day-bar" role="img" aria-label="Days charged: {@description}" data-tip={@description}>
    for desk in Desk.all if charged.at(desk) > 0 {
      <span class="desk-{desk.name}" style.flex-grow="{charged.at(desk)}"></span>
    }
  </div>
}

pub view DeskKey() {
  <p class="desk-key">
    "Days charged to"
    for desk in Desk.all { <DeskMark desk={desk}/> }
  </p>
}
