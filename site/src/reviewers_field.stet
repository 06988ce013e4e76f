// The field that chooses reviewers, with the figures that say how busy each of them is.
import calls
import ../../src/directory
import ../../src/workload { Workload }
import ./people_fields { PeopleField }

pub view ReviewersField(is_sample: Bool) {
  var address = ""
  live asked = Server.directory.workloads(is_sample, @address)
  live latest = calls.keep_previous(@asked)
  live figures = Map.of(@latest.value else [], theirs => (copy theirs.id, copy theirs))

  <PeopleField
    label="Reviewers"
    name="reviewer_ids"
    is_sample={is_sample}
    on.look_up={@address = value}
  >
    view beside(option) {
      if @figures.get(option.value) is some(theirs) {
        " " <small class="workload" class.danger={theirs.overdue > 0}>{wording(theirs)}</small>
      }
    }
  </PeopleField>
  <small class="muted">
    "The figures beside each person leave out any review that has to stay anonymous to you, such as one of your own paper."
  </small>
}

fn wording(theirs: Workload) -> Text {
  if theirs.out == 0 { return "No reviews out" }
  out: Text = "{theirs.out.with_noun("review", "reviews")} out"
  if theirs.overdue == 0 { out } else { "{out}, {theirs.overdue} overdue" }
}
