// Which printing of a slip someone had in front of them.
import ./access { Dossier, Original }
import ./assignment
import ./route { OpenReview, Review }
import ./rules
import ./state { Notes }

// It's made only from what they can see, so a reviewer learns nothing from it of the others. A slip
// only gains entries, so counting them is enough for whoever sees them all. A reviewer also sees
// the title, and how each review ended, which other people's entries can change.
pub data Edition {
  number: Text,
  sample_load: Int,
  entries: Int,
  title: Text = "",
  open_reviews: List<OpenReview> = [],
  past_reviews: List<Review> = [],
}

pub fn Edition.new(opened: Dossier) -> Edition {
  (number, sample_load, entries) = (opened.number, opened.sample_load, opened.entries().size)
  :own(own) = opened.contents else return Edition { number, sample_load, entries }
  Edition {
    number,
    sample_load,
    entries,
    title: own.title,
    open_reviews: own.open_reviews,
    past_reviews: own.past_reviews,
  }
}

// Whatever is written on a slip that changes what someone may see of it gives them a new edition.
// The conditions are two of the rules that the store checks.
pub proof fn every_change_is_a_new_edition(
  earlier: Original,
  later: Original,
  earlier_notes: Notes,
  later_notes: Notes,
) {
  require later.party == earlier.party
  require rules.keeps_history(earlier.slip, later.slip)
  require rules.replaces_fairly(earlier.slip, later.slip)

  claim if Dossier(earlier, earlier_notes) returns was and Dossier(later, later_notes) returns now {
    Edition(now) != Edition(was) or now.contents == was.contents
  }

  if earlier.party is :reviewer(seat) {
    assignment.lines_need_an_entry(earlier.slip, later.slip, seat)
  }
}
