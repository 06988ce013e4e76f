// A made-up year at a small journal of coastal studies.
import ../share/reasons { Reason }
import ../share/typed { CoAuthors, Title }
import ./handover { Step }

// These people have no accounts, and can only be named on a sample's slip.
pub table Character | full_name: Str      | is_editor: Bool {
  clerk             | "Margaret Oyelaran" | false
  ines              | "Inês Carvalho"     | true
  tomas             | "Tomas Lindqvist"   | true
  priya             | "Priya Raman"       | true
  hugh              | "Hugh Pennington"   | false
  mei               | "Mei-Ling Chou"     | false
  kwame             | "Kwame Asante"      | false
  sabine            | "Sabine Keller"     | false
  rafael            | "Rafael Ortega"     | false
  noor              | "Noor Haddad"       | false
  alasdair          | "Alasdair Munro"    | false
  yuki              | "Yuki Tanabe"       | false
  orla              | "Orla Finnegan"     | false
  dmitri            | "Dmitri Volkov"     | false
  amara             | "Amara Diallo"      | false
}

pub fn Character.id(self) -> Text { "sample-{@name}" }

// Days count from the paper's submission. `entry` is a number in its history.
pub type Event =
  | on(day: Int, step: Step)
  | late(written: Int, day: Int, step: Step, reason: Reason, note: Text)
  | moved(written: Int, entry: Int, day: Int, note: Text)
  | struck(written: Int, entry: Int, note: Text)

pub data Paper {
  title: Title,
  author: Character,
  co_authors: CoAuthors = "",
  days_ago: Int,
  reviewers: List<Character> = [],
  events: List<Event> = [],
}

fn assigned(day: Int, editor: Character) -> Event { :on(day, :assigned(editor.id())) }

pub const papers: List<Paper> = [
  Paper {
    title: "Salt marsh accretion keeps pace with sea level in three Solway estuaries",
    author: :alasdair,
    co_authors: "F. Reid",
    days_ago: 350,
    reviewers: [:hugh, :mei],
    events: [
      assigned(3, :ines),
      :on(12, :sent_for_review(1)),
      :on(12, :sent_for_review(2)),
      :on(35, :reported(2)),
      :on(61, :reported(1)),
      :on(70, :decided(:minor_revision)),
      :on(72, :letter_sent(:minor_revision)),
      :on(97, :resubmitted),
      assigned(99, :ines),
      :on(108, :decided(:accept)),
      :on(110, :letter_sent(:accept)),
    ],
  },
  Paper {
    title: "Tide tables as historical sources: the Liverpool series, 1768–1793",
    author: :orla,
    days_ago: 305,
    reviewers: [:sabine, :hugh],
    events: [
      assigned(9, :tomas),
      :on(41, :sent_for_review(1)),
      :on(44, :sent_for_review(2)),
      :on(66, :reported(1)),
      :on(93, :reported(2)),
      :on(121, :decided(:reject)),
      :on(125, :letter_sent(:reject)),
    ],
  },
  Paper {
    title: "Why do oyster reefs fail? Forty restorations revisited",
    author: :yuki,
    co_authors: "L. Marsh, P. Okonkwo",
    days_ago: 262,
    reviewers: [:kwame, :hugh, :noor],
    events: [
      :on(4, :sent_back),
      :on(11, :resubmitted),
      assigned(15, :tomas),
      :on(47, :sent_for_review(1)),
      :on(47, :sent_for_review(2)),
      :on(74, :reported(1)),
      :on(104, :recalled(2)),
      :on(113, :sent_for_review(3)),
      :late(158, 134, :reported(3), :found_in_email, "Noor's report was in Tomas's spam folder."),
      :on(160, :decided(:major_revision)),
      :on(163, :letter_sent(:major_revision)),
      :on(209, :resubmitted),
      assigned(217, :tomas),
      :moved(220, 13, 205, "The new version came to the old address first."),
      :on(223, :sent_for_review(1)),
      :on(238, :sent_for_review(3)),
    ],
  },
  Paper {
    title: "A low-cost logger for wave run-up on shingle",
    author: :dmitri,
    days_ago: 214,
    reviewers: [:rafael, :mei],
    events: [
      assigned(1, :priya),
      :on(4, :sent_for_review(1)),
      :on(6, :sent_for_review(2)),
      :on(22, :reported(1)),
      :on(31, :reported(2)),
      :on(34, :decided(:accept)),
      :on(36, :letter_sent(:accept)),
    ],
  },
  Paper {
    title: "Who owns the foreshore? Customary gathering rights after managed retreat",
    author: :amara,
    co_authors: "J. Thorne",
    days_ago: 171,
    reviewers: [:hugh, :sabine, :noor],
    events: [
      assigned(6, :ines),
      :on(14, :handed_back),
      assigned(33, :priya),
      :on(38, :sent_for_review(1)),
      :on(38, :sent_for_review(2)),
      :on(49, :declined(1)),
      :on(53, :sent_for_review(3)),
      :on(71, :reported(2)),
      :on(88, :reported(3)),
      :on(95, :decided(:major_revision)),
      :on(98, :letter_sent(:major_revision)),
    ],
  },
  Paper {
    title: "Microplastics in lugworm casts along an urban gradient",
    author: :dmitri,
    co_authors: "S. Petrova",
    days_ago: 140,
    events: [assigned(12, :tomas), :late(70, 64, :withdrawn, :heard_later, "Tired of waiting.")],
  },
  Paper {
    title: "Dune slacks and the water table: a thirty-year record from Ainsdale",
    author: :orla,
    co_authors: "M. Gallagher",
    days_ago: 96,
    reviewers: [:mei, :kwame],
    events: [
      assigned(2, :tomas),
      :on(25, :sent_for_review(1)),
      :on(25, :sent_for_review(2)),
      :on(40, :reported(2)),
      :struck(43, 5, "That report was for another paper."),
      :on(51, :reported(1)),
      :on(67, :reported(2)),
    ],
  },
  Paper {
    title: "Eelgrass recovery after the removal of swing moorings",
    author: :alasdair,
    days_ago: 63,
    reviewers: [:noor, :rafael],
    events: [
      assigned(2, :ines),
      :on(9, :sent_for_review(1)),
      :on(16, :sent_for_review(2)),
      :on(33, :reported(1)),
      :on(42, :reported(2)),
      :on(53, :decided(:minor_revision)),
    ],
  },
  Paper {
    title: "Reading storm surges in the parish registers of the Wash",
    author: :amara,
    days_ago: 27,
    reviewers: [:sabine, :rafael],
    events: [
      assigned(3, :priya),
      :on(8, :sent_for_review(1)),
      :late(15, 11, :sent_for_review(2), :not_written, "Asked Rafael at the conference."),
    ],
  },
  Paper {
    title: "Night-time foraging by redshank under harbour lights",
    author: :yuki,
    days_ago: 12,
    events: [assigned(4, :ines)],
  },
  Paper {
    title: "Sediment budgets for a beach that isn't there",
    author: :kwame,
    co_authors: "E. Boateng",
    days_ago: 2,
  },
]
