// The people in the scenes. To add someone, use `invited` from people.tests, or `joined` and
// `signed_in` from account.tests, which came with Stet's starter.
import server/scenarios { TestClient }
import ../account { signed_in }
import ../main { play_with }
import ../people { id_of, invited }

// ## The small journal

// Ann writes, Ed edits, and Rae and Sol review.
pub data Journal {
  office: TestClient,
  ann: TestClient,
  ed: TestClient,
  rae: TestClient,
  sol: TestClient,
  ann_id: Text,
  ed_id: Text,
  rae_id: Text,
  sol_id: Text,
}

// ## Margo's journal

// Starts the server, with Margo as its first managing editor, and runs a scene.
pub fn play_with_margo(scene: fn()) { play_with(["ADMIN_NAME=Margo"], scene) }

// A session lasts only a month, so people sign in as they're needed.
pub fn margo() -> TestClient { signed_in("admin") }

// Anyone's id, in either journal. It's read off the first managing editor's list, which is short
// once she has been an author.
pub fn id(name: Str) -> Text { id_of(margo(), name) }

// Margo and Moira are managing editors, and Edwin and Florence are editors.
pub data Masthead {
  margo: TestClient,
  moira: TestClient,
  edwin: TestClient,
  florence: TestClient,
  edwin_id: Text,
  florence_id: Text,
}

pub fn masthead() -> Masthead {
  ((edwin, edwin_id), (florence, florence_id)) =
    (invited("Edwin", :editor), invited("Florence", :editor))
  moira = invited("Moira", :managing_editor).0
  Masthead { margo: signed_in("admin"), moira, edwin, florence, edwin_id, florence_id }
}
