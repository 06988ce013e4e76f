// Starts the server, which embeds the built page. Its settings are HOST, PORT, HOSTS, DATA,
// TZ, STET_BEHIND_PROXY, ADMIN_NAME, ADMIN_EMAIL, ADMIN_PASSWORD and those in mail_settings.stet.

import calls
import cores
import settings
import system
import server/backend
import server/built_page
import server/compression
import server/config
import server/earlier_pages
import server/http
import server/members
import server/private_rows
import server/saved_state
import ./access
import ./anonymity
import ./people
import ./roster
import ./routes
import ./state { database }
import ./writing

// Nothing else can look inside a saved slip, its list of reviewers or its notes.
claim never uses private_rows.read_as except [
  access.find_original,
  access.note,
  access.is_sample,
  access.reviews_to_count,
  state.State.rules,
]

// Any code can search an index, so there are only the slips' own, which name no reviewer.
claim never uses private_rows.Private.read_for_index except [state.SlipIndexes.add_keys]

// A query only ever gets a Dossier, and never the whole slip that it's made from.
claim never uses access.find_original except [access.dossier, access.all_dossiers, writing.Pen.new]

// Nothing else can save one. Only a Pen changes a slip that's there, and a Pen needs the edition
// that the caller saw, which the server can't make up for them.
claim never uses private_rows.Private.new except [
  writing.Pen.write,
  writing.Pen.write_set,
  writing.Pen.seat,
  writing.open_slip,
  writing.add_sample,
]

claim never uses calls.Seen.of

// Every list of people comes from the roster, which gives an author a short one.
claim never uses members.Members.list except [roster.list]

// A slip knows people by their accounts, so an address keeps its account for good. With a second
// one, an author would be a stranger to their own paper, and could be shown its reviewers.
claim never uses members.withdraw_invitation
claim never uses members.remove_account
claim never uses members.delete_account
claim never uses members.set_name
claim never uses members.change_name

fn main() {
  system.private_file_modes()  // so that this machine's other users can't read what it saves
  host = settings.host("HOST") else "127.0.0.1"
  port = settings.port("PORT") else 8080
  routes.config().validate(host)  // so that a bad setting stops it before it upgrades the data
  var page = built_page.load()
  with saved_state.Store = database.open(state.store_options) {
    // After a deploy, a returning visitor then downloads only what has changed in the scripts.
    earlier_pages.remember(edit page, database.upload_folder().path)
    people.add_first_admin()

    // Up to four cores serve requests. They share what's provided above, and each has its own
    // copy of anything that's created inside this call (stet doc SERVICE.cores).
    cores.each(config.core_count(port), _ => {
      http.serve(
        host,
        port,
        routes.config(),
        routes.identify,
        backend.error_response,
        store: database.upkeep(),
        router => {
          routes.add(edit router)

          router.public_page("GET /*", page)
          router.health("/healthz", () => true)
        },
        order: compression.Gzipped(),
      )
    })
  }
}
