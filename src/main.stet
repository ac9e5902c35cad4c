// Starts the server, which embeds the built page. Its settings are HOST, PORT, HOSTS, DATA,
// STET_BEHIND_PROXY, ADMIN_EMAIL, ADMIN_PASSWORD and those in mail_settings.stet.

import cores
import settings
import system
import server/backend
import server/built_page
import server/compression
import server/config
import server/earlier_pages
import server/http
import server/private_rows
import server/saved_state
import ./access
import ./final_days
import ./notices
import ./office
import ./people
import ./privacy
import ./reports
import ./routes
import ./state { database }

// Nothing else can look inside a saved report, or tell a notice's kind.
claim never uses private_rows.read_as except [
  access.opened_by,
  access.own_notice,
  access.without_square,
  state.State.rules,
]

claim never uses private_rows.Private.read_for_index

// Nothing else can wrap a guess at either, to compare it with a saved one.
claim never uses private_rows.Private.new except [reports.send, reports.correct, notices.give]

// Other people's reports are only read for a turnout and a roll call, which have no places or
// weights, to close their day, for closed days' weights by species, and for a final day's late
// weight. So a query that's added later can't make areas for a preview, nor weigh an open day or
// its late catches, short of faking a copy of the data.
claim never uses access.without_square except [
  access.turnout,
  access.boats_heard_from,
  access.close_day,
  access.landed_by_species,
  access.late_kilos,
]

claim never uses access.close_day except [office.close]

fn main() {
  system.private_file_modes()  // so that this machine's other users can't read what it saves
  host = settings.host("HOST") else "127.0.0.1"
  port = settings.port("PORT") else 8080
  routes.config().validate(host)  // so that a bad setting stops it before it upgrades the data
  var page = built_page.load()
  with saved_state.Store = database.open(state.store_options) {
    // After a deploy, a returning visitor then downloads only what has changed in the scripts.
    earlier_pages.remember(edit page, database.upload_folder().path)
    people.add_first_admin()
    final_days.mark_now()

    // Up to four cores serve requests. They share what's provided above, and each has its own
    // copy of anything that's created inside this call (stet doc SERVICE.cores).
    cores.each(config.core_count(port), _ => {
      http.serve(
        host,
        port,
        routes.config(),
        routes.identify,
        backend.error_response,
        store: database.upkeep(),
        router => {
          routes.add(edit router)

          router.public_page("GET /*", page)
          router.health("/healthz", () => true)
        },
        order: compression.Gzipped(),
      )
    })
  }
}
