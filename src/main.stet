// Starts the server, which embeds the built page. Its settings are HOST, PORT, HOSTS, DATA,
// STET_BEHIND_PROXY, ADMIN_EMAIL, ADMIN_PASSWORD, TIME_ZONE and those in mail_settings.stet.

import cores
import settings
import system
import server/backend
import server/built_page
import server/compression
import server/config
import server/earlier_pages
import server/http
import server/mail
import server/members
import server/private_rows
import server/saved_state
import ./access
import ./calendar
import ./history
import ./people
import ./privacy
import ./routes
import ./state { database }

// Nothing reads the shop's books without passing the test of who is asking, except the rules.
claim never uses private_rows.read_as except [access.books, state.State.rules]

// The offset decides which day it is, so only the start and the hourly job may set it.
claim never uses state.State.set_offset except [calendar.save_offset, calendar.follow_clock_changes]

// Only one call enables an account, and it claims who may.
claim never uses members.enable except [people.set_disabled]

// A mail that the relay takes for only some of its recipients is never tried again.
claim before mail.try_send(_, message) { message.to.size == 1 }

fn main() {
  system.private_file_modes()  // so that this machine's other users can't read what it saves
  host = settings.host("HOST") else "127.0.0.1"
  port = settings.port("PORT") else 8080
  routes.config().validate(host)  // so that a bad setting stops it before it upgrades the data
  time_zone = calendar.firm_zone()
  var page = built_page.load()
  with saved_state.Store = database.open(state.store_options) {
    // After a deploy, a returning visitor then downloads only what has changed in the scripts.
    earlier_pages.remember(edit page, database.upload_folder().path)
    people.add_first_owner()
    history.keep_old_names()
    calendar.save_offset(time_zone)

    // Up to four cores serve requests. They share what's provided above, and each has its own
    // copy of anything that's created inside this call (stet doc SERVICE.cores).
    cores.each(config.core_count(port), _ => {
      http.serve(
        host,
        port,
        routes.config(),
        routes.identify,
        backend.error_response,
        store: database.upkeep(),
        router => {
          routes.add(edit router, time_zone)

          router.public_page("GET /*", page)
          router.health("/healthz", () => true)
        },
        order: compression.Gzipped(),
      )
    })
  }
}
