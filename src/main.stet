// Starts the server, which embeds the built page. Its settings are HOST, PORT, HOSTS, DATA,
// STET_BEHIND_PROXY and those in mail_settings.stet.

import cores
import settings
import system
import server/backend
import server/built_page
import server/compression
import server/config
import server/earlier_pages
import server/http
import server/private_rows
import server/saved_state
import ./access
import ./agenda_spec  // so that a release proves it
import ./ids
import ./imports
import ./imports_spec  // so that a release proves it
import ./model/expense
import ./model/household
import ./model/lookalikes
import ./model/standing_rule
import ./negotiation
import ./negotiation_spec  // so that a release proves it
import ./pairing
import ./pairing_spec     // so that a release proves it
import ./repayments_spec  // so that a release proves it
import ./repeats
import ./repeats_spec  // so that a release proves it
import ./routes
import ./secrecy  // so that a release proves it
import ./several
import ./several_spec  // so that a release proves it
import ./standing_rules
import ./standing_rules_spec  // so that a release proves it
import ./state { database }

// Only these can look inside a private row. The first two have claims about whom they read for, and
// the rules return nothing.
claim never uses private_rows.read_as except [access.read_own, access.viewer, state.State.rules]

// The store's ids have a counter that everyone shares, whose gaps would count private purchases.
claim never uses saved_state.Tx.new_id except [ids.new]

// `State.rules` can tell who gave their consent, but not whether they asked to.
claim never uses standing_rule.StandingRule.signed except [standing_rules.sign]
claim never uses household.Invitation.accepted except [pairing.accept]
claim never uses expense.Expense.accepted except [negotiation.accept, several.accept]

// A possible repeat is only a warning, so no move and no figure may look for one.
claim never uses lookalikes.Lookalikes.title_of except [
  imports.preview,
  repeats.marks,
  repeats.offer_marks,
]

claim never uses repeats.marks except [repeats.add_routes]
claim never uses repeats.offer_marks except [repeats.add_routes]
claim never uses imports.preview except [imports.add_routes]

fn main() {
  system.private_file_modes()  // so that this machine's other users can't read what it saves
  host = settings.host("HOST") else "127.0.0.1"
  port = settings.port("PORT") else 8080
  routes.config().validate(host)  // so that a bad setting stops it before it upgrades the data
  var page = built_page.load()
  with saved_state.Store = database.open(state.store_options) {
    // After a deploy, a returning visitor then downloads only what has changed in the scripts.
    earlier_pages.remember(edit page, database.upload_folder().path)

    // Up to four cores serve requests. They share what's provided above, and each has its own
    // copy of anything that's created inside this call (stet doc SERVICE.cores).
    cores.each(config.core_count(port), _ => {
      http.serve(
        host,
        port,
        routes.config(),
        routes.identify,
        backend.error_response,
        store: database.upkeep(),
        router => {
          routes.add(edit router)

          router.public_page("GET /*", page)
          router.health("/healthz", () => true)
        },
        order: compression.Gzipped(),
      )
    })
  }
}
