// A board on which radio amateurs relay written messages through scheduled nets. NOTES.md lists
// what must always hold, and README.md says what makes sure of it.

import cores
import settings
import system
import server/auth
import server/config
import server/http
import server/members
import server/saved_state
import server/slots
import ./custody
import ./messages
import ./nets
import ./offers
import ./operators
import ./privacy
import ./profiles
import ./relay
import ./routing
import ./state { database }
import ./traffic
import ./upkeep

// A message's words are only read for GET /messages/:id, which proves that it reads as its caller.
claim never uses custody.Message.record_for except [messages.detail_for]
claim never uses messages.detail_for except [messages.show]

// A traffic list reads the word count alone.
claim never uses custody.Message.word_count_for except [traffic.list]

// Finding a route takes seconds on a large board, so every search has to wait for its turn.
claim before routing.Reach.new(_, _, _) inside slots.run_when_free { true }

const max_operators = 10_000

fn add_routes(edit router: http.Router<Text>) {
  operators.add_routes(edit router)
  nets.add_routes(edit router)
  profiles.add_routes(edit router)
  messages.add_routes(edit router)
  offers.add_routes(edit router)
  relay.add_routes(edit router)
  traffic.add_routes(edit router)
  router.health("/healthz", () => true)
}

fn sign_in(request: http.SignInRequest) -> auth.SignIn<Text> {
  members.identify_caller(request, database.members())
}

// HOSTS lists the names that the server answers to, and DATA is the folder for its data.
fn main() {
  system.private_file_modes()  // so that this machine's other users can't read what it saves
  host = settings.host("HOST") else "127.0.0.1"
  port = settings.port("PORT") else 8080

  // One operator can't take up the room for requests, as by queueing searches.
  http_config = http.Config { max_body: 65_536, calls_per_tenant: 32, logged_params: ["id"] }
  store_options = saved_state.Options {
    members: members.Options { max_members: max_operators },
    max_change_bytes: upkeep.max_change_bytes,
  }

  // Check the settings first, since opening the data may upgrade it, and that can't be undone.
  http_config.validate(host)
  with saved_state.Store = database.open(store_options), slots.Slots = slots.SlotTable.new() {
    cores.each(config.core_count(port), _ => {
      http.serve(
        host,
        port,
        http_config,
        sign_in,
        http.coded_errors,
        add_routes,
        store: database.upkeep(),
      )
    })
  }
}
