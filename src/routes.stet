// The server's routes.
import server/backend
import server/http
import ./account
import ./account_mail
import ./setup
import ./shop
import ./skills
import ./apprentices
import ./notices
import ./people
import ./records
import ./pieces
import ./products
import ./reset
import ./state { database }
import ./stories
import ./workshop

pub fn config() -> http.Config {
  http.Config {
    logged_params: ["id"],  // The log shows each mutation's id, so it mustn't be a secret.
  }
}

// A file's add_routes serves its queries and mutations.
pub fn add(edit router: backend.Router) {
  account.add_routes(edit router)
  apprentices.add_routes(edit router)
  people.add_routes(edit router)
  pieces.add_routes(edit router)
  products.add_routes(edit router)
  records.add_routes(edit router)
  reset.add_routes(edit router)
  setup.add_routes(edit router)
  shop.add_routes(edit router)
  skills.add_routes(edit router)
  stories.add_routes(edit router)
  workshop.add_routes(edit router)
  backend.add_sign_out(edit router, database)
  router.background(() => account_mail.send_codes(database))
  router.background(() => account_mail.send_links(database))
  notices.add_senders(edit router)
}

// Says who sent each request.
pub fn identify(request: backend.Credentials) -> backend.Identity {
  backend.identify(request, database.members())
}
