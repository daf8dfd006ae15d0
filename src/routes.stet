// The server's routes.
import server/backend
import server/http
import ./account
import ./account_mail
import ./batches
import ./book_moves
import ./books
import ./categories
import ./coverage
import ./history
import ./lookup
import ./mappings
import ./pasting
import ./people
import ./reset
import ./sample
import ./spreadsheet
import ./state { database }
import ./statuses
import ./store_map
import ./stores
import ./subjects

// To keep one user from filling the server, add `calls_per_tenant` (`stet doc OVERLOAD`).
pub fn config() -> http.Config {
  http.Config {
    logged_params: ["id"],  // The log shows each mutation's id, so it mustn't be a secret.
  }
}

// A file's add_routes serves its queries and mutations.
pub fn add(edit router: backend.Router) {
  account.add_routes(edit router)
  batches.add_routes(edit router)
  book_moves.add_routes(edit router)
  books.add_routes(edit router)
  categories.add_routes(edit router)
  coverage.add_routes(edit router)
  history.add_routes(edit router)
  lookup.add_routes(edit router)
  mappings.add_routes(edit router)
  pasting.add_routes(edit router)
  people.add_routes(edit router)
  reset.add_routes(edit router)
  sample.add_routes(edit router)
  spreadsheet.add_routes(edit router)
  statuses.add_routes(edit router)
  store_map.add_routes(edit router)
  stores.add_routes(edit router)
  subjects.add_routes(edit router)
  backend.add_sign_out(edit router, database)
  router.background(() => account_mail.send_links(database))
}

// Says who sent each request.
pub fn identify(request: backend.Credentials) -> backend.Identity {
  backend.identify(request, database.members())
}
