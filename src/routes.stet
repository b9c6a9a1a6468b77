// The server's routes.
import server/backend
import server/http
import ./account
import ./account_mail
import ./authors
import ./entries
import ./guide
import ./logbook
import ./news
import ./people
import ./queue
import ./records
import ./reset
import ./review
import ./sightings
import ./small_extensions
import ./state { database }

// To keep one user from filling the server, add `calls_per_tenant` (`stet doc OVERLOAD`).
pub fn config() -> http.Config {
  http.Config {
    logged_params: ["id"],  // The log shows each mutation's id, so it mustn't be a secret.
  }
}

// A file's add_routes serves its queries and mutations.
pub fn add(edit router: backend.Router) {
  account.add_routes(edit router)
  authors.add_routes(edit router)
  entries.add_routes(edit router)
  guide.add_routes(edit router)
  logbook.add_routes(edit router)
  news.add_routes(edit router)
  people.add_routes(edit router)
  queue.add_routes(edit router)
  records.add_routes(edit router)
  reset.add_routes(edit router)
  review.add_routes(edit router)
  sightings.add_routes(edit router)

  // An editor sends back the plan that they confirmed, at about 130 bytes for each extension.
  router.with(
    http.Options { max_body: 20_000_000 },
    group => small_extensions.add_routes(edit group),
  )
  backend.add_sign_out(edit router, database)
  router.background(() => account_mail.send_codes(database))
  router.background(() => account_mail.send_links(database))
}

// Says who sent each request.
pub fn identify(request: backend.Credentials) -> backend.Identity {
  backend.identify(request, database.members())
}
