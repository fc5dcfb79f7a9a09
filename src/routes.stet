// The server's routes.
import server/backend
import server/http
import ./account
import ./account_mail
import ./rating
import ./reading
import ./recommendations
import ./chairing
import ./desk
import ./journal
import ./mailing
import ./patterns
import ./people
import ./reset
import ./search
import ./state { database }

pub fn config() -> http.Config {
  http.Config {
    logged_params: ["id"],  // The log shows each mutation's id, so it mustn't be a secret.
  }
}

// A file's add_routes serves its queries and mutations.
pub fn add(edit router: backend.Router) {
  account.add_routes(edit router)
  rating.add_routes(edit router)
  reading.add_routes(edit router)
  recommendations.add_routes(edit router)
  chairing.add_routes(edit router)
  desk.add_routes(edit router)
  journal.add_routes(edit router)
  patterns.add_routes(edit router)
  people.add_routes(edit router)
  reset.add_routes(edit router)
  search.add_routes(edit router)
  backend.add_sign_out(edit router, database)
  router.background(() => account_mail.send_links(database))
  router.background(() => mailing.start_each_morning())
  router.background(() => mailing.run_errands())
}

// Says who sent each request.
pub fn identify(request: backend.Credentials) -> backend.Identity {
  backend.identify(request, database.members())
}
