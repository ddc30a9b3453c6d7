// The server's routes.
import server/backend { Request }
import server/http
import server/verbs { Verbs }
import ./account
import ./account_mail
import ./figures
import ./housemates
import ./houses
import ./reset
import ./state { database }

type Caller = http.IfSignedIn<Text>

pub fn config() -> http.Config {
  http.Config {
    logged_params: ["id"],  // The log shows each mutation's id, so it mustn't be a secret.
  }
}

// A file's add_routes serves its queries and mutations.
pub fn add(edit router: backend.Router) {
  account.add_routes(edit router)
  figures.add_routes(edit router)
  housemates.add_routes(edit router)
  houses.add_routes(edit router)
  reset.add_routes(edit router)
  backend.add_sign_out(edit router, database)
  router.background(() => account_mail.send_codes(database))
  router.background(() => account_mail.send_links(database))
}

// A document is compressed, so its size would confirm a guess that stood in it beside someone's
// figures. Only the queries listed here are drawn in one, and none of them may return a figure.
pub fn add_page(edit router: backend.Router, page: http.StaticSite) {
  router.public_page("GET /*", page, drawn_queries: [
    "/_calls/account/my_name",
    "/_calls/account/name_if_signed_in",
    "/_calls/housemates/invitation",
    "/_calls/houses/to_edit",
  ])

  // These screens await figures, so the server doesn't try to draw them.
  router.read("GET /", (_: Caller, request: Request) => page.document_for(request))
  router.read("GET /houses/:id", (_: Caller, request: Request, _id: Str) => {
    page.document_for(request)
  })
}

// Says who sent each request.
pub fn identify(request: backend.Credentials) -> backend.Identity {
  backend.identify(request, database.members())
}
