// The routes that only the vendor may call.
import server/http { Request, Response, Staff }
import server/verbs { Verbs }
import ./names { Name }
import ./state { database }
import ./terms { Terms }

pub fn add_routes(edit router: http.Router<Text>) {
  // allow(mass-assignment): the vendor is meant to set all of the terms.
  router.write("PUT /agreements/:agreement", put_agreement)
}

// `State.rules` refuses a change to a level's price.
fn put_agreement(vendor: Staff<Text>, request: Request, agreement: Name, terms: Terms) -> Response {
  database.write(request, vendor, (state, _) => {
    status: u16 = if state.agreements.has(agreement) { 200 } else { 201 }
    state.agreements.put(agreement, terms)
    http.json_of(status, terms)
  })
}
