// The routes that say what each factory has used.
import error
import json { Json }
import server/http { Request, SignedIn }
import server/verbs { Verbs }
import ./access
import ./counts { Counts }
import ./state { database }

pub fn add_routes(edit router: http.Router<Text>) {
  router.read("GET /agreements/:agreement/factories/:factory", show_factory)
}

data FactoryReport is Json { factory: Text, allowance: Int, records: Int, counts: Counts }

fn show_factory(
  caller: SignedIn<Text>,
  request: Request,
  agreement: Str,
  factory: Str,
) -> FactoryReport {
  database.read(request, state => {
    access.permit_factory_view(state, caller, agreement, factory)
    allowance = error.found(state.factories.get((agreement, factory))).allowance
    account = state.ledger.account(agreement, factory)
    FactoryReport { factory, allowance, records: account.records, counts: account.counts }
  })
}
