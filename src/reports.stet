// The routes that say what each factory may use.
import error
import json { Json }
import server/http { Request, SignedIn }
import server/verbs { Verbs }
import ./access
import ./state { database }

pub fn add_routes(edit router: http.Router<Text>) {
  router.read("GET /agreements/:agreement/factories/:factory", show_factory)
}

data FactoryReport is Json { factory: Text, allowance: Int }

fn show_factory(
  caller: SignedIn<Text>,
  request: Request,
  agreement: Str,
  factory: Str,
) -> FactoryReport {
  database.read(request, state => {
    access.permit_factory_view(state, caller, agreement, factory)
    FactoryReport {
      factory,
      allowance: error.found(state.factories.get((agreement, factory))).allowance,
    }
  })
}
