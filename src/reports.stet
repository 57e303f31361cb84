// The routes that say what each factory has used, and how many more units it may build.
import error
import json { Json }
import server/http { Request, SignedIn }
import server/verbs { Verbs }
import ./access
import ./balance
import ./counts { Counts }
import ./state { database, Factory, State }
import ./terms { Terms }

pub fn add_routes(edit router: http.Router<Text>) {
  router.read("GET /agreements/:agreement", show_agreement)
  router.read("GET /agreements/:agreement/factories/:factory", show_factory)
}

data Headroom { level: Int, price: Int, units: Int }

data FactoryReport is Json {
  factory: Text,
  allowance: Int,
  records: Int,
  counts: Counts,
  credited_points: Int,
  remaining_points: Int,
  may_build: List<Headroom>,
}

data AgreementReport is Json { terms: Terms, counts: Counts, factories: List<FactoryReport> }

fn factory_report(state: State, agreement: Str, name: Str, factory: Factory) -> FactoryReport {
  Terms { prices, failure_credit_percent: percent } = state.terms(agreement)
  account = state.ledger.account(agreement, name)
  var may_build = List<Headroom>()
  for index, price in prices {
    units = balance.may_build(factory.allowance, account.counts, percent, price)
    may_build.push(Headroom { level: index + 1, price, units })
  }

  FactoryReport {
    factory: name,
    allowance: factory.allowance,
    records: account.records,
    counts: account.counts,
    credited_points: balance.credit(account.counts, percent),
    remaining_points: balance.remaining(factory.allowance, account.counts, percent),
    may_build,
  }
}

fn show_factory(
  caller: SignedIn<Text>,
  request: Request,
  agreement: Str,
  factory: Str,
) -> FactoryReport {
  database.read(request, state => {
    access.permit_factory_view(state, caller, agreement, factory)
    factory_report(
      state,
      agreement,
      factory,
      error.found(state.factories.get((agreement, factory))),
    )
  })
}

fn show_agreement(caller: SignedIn<Text>, request: Request, agreement: Str) -> AgreementReport {
  database.read(request, state => {
    access.permit_audit(state, caller, agreement)
    var report = AgreementReport { terms: state.terms(agreement), counts: Counts {}, factories: [] }
    for ((_, name), factory) in state.factories.all().under(agreement).to_list() {
      one = factory_report(state, agreement, name, factory)
      report.counts = report.counts.plus(one.counts)
      report.factories.push(one)
    }

    report
  })
}
