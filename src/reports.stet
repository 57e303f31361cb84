// The routes that say what each factory has used, and how many more units it may build.
import error
import json { Json }
import server/http { Request, SignedIn }
import server/verbs { Verbs }
import ./access
import ./balance
import ./counts { Counts }
import ./ledger { Account }
import ./state { database, Factory, State }
import ./terms { Allowance, Terms }

pub fn add_routes(edit router: http.Router<Text>) {
  router.read("GET /agreements/:agreement", show_agreement)
  router.read("GET /agreements/:agreement/factories/:factory", show_factory)
}

pub data Headroom { level: Int, price: Int, units: Int }

pub data FactoryReport is Json {
  factory: Text,
  allowance: Int,
  records: Int,
  records_set_aside: Int,
  counts: Counts,
  credited_points: Int,
  remaining_points: Int,
  may_build: List<Headroom>,
}

data AgreementReport is Json {
  terms: Terms,
  counts: Counts,
  open_contradictions: Int,
  settled_contradictions: Int,
  factories: List<FactoryReport>,
}

fn factory_report(state: State, agreement: Str, name: Str, factory: Factory) -> FactoryReport {
  claim if succeeds {
    state.agreements.row(agreement) is some(terms)
      and result.factory == name
      and result.allowance == factory.allowance
      and result.counts == (state.ledger.accounts.row((agreement, name))?.counts else Counts {})
      and is_true_to(result, terms)
  }

  report_from(
    name,
    factory.allowance,
    state.terms(agreement),
    state.ledger.account(agreement, name),
  )
}

// The figures follow from the report's own counts and allowance. A Percent's `units` are
// hundredths.
spec fn is_true_to(report: FactoryReport, terms: Terms) -> Bool {
  FactoryReport { allowance, counts, credited_points, remaining_points, may_build, .. } = report
  cap = counts.charged_points * terms.failure_credit_percent.units / 10_000
  credited_points == min(counts.failed_points, cap)
    and remaining_points == allowance - counts.charged_points + credited_points
    and may_build.size == terms.prices.size
    and every index, room in may_build {
      room.level == index + 1
        and room.price == terms.prices[index]
        and room.units >= 0
        and room.units * room.price <= max(remaining_points, 0) < (room.units + 1) * room.price
    }
}

fn report_from(name: Str, allowance: Allowance, terms: Terms, account: Account) -> FactoryReport {
  Terms { prices, failure_credit_percent: percent } = terms
  var may_build = List<Headroom>()
  for index, price in prices {
    units = balance.may_build(allowance, account.counts, percent, price)
    may_build.push(Headroom { level: index + 1, price, units })
  }

  FactoryReport {
    factory: name,
    allowance,
    records: account.records,
    records_set_aside: account.records_set_aside,
    counts: account.counts,
    credited_points: balance.credit(account.counts, percent),
    remaining_points: balance.remaining(allowance, account.counts, percent),
    may_build,
  }
}

// privacy.stet proves what this depends on, so keep all of the route's work in here.
pub fn factory_reply(
  state: State,
  caller: SignedIn<Text>,
  agreement: Str,
  factory: Str,
) -> FactoryReport {
  access.permit_factory_view(state, caller, agreement, factory)
  factory_report(state, agreement, factory, error.found(state.factories.get((agreement, factory))))
}

fn show_factory(
  caller: SignedIn<Text>,
  request: Request,
  agreement: Str,
  factory: Str,
) -> FactoryReport {
  database.read(request, state => factory_reply(state, caller, agreement, factory))
}

fn show_agreement(caller: SignedIn<Text>, request: Request, agreement: Str) -> AgreementReport {
  database.read(request, state => {
    access.permit_audit(state, caller, agreement)
    settled = state.ledger.settlements.count_under(agreement)
    var report = AgreementReport {
      terms: state.terms(agreement),
      counts: Counts {},
      open_contradictions: state.ledger.flags.count_under(agreement) - settled,
      settled_contradictions: settled,
      factories: [],
    }

    for ((_, name), factory) in state.factories.all().under(agreement).to_list() {
      one = factory_report(state, agreement, name, factory)
      report.counts = report.counts.plus(one.counts)
      report.factories.push(one)
    }

    report
  })
}
