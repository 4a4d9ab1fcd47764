import ./deal { Deal }
import ./helpers { home, needing }

fn amounts(deals: [Deal], links: [Link]) -> Text {
  var by_id = Map<DealId, Deal>()
  for i, deal in deals { by_id[DealId(i)] = deal }
  payouts(by_id, links).map(link => "{link.amount}").join(" ")
}

const to_first = Link { sale: 0, purchase: 1 }
const to_second = Link { sale: 0, purchase: 2 }

test "a purchase takes only what its own cash doesn't cover" {
  expect amounts([home(), Deal { ..needing(80_000.10), own_cash: 0.30 }], [to_first]) == "79999.80"
  expect amounts([home(), Deal { ..needing(5), own_cash: 9 }], [to_first]) == "0.00"
}

test "two purchases can't both have the same proceeds" {
  deals = [home(), needing(70_000.01), needing(70_000)]
  expect amounts(deals, [to_first, to_second]) == "70000.01 29999.99"
  expect amounts(deals, [Link { ..to_first, limit: 50_000 }, to_second]) == "50000.00 50000.00"
}

test "what a closed purchase spent is gone, even for a link that was made earlier" {
  deals = [home(), needing(70_000), Deal { ..needing(60_000), stage: :closed }]
  expect amounts(deals, [to_first, Link { ..to_second, amount: 60_000 }]) == "40000.00 60000.00"
}

test "two sales can fund one purchase" {
  links = [to_second, Link { sale: 1, purchase: 2 }]
  expect amounts([home(), home(), needing(130_000)], links) == "100000.00 30000.00"
}

test "a collapse stops the money all the way down the chain" {
  deals = [Deal { ..home(), has_collapsed: true }, needing(1), needing(1)]
  expect amounts(deals, [to_first, Link { sale: 1, purchase: 2 }]) == "0.00 0.00"
}

test "a purchase that falls through leaves its share for the next" {
  deals = [home(), Deal { ..needing(70_000), has_collapsed: true }, needing(70_000)]
  expect amounts(deals, [to_first, to_second]) == "0.00 70000.00"
}
