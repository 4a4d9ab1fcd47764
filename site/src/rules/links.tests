type Few = Int where 0 <= it <= 5

fn linked(pairs: [(Int, Int)]) -> List<Link> {
  pairs.map(((sale, purchase)) => Link { sale: DealId(sale), purchase: DealId(purchase) })
}

fn numbers(ids: Set<DealId>) -> List<Int> {
  var found = List<Int>()
  for id in ids { found.push(Int(id)) }
  found.sorted()
}

test "a deal waits for the sales behind it, and not for its neighbors" {
  links = linked([(3, 4), (2, 3), (1, 2), (2, 5), (6, 7)])
  expect numbers(upstream(links, 4)) == [1, 2, 3, 4]
  expect numbers(upstream(links, 1)) == [1]
  expect numbers(chain(links, 4)) == [1, 2, 3, 4, 5]
}

test "a circle leaves out the deals that only lead into it or out of it" {
  links = linked([(1, 2), (2, 3), (3, 4), (4, 2), (4, 5)])
  expect numbers(circle(links, 3)) == [2, 3, 4]
  expect numbers(circle(links, 1)) == [1]
  expect numbers(circle(links, 5)) == [5]
}

test "both ends of a link are in the same chain" (pairs: List<(Few, Few)>) {
  links = linked(pairs.map(((sale, purchase)) => (Int(sale), Int(purchase))))
  for link in links {
    expect numbers(chain(links, link.sale)) == numbers(chain(links, link.purchase))
  }
}
