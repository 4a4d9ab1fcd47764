// Works a small board at random, and compares each forecast with a slow and obvious one.
import json
import ./board { Board }
import ./calendar { is_business_day }
import ./deal { Amount, Deal, DealId, Usd }
import ./forecast { Forecast }
import ./helpers { board_of, home, today }
import ./links { Link }

type Which = Int where 1 <= it <= 4
type Small = Int where 0 <= it <= 9

data Figures { due: Small, price: Small, payoff: Small, needed: Small, own: Small }

type Step =
  | revise(Which, Figures)
  | link(Which, Which)
  | limit(Which, Which, Small)
  | unlink(Which, Which)
  | close(Which, Small)
  | correct(Which, Small, Small)
  | reopen(Which)
  | collapse(Which)

fn cents(count: Small) -> Amount { Usd.units(count) }

fn deal_with(figures: Figures) -> Deal {
  Deal {
    ..home(),
    day: today + figures.due - 3,
    price: cents(figures.price),
    payoff: cents(figures.payoff / 3),
    cash_needed: cents(figures.needed),
    own_cash: cents(figures.own),
  }
}

fn take_step(edit board: Board, step: Step) {
  match step {
    :revise(id, figures) =>
      board.revise(DealId(id), Deal { ..deal_with(figures), seller: "Seller {id}" })
    :link(sale, purchase) => board.link(DealId(sale), DealId(purchase))
    :limit(sale, purchase, most) =>
      board.revise_link(Link { sale: DealId(sale), purchase: DealId(purchase), limit: cents(most) })
    :unlink(sale, purchase) => board.unlink(DealId(sale), DealId(purchase))
    :close(id, ago) => board.close(DealId(id), today - ago, today)
    :correct(id, ago, payoff) => board.correct(DealId(id), today - ago, cents(payoff), today)
    :reopen(id) => board.reopen(DealId(id))
    :collapse(id) =>
      board.revise(DealId(id), Deal { ..board.deal(DealId(id)), has_collapsed: true })
  }
}

fn leads_to(board: Board, from: DealId, to: DealId, hops: Int = 3) -> Bool {
  from == to
    or (hops > 0
      and board.links.any(
        link => link.sale == from and leads_to(board, link.purchase, to, hops: hops - 1)
      ))
}

fn is_joined(board: Board, from: DealId, to: DealId, hops: Int = 3) -> Bool {
  from == to
    or (hops > 0
      and board.links.any(
        link => (link.sale == from and is_joined(board, link.purchase, to, hops: hops - 1))
          or (link.purchase == from and is_joined(board, link.sale, to, hops: hops - 1))
      ))
}

// Turns the calendar a day at a time, until everything that leads to the deal is ready.
fn slow_day(board: Board, id: DealId) -> Int? {
  if board.deal(id).stage == :closed { return board.deal(id).day }
  for day in today..today + 10 {
    if is_business_day(day)
        and board.deals.all(
          (other, deal) => not leads_to(board, other, id)
            or (deal.day <= day and not deal.has_collapsed)
        ) {
      return day
    }
  }

  none
}

// Hands over the money a cent at a time, and returns what each buyer still wants.
fn slow_shortfalls(board: Board) -> Map<DealId, Usd> {
  var purses = Map<DealId, Usd>(), wants = Map<DealId, Usd>()
  for id, deal in board.deals {
    purses[id] = if slow_day(board, id) is none { 0 } else { deal.price - deal.payoff }
    is_over = deal.stage == :closed or deal.has_collapsed
    wants[id] = if is_over { 0 } else { max(deal.cash_needed - deal.own_cash, 0) }
  }

  for link in board.links { purses.get_or_insert(link.sale, 0) -= link.amount }
  for link in board.links {
    edit purse = purses.get_or_insert(link.sale, 0)
    edit want = wants.get_or_insert(link.purchase, 0)
    for _ in 0..(link.limit?.units else 99) {
      if purse > 0 and want > 0 {
        purse -= 0.01
        want -= 0.01
      }
    }
  }

  wants
}

test "dates, chains, circles and shortfalls match the slow model" (
  figures: [Figures; 4],
  steps: List<Step>,
) {
  var board = board_of(figures.map(deal_with), [(1, 2), (2, 3), (2, 4)])
  for step in steps {
    take_step(edit board, step) catch _ { continue }
    forecast = Forecast(board, today)
    for id, shortfall in slow_shortfalls(board) {
      expect forecast.shortfall(id) == shortfall
      expect forecast.closing(id).day == slow_day(board, id)
      expect forecast.closing(id).joint == board.deals.keys()
        .filter(other => leads_to(board, id, other) and leads_to(board, other, id))
      expect forecast.chains().filter(ids => ids.has(id))
        == [forecast.closings.keys().filter(other => is_joined(board, id, other))]
      is_circular = board.links.any(link => link.sale == id and leads_to(board, link.purchase, id))
      is_ahead = board.deal(id).stage != :closed and slow_day(board, id) is not none
      expect forecast.joint_closings().count(group => group.has(id))
        == Int(is_circular and is_ahead)
    }
  }

  expect json.try_decode<Board>(json.encode(board)) == board
}

test "reopening takes back all that a closing did" (figures: [Figures; 4], steps: List<Step>) {
  var board = board_of(figures.map(deal_with), [(1, 2), (2, 3), (2, 4)])
  for step in steps {
    take_step(edit board, step) catch _ { continue }
    for id, _ in board.deals {
      var mistaken = copy board
      mistaken.close(id, today, today) catch _ { continue }
      mistaken.reopen(id)
      expect mistaken == board
    }
  }
}
