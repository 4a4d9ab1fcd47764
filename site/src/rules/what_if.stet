// Tries changes on a copy of the board, and compares the trouble before and after.
import ./board { Board }
import ./deal { Amount, Day, Deal, DealId, is_same_household }
import ./troubles { Harm, Trouble }

// What's supposed about one deal.
pub data Twist { day: Day? = none, cut: Amount = 0, collapses: Bool = false }

pub type Twists = Map<DealId, Twist>

fn Twist.applied_to(self, deal: Deal) -> Deal {
  Deal {
    ..deal,
    day: @day else deal.day,
    price: max(deal.price - @cut, 0),
    has_collapsed: deal.has_collapsed or @collapses,
  }
}

// A twist on a deal that has since closed or gone is left out.
pub fn suppose(board: Board, twists: Twists) -> Board {
  var trial = copy board
  for id, twist in twists {
    deal = board.deals.get(id) else continue
    if deal.is_closed() { continue }
    trial.revise(id, twist.applied_to(deal)) catch _ { panic("an open deal can be revised") }
  }

  trial
}

pub type Trend = new | worse | same | better

pub fn Trend.hurts(self) -> Bool { self is :new | :worse }

pub fn trend(trouble: Trouble, before: [Trouble]) -> Trend {
  earlier = before.first_where(other => is_same_matter(trouble, other)) else return :new
  (now, then) = (severity(trouble.harm), severity(earlier.harm))
  if now > then { :worse } else if now < then { :better } else { :same }
}

// The troubles that have gone away altogether.
pub fn solved(before: [Trouble], after: [Trouble]) -> List<Trouble> {
  before.filter(trouble => not after.any(other => is_same_matter(trouble, other)))
}

// A household has one gap in its housing, though the purchase that it names may change.
fn is_same_matter(a: Trouble, b: Trouble) -> Bool {
  if a.harm.kind() != b.harm.kind() { return false }
  if a.harm.kind() == :housing { return is_same_household(a.household, b.household) }
  a.deal == b.deal and (a.harm is :underwater(_)) == (b.harm is :underwater(_))
}

pub fn severity(harm: Harm) -> Int {
  match harm {
    :short(amount) | :underwater(amount) => amount.units
    :late(days) | :unhoused(_, days) => days else Int.max_value()
  }
}
