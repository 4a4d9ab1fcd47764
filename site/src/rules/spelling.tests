// Names that read alike are one name, in everything that's worked out from a board.
import random { Rng }
import ./board { Board }
import ./clearing { finished_deals }
import ./deal { Deal, DealId, is_same_household }
import ./forecast { Forecast }
import ./helpers { home, today, with_deals }
import ./links { Link }
import ./matching { suggestions }
import ./random_boards { random_board }
import ./troubles { Harm, by_household, find_all }
import ./what_if { Trend, Supposition, solved, suppose, trend }

// Unicode's White_Space, and Braille's blank.
const every_space = chars_in([
  (0x9, 0xd), (0x20, 0x20), (0x85, 0x85), (0xa0, 0xa0), (0x1680, 0x1680), (0x2000, 0x200a),
  (0x2028, 0x2029), (0x202f, 0x202f), (0x205f, 0x205f), (0x2800, 0x2800), (0x3000, 0x3000),
])

// The other controls, Unicode's Default_Ignorable_Code_Point, and the marks that rich text leaves.
const every_unseen = chars_in([
  (0x0, 0x8), (0xe, 0x1f), (0x7f, 0x84), (0x86, 0x9f), (0xad, 0xad), (0x34f, 0x34f), (0x61c, 0x61c),
  (0x115f, 0x1160), (0x17b4, 0x17b5), (0x180b, 0x180f), (0x200b, 0x200f), (0x202a, 0x202e),
  (0x2060, 0x206f), (0x3164, 0x3164), (0xfe00, 0xfe0f), (0xfeff, 0xfeff), (0xffa0, 0xffa0),
  (0xfff0, 0xfffc), (0x1bca0, 0x1bca3), (0x1d173, 0x1d17a), (0xe0000, 0xe0fff),
])

fn chars_in(ranges: [(Int, Int)]) -> List<Char> {
  var found = List<Char>()
  for (first, last) in ranges {
    for code in first..=last { found.push(Char(code)) }
  }

  found
}

// The commonest come first, so this leans toward them.
fn one_of(chars: [Char], edit dice: Rng) -> Char {
  chars[dice.below(if dice.below(4) == 0 { chars.size } else { min(chars.size, 128) })]
}

// The same words, with any run of spaces between and round them, and unseen characters anywhere.
pub fn disguised(name: Str, edit dice: Rng) -> Text {
  var typed = ""
  for c in "{" ".repeat(dice.below(2))}{name}{" ".repeat(dice.below(2))}".chars {
    for _ in 0..if c == ' ' { 1 + dice.below(3) } else { 1 } {
      if dice.below(4) == 0 { typed.push_char(one_of(every_unseen, edit dice)) }
      typed.push_char(if c == ' ' { one_of(every_space, edit dice) } else { c })
    }
  }

  typed
}

test "each space counts as a space, each unseen character as nothing, and any other as itself" {
  set_time_limit(120s)
  (spaces, unseen) = (Set.of(every_space), Set.of(every_unseen))
  for c in chars_in([(0x0, 0xd7ff), (0xe000, 0x1ffff), (0xe0000, 0xe1000)]) {
    expect is_same_household("Ann{c}Lee", "Ann Lee") == spaces.has(c)
    expect is_same_household("Ann{c}Lee", "AnnLee") == unseen.has(c)
  }
}

expect is_same_household("Rene\u{200b}\u{301} Roy", "REN\u{c9} ROY")
expect not is_same_household("Ren\u{e9} Roy", "Rene Roy")

test "a sale is refused a second time, however it's spaced" (seed: u32) {
  var dice = random.new(seed), board = Board()
  for is_first in [true, false] {
    deal = Deal {
      ..home(address: disguised("1 Elm Street", edit dice)),
      seller: disguised("Ann Lee", edit dice),
    }

    if is_first { _ = board.add(deal) } else { expect board.add(deal) fails _ }
  }
}

// Gives every name and address a second word.
fn respelled(board: Board, spell: fn(Str) -> Text) -> Board {
  var deals = copy board.deals
  for _, edit deal in deals {
    deal.address = spell("{deal.address} Road")
    deal.seller = spell("{deal.seller} Lee")
    deal.buyer = spell("{deal.buyer} Lee")
  }

  with_deals(board, deals) else panic("a board opens whatever its names are")
}

// All that turns on comparing names, with the names themselves left out.
data Findings {
  repeated: List<DealId>,
  closable: List<DealId>,
  households: List<List<(DealId, Harm)>>,
  suggested: List<Link>,
  cleared: List<DealId>,
  trends: List<Trend>,
  solved: List<DealId>,
}

fn findings(board: Board, supposition: Supposition) -> Findings {
  plan = Forecast(board, today)
  supposed = suppose(board, Map.of([DealId(1)], id => (id, supposition)))
  (before, after) = (find_all(plan), find_all(Forecast(supposed, today)))
  Findings {
    repeated: board.repeated_sales().values(),
    closable: board.deals.keys().filter(id => {
      board.check_closing(id, today, today) catch _ { return false }
      true
    }),
    households: by_household(before).map(each => each.troubles.map(it => (it.deal, it.harm))),
    suggested: board.deals.keys().flat_map(id => suggestions(board, id)),
    cleared: finished_deals(plan),
    trends: after.map(trouble => trend(trouble, before)),
    solved: solved(before, after, supposed).map(trouble => trouble.deal),
  }
}

test "spacing and unseen characters change nothing that's found on a board" (seed: u32) {
  var dice = random.new(seed)
  for round in 0..10 {
    board = random_board(u64(seed) * 10 + u64(round))
    supposition = Supposition { day: today + 2 * round, collapses: round % 4 == 0 }
    expect findings(respelled(board, name => disguised(name, edit dice)), supposition)
      == findings(respelled(board, name => name), supposition)
  }
}
