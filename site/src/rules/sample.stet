// The board that a first visit shows: a long chain, a circle, and two sales that fund one home.
import time
import ./board { Board }
import ./deal { Day, Deal }
import ./links { Link }

pub fn board(today: Day) -> Board {
  // Counting from a Monday keeps every closing on a weekday.
  monday: Day = time.Date.from_day_number(today).monday().day_number() + 7
  build(monday, today) catch _ { panic("the sample keeps the rules") }
}

fn build(monday: Day, today: Day) -> Board {
  var sample = Board()
  add_long_chain(edit sample, monday, today)
  add_circle(edit sample, monday)
  add_merger(edit sample, monday)
  sample
}

fn add_long_chain(edit sample: Board, monday: Day, today: Day) {
  loft = sample.add(Deal {
    address: "7 Foundry Loft",
    seller: "The Okafors",
    buyer: "Mei Tanaka",
    stage: :financed,
    day: monday - 10,
    price: 315_000,
    payoff: 198_420.18,
    stay_days: 19,
    cash_needed: 38_900,
    own_cash: 42_000,
  })

  alder = sample.add(Deal {
    address: "14 Alder Lane",
    seller: "The Bergstroms",
    buyer: "The Okafors",
    stage: :financed,
    day: monday,
    deadline: monday + 18,
    price: 489_000,
    payoff: 301_250.40,
    stay_days: 3,
    cash_needed: 112_300,
    own_cash: 10_000,
  })

  harbor = sample.add(Deal {
    address: "220 Harbor View",
    seller: "The Castellanos",
    buyer: "The Bergstroms",
    stage: :inspected,
    day: monday + 3,
    deadline: monday + 8,
    price: 815_000,
    payoff: 402_600,
    cash_needed: 196_480.25,
    own_cash: 15_000,
  })

  orchard = sample.add(Deal {
    address: "9 Orchard Court",
    seller: "Whitfield Estate",
    buyer: "Rosa Castellano",
    stage: :inspected,
    day: monday + 7,
    deadline: monday + 11,
    price: 398_000,
    payoff: 23_880,
    cash_needed: 204_000,
    own_cash: 2_500,
    housed_until: monday + 9,
  })

  quarry = sample.add(Deal {
    address: "31 Quarry Road",
    seller: "Stonegate Homes",
    buyer: "Luis Castellano",
    day: monday + 10,
    price: 442_000,
    payoff: 310_000,
    cash_needed: 188_750,
    own_cash: 5_000,
    housed_until: monday + 12,
  })

  sample.link(loft, alder)
  sample.link(alder, harbor)
  sample.link(harbor, orchard)
  sample.link(harbor, quarry)
  sample.revise_link(Link { sale: harbor, purchase: orchard, limit: 206_200 })
  sample.revise_link(Link { sale: harbor, purchase: quarry, limit: 206_200, is_move: false })
  sample.close(loft, monday - 10, today)
}

fn add_circle(edit sample: Board, monday: Day) {
  juniper = sample.add(Deal {
    address: "58 Juniper Street",
    seller: "The Nguyens",
    buyer: "Ruth Haddad",
    stage: :financed,
    day: monday + 9,
    price: 372_000,
    payoff: 214_300,
    cash_needed: 379_400,
    own_cash: 20_000,
  })

  mill = sample.add(Deal {
    address: "3 Millpond Way",
    seller: "The Patels",
    buyer: "The Nguyens",
    stage: :financed,
    day: monday + 15,
    deadline: monday + 21,
    price: 528_000,
    payoff: 296_115.62,
    cash_needed: 149_000,
    own_cash: 8_000,
  })

  summit = sample.add(Deal {
    address: "410 Summit Avenue",
    seller: "Ruth Haddad",
    buyer: "The Patels",
    stage: :inspected,
    day: monday + 15,
    price: 760_000,
    payoff: 45_600,
    cash_needed: 231_000,
    own_cash: 12_000,
  })

  sample.link(juniper, mill)
  sample.link(mill, summit)
  sample.link(summit, juniper)
}

fn add_merger(edit sample: Board, monday: Day) {
  canal = sample.add(Deal {
    address: "12 Canal Walk",
    seller: "Sam Reyes",
    buyer: "Ivy Dalton",
    stage: :financed,
    day: monday + 1,
    price: 246_000,
    payoff: 188_310.50,
    cash_needed: 31_000,
    own_cash: 31_000,
  })

  birch = sample.add(Deal {
    address: "86 Birch Terrace",
    seller: "Jo Lindqvist",
    buyer: "The Abaras",
    day: monday + 11,
    price: 281_500,
    payoff: 209_939.25,
    cash_needed: 35_200,
    own_cash: 40_000,
  })

  larkspur = sample.add(Deal {
    address: "5 Larkspur Hill",
    seller: "Walter Finch",
    buyer: "Sam and Jo",
    day: monday + 17,
    deadline: monday + 25,
    price: 640_000,
    payoff: 96_000,
    cash_needed: 140_100,
    own_cash: 9_000,
  })

  sample.link(canal, larkspur)
  sample.link(birch, larkspur)
}
