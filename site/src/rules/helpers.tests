import ./deal { Day, Deal }

// This is Monday, March 1, 2027, which is also the day that a page test begins.
pub const today: Day = 20_878

// A financed deal that closes in ten days. Its seller clears $100,000, and its buyer needs nothing.
pub fn home(address: Str = "1 Elm St") -> Deal {
  Deal {
    address,
    seller: "Seller",
    buyer: "Buyer",
    stage: :financed,
    day: today + 10,
    price: 300_000,
    payoff: 200_000,
  }
}
