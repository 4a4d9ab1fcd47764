// Where a buyer's cash comes from, and where a seller's proceeds go.
import ../rules/deal { DealId, Usd }
import ../saved
import ../words
import ./deal_button { DealButton }
import ./linking { LinkTerms, SalePicker }

pub view BuyerStatement(id: DealId) {
  deal = saved.board.deal(id)
  shortfall = saved.plan.shortfall(id)

  <section class="statement buyer">
    <h3><small>"Buyer"</small>{deal.buyer}</h3>
    <Line amount={deal.cash_needed}>"Cash needed to close"</Line>
    <Line amount={-deal.own_cash}>"Their own cash"</Line>
    for link in saved.plan.paid.filter(each => each.purchase == id) key link.sale {
      <Line amount={-link.amount}>"From selling " <DealButton id={link.sale}/></Line>
      if not deal.is_closed() { <LinkTerms link={link}/> }
    }
    if not deal.has_collapsed {
      <Line amount={shortfall} class="total" class.short={shortfall > 0}>"Still to find"</Line>
    }
    if deal.is_pending() { <SalePicker purchase={id}/> }
  </section>
}

pub view SellerStatement(id: DealId) {
  deal = saved.board.deal(id)

  <section class="statement seller">
    <h3><small>"Seller"</small>{deal.seller}</h3>
    <Line amount={deal.price}>"Sale price"</Line>
    <Line amount={-deal.payoff}>"Mortgage payoff and costs"</Line>
    for link in saved.plan.paid.filter(each => each.sale == id) key link.purchase {
      <Line amount={-link.amount}>"Toward buying " <DealButton id={link.purchase}/></Line>
    }
    if deal.is_pending() and deal.seller_shortfall() > 0 {
      <Line amount={deal.seller_shortfall()} class="total short">"Still owed"</Line>
    } else if saved.plan.closing(id).day is none {
      <Line amount={0} class="total">"Nothing is paid unless this closes"</Line>
    } else {
      <Line amount={saved.plan.left_over(id)} class="total">"Left over"</Line>
    }
  </section>
}

view Line(amount: Usd, children: view(), ...p) {
  <p class="line" ...><span>children()</span><span class="number">{words.money(amount)}</span></p>
}
