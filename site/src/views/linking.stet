// The controls that link a purchase to the sales that fund it.
import icons { Icon }
import text_search
import widgets/combobox
import ../clock
import ../desk
import ../rules/calendar { WireDays }
import ../rules/deal { DealId }
import ../rules/dollars { Dollars }
import ../rules/links { Link }
import ../rules/matching { possible_sales, suggestions }
import ../rules/spelling { as_read }
import ../saved
import ../words
import ./inputs { Checked, InstantFigure, ask_for_sum }

pub view SalePicker(purchase: DealId) {
  var query = ""
  live matches = possible_sales(saved.board, purchase)
    .filter(sale => text_search.contains(as_read(describe(sale)), as_read(@query).trim()))

  fn pick(sale: DealId) {
    desk.change(board => board.link(sale, purchase))
    @query = ""
  }

  <combobox.Combobox
    aria-label="Link a sale"
    placeholder="Link a sale that funds this purchase…"
    no_options="No other sale matches."
    mode={:auto_highlight}
    text={@query}
    options={@matches}
    on.input={@query = value}
    on.pick={pick(value)}
  >
    view row(sale) { {describe(sale)} }
  </combobox.Combobox>
}

fn describe(sale: DealId) -> Text {
  saved.board.deals.get(sale).map(deal => "{deal.address}, sold by {deal.seller}") else ""
}

pub view LinkTerms(link: Link) {
  address = saved.board.deal(link.sale).address

  <div class="terms">
    <label>
      <input
        type="checkbox"
        aria-label="Lives at {address}"
        checked={link.is_move}
        on.change={revise(Link { ..link, is_move: checked })}
      />
      "Lives there"
    </label>
    <Checked expected={ask_for_sum}>
      <label>
        "Up to $"
        <InstantFigure
          inputmode="decimal"
          aria-label="Most to take from {address}"
          placeholder="all of it"
          figure={link.limit.map(amount => Dollars(amount))}
          read={Dollars.read}
          on.enter={revise(Link { ..link, limit: value?.amount })}
        />
      </label>
    </Checked>
    <div class="last-line">
      <Wire link={link} address={address}/>
      <button
        class="ghost small"
        aria-label="Unlink {address}"
        on.click={desk.change(board => board.unlink(link.sale, link.purchase))}
      >
        "Unlink"
      </button>
    </div>
  </div>
}

view Wire(link: Link, address: Str) {
  <div class="wire">
    <Checked expected="Enter from 0 to 10 days.">
      <label>
        "Days to wire"
        <InstantFigure
          inputmode="numeric"
          aria-label="Days to wire from {address}"
          placeholder="0"
          figure={some(link.wire_days)}
          read={read_wire_days}
          on.enter={revise(Link { ..link, wire_days: value else 0 })}
        />
      </label>
      if saved.plan.payment(link) is some(payment) {
        <small class="payment muted">{words.payment(payment, clock.today)}</small>
      }
    </Checked>
  </div>
}

fn read_wire_days(text: Str) -> WireDays? { WireDays.of(try text.to_int()) }

fn revise(link: Link) { desk.change(board => board.revise_link(link)) }

pub view Suggestions(id: DealId) {
  for link in suggestions(saved.board, id) key "{link.sale}-{link.purchase}" {
    (sale, purchase) = (saved.board.deal(link.sale), saved.board.deal(link.purchase))
    <div class="suggestion">
      <p>"{sale.seller}: selling {sale.address} to buy {purchase.address}?"</p>
      <button class="small" on.click={desk.change(board => board.link(link.sale, link.purchase))}>
        <Icon name={icons.link}/>"Link them"
      </button>
    </div>
  }
}
