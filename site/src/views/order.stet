// The proposed closing order, across every chain.
import fields
import extra/data_table
import ../clock
import ../rules/deal { DealId, Usd }
import ../rules/forecast { Forecast }
import ../rules/funding { received }
import ../rules/spelling { as_read }
import ../supposed
import ../words
import ./deal_button { DealButton }

data Row {
  id: DealId,
  // The deals of a joint closing share a step, and a stalled deal has none.
  step: Int?,
  day: Int?,
  parties: Text,
  after: Text,
  proceeds_used: Usd,
  standing: Text,
  // These are searched and sorted, but not drawn. `names` has the other texts that name anyone.
  address: Text,
  names: Text,
}

Row is fields.Fields

fn rows(forecast: Forecast) -> List<Row> {
  var found = List<Row>(), steps = 0
  for id, closing in forecast.closings {
    deal = forecast.deal(id)
    if deal.is_closed() { continue }
    if not (found.last() is some(previous) and closing.joint.has(previous.id)) { steps += 1 }
    parties = "{deal.seller} → {deal.buyer}"
    (after, standing) = (condition(forecast, id), words.standing(forecast, forecast.standing(id)))
    found.push(Row {
      id,
      step: if closing.day is none { none } else { steps },
      day: closing.day,
      parties,
      after,
      proceeds_used: received(forecast.paid, id),
      standing,
      address: as_read(deal.address),
      names: as_read("{parties} {after} {standing}"),
    })
  }

  found
}

// What has to happen for a deal to close, as far as other deals go.
fn condition(forecast: Forecast, id: DealId) -> Text {
  closing = forecast.closing(id)
  sales = forecast.paid
    .filter(link => link.purchase == id and not closing.joint.has(link.sale))
    .filter(link => forecast.is_awaited(link))
    .map(link => forecast.deal(link.sale).address)

  match (closing.is_joint(), sales.is_empty()) {
    (true, true) => "Joint closing"
    (true, false) => "Joint closing, after {sales.join(" and ")}"
    (false, true) => "No sale to wait for"
    (false, false) => "After {sales.join(" and ")}"
  }
}

pub view Order() {
  live columns = [
    data_table.column("step", "Step", searchable: false),
    data_table.column("day", "Closes", searchable: false),
    data_table.column("address", "Home", also_shows: ["names"]),
    data_table.column("after", "When", sortable: false),
    data_table.column("proceeds_used", "From sales", numeric: true),
    data_table.column("standing", "Outlook"),
  ]
  live records = rows(supposed.outlook)
  var query = data_table.Query {}
  live table = data_table.table(
    @records,
    row => "{row.id}",
    @columns,
    @query,
    on.query: @query = data_table.Query { ..value, search: as_read(value.search) },
  )

  <div class="order panel stack">
    <data_table.Search table={@table} label="Find a home or a household"/>
    <data_table.Table table={@table} label="Closing order" empty="Nothing is waiting to close.">
      view cell(row, field) {
        match field {
          "day" => <span class="day">{words.closing_date(row.day, clock.today)}</span>
          "address" => <div class="home">
            <DealButton id={row.id}/><small class="muted">{row.parties}</small>
          </div>
          "after" => <span class="after">{row.after}</span>
          "proceeds_used" => <span class="used">{words.money(row.proceeds_used)}</span>
          "standing" => <span class="outlook {tone(row.id)}">{row.standing}</span>
          else => <strong class="step">{@table.cell_text(row, field)}</strong>
        }
      }
    </data_table.Table>
    <data_table.Footer table={@table}/>
  </div>
}

fn tone(id: DealId) -> Literal { words.tone(supposed.outlook.standing(id)) }
