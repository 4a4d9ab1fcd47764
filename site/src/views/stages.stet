// A column for each stage, with cards to drag between them.
import extra/sortable
import ../clock
import ../rules/deal { DealId, Stage }
import ../saved
import ../supposed
import ../words
import ./deal_button { DealButton }
import ./progress { move_to_stage }

pub view Stages() {
  live lists = Stage.all.map(
    stage => saved.plan.closings.keys().filter(id => saved.plan.deal(id).stage == stage)
  )
  live columns = sortable.board(
    @lists,
    id => id,
    id => saved.board.deals.get(id)?.address else "",
    on.move: move_to_stage(value.id, Stage.all[value.to.list]),
  )

  <div class="stages">
    for at, stage in Stage.all key stage {
      <section class="stage-{stage.name}">
        <h2>{stage.label} <small>{@lists[at].size}</small></h2>
        <sortable.Column board={@columns} index={at} label={stage.label} class="cards">
          view row(id) { <Card id={id}/> }
        </sortable.Column>
      </section>
    }
  </div>
}

view Card(id: DealId) {
  closing = supposed.outlook.closings.get(id) else return
  deal = supposed.outlook.deal(id)
  standing = supposed.outlook.standing(id)

  <div class="deal">
    <DealButton id={id}/>
    <small class="muted">"{deal.seller} → {deal.buyer}"</small>
    <small class="figures">
      "{words.closing_date(closing.day, clock.today)} · {words.money(deal.price)}"
    </small>
    if standing is not :on_track | :closed {
      <small class={words.tone(standing)}>{words.standing(supposed.outlook, standing)}</small>
    }
    if closing.is_joint() { <small class="joint">"Joint closing"</small> }
  </div>
}
