// Who is in trouble: the totals, and then each household.
import icons { Icon }
import ../rules/troubles {
  Kind, Trouble, by_household, count_late, count_unhoused, total_shortfall,
}
import ../rules/what_if { trend }
import ../saved
import ../supposed
import ../words

pub view Totals() {
  live missing = total_shortfall(supposed.troubles)
  live late = count_late(supposed.troubles)
  live unhoused = count_unhoused(supposed.troubles)
  live circles = supposed.outlook.joint_closings().size

  <dl class="totals">
    <div class="panel" class.bad={@missing > 0}>
      <dt><KindIcon kind={:money}/>"Money short"</dt><dd>{words.money(@missing)}</dd>
    </div>
    <div class="panel" class.bad={@late > 0}>
      <dt><KindIcon kind={:deadline}/>"Deadlines missed"</dt><dd>{@late}</dd>
    </div>
    <div class="panel" class.bad={@unhoused > 0}>
      <dt><KindIcon kind={:housing}/>"Nowhere to stay"</dt><dd>{words.households(@unhoused)}</dd>
    </div>
    <div class="panel" class.joint={@circles > 0}>
      <dt><Icon name={icons.refresh_cw}/>"Joint closings"</dt><dd>{@circles}</dd>
    </div>
  </dl>
}

pub view Households() {
  // Those that the what-if hurts come first.
  live ranked = supposed.troubles.sorted_by(trouble => not trend(trouble, saved.troubles).hurts())

  <section class="households panel" aria-label="Households at risk">
    <h2>"Households at risk"</h2>
    if supposed.troubles.is_empty() {
      <p class="muted">"Everyone has the money, the time and somewhere to stay."</p>
    }
    for household in by_household(@ranked) {
      <article>
        <h3>{household.name}</h3>
        <ul>
          for i, trouble in household.troubles key i { <Finding trouble={trouble}/> }
        </ul>
      </article>
    }
  </section>
}

view Finding(trouble: Trouble) {
  change = trend(trouble, saved.troubles)

  <li>
    <KindIcon kind={trouble.harm.kind()}/>
    <p>
      <strong>{words.harm(trouble.harm)}</strong>" {words.circumstances(supposed.outlook, trouble)}"
    </p>
    if change != :same {
      <span class="badge" class.danger={change.hurts()} class.success={not change.hurts()}>
        {change.name}
      </span>
    }
  </li>
}

view KindIcon(kind: Kind) {
  match kind {
    :money => <Icon name={icons.banknote}/>
    :deadline => <Icon name={icons.flag}/>
    :housing => <Icon name={icons.luggage}/>
    :purchase => <Icon name={icons.ban}/>
  }
}
