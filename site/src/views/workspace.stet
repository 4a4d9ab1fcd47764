// The board, seen in whichever way is chosen, beside the what-if and its findings.
import icons { Icon }
import widgets/tabs
import ../saved
import ../words
import ./chains { Chains }
import ./households { Households, Totals }
import ./order { Order }
import ./stages { Stages }
import ./what_if_panel { WhatIfPanel }

table Screen | label: Str      | hint: Str {
  chains     | "Chains"        | "Drag a date to the right, and see who is affected."
  stages     | "Stages"        | "Drag a card to move its deal along."
  order      | "Closing order" | "Close them from the top down."
}

var screen = Screen.chains

pub view Workspace() {
  <div class="workspace">
    <main>
      <RepeatedSales/>
      <Totals/>
      <div class="switcher">
        <tabs.Tabs
          id="screens"
          aria-label="Views"
          items={Screen.all}
          selected={@screen}
          on.select={@screen = value}
        >
          view label(choice) { {choice.label} }
        </tabs.Tabs>
        <p class="hint"><Icon name={icons.lightbulb}/>{@screen.hint}</p>
      </div>
      <tabs.Panel id="screens" class="screen">
        match @screen {
          :chains => <Chains/>
          :stages => <Stages/>
          :order => <Order/>
        }
      </tabs.Panel>
    </main>
    <aside><WhatIfPanel/><Households/></aside>
  </div>
}

view RepeatedSales() {
  live repeated = saved.board.repeated_sales().values()

  for id in @repeated {
    <p class="repeat alert warning" role="alert">{words.repeated_sale(saved.board.deal(id))}</p>
  }
}
