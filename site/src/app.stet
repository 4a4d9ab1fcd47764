import ./views/chains { Chains }
import ./views/households { Households, Totals }

view Page() {
  <div class="page">
    <header class="top">
      <img src="/icon.svg" alt="" width="36" height="36"/>
      <hgroup>
        <h1>"Linked Home Closings"</h1>
        <p>"See how far one delay will spread."</p>
      </hgroup>
    </header>
    <div class="workspace">
      <main><Totals/><Chains/></main>
      <aside><Households/></aside>
    </div>
  </div>
}
