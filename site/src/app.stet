import widgets/toasts
import ./picture { Paints }
import ./pile
import ./sorting { Sorting }

view Page() {
  <div class="page light">
    <header>
      <h1>"Key to Washed Holds"</h1>
      <Total/>
    </header>
    <main><Sorting/></main>
    <Paints/>
    <toasts.ToastList/>
  </div>
}

view Total() {
  <p class="total">
    <b>"{pile.tally.found}"</b> " found + "
    <b>"{pile.tally.missing}"</b> " missing = "
    <b>"{pile.tally.off_the_wall}"</b> " off the wall"
  </p>
}
