import ./picture { Paints }
import ./sorting { Sorting }

view Page() {
  <div class="page light">
    <header>
      <h1>"Key to Washed Holds"</h1>
    </header>
    <main><Sorting/></main>
    <Paints/>
  </div>
}
