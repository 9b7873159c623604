import widgets/dialog
import widgets/tabs
import widgets/toasts
import ./crates { Crates }
import ./keyboard
import ./paper_key { PaperKey }
import ./picture { Paints }
import ./pile
import ./screens { Screen }
import ./sorting { Sorting }
import ./stripping { Stripping }

view Page() {
  <div class="page light" on.keydown={keyboard.press(event)}>
    <header>
      <h1>"Key to Washed Holds"</h1>
      <tabs.Tabs
        id="screens"
        aria-label="Screens"
        items={Screen.all}
        selected={screens.current}
        on.select={screens.select(value)}
      >
        view label(screen) { {screen.title} }
      </tabs.Tabs>
      <Total/>
    </header>
    <main>
      if pile.is_unreadable {
        <p class="alert warning" role="alert">
          "The saved pile couldn't be read, so this is a fresh one from The Cave."
        </p>
      }
      <tabs.Panel id="screens">
        match screens.current {
          :sorting => <Sorting/>
          :crates => <Crates/>
          :paper_key => <PaperKey/>
          :stripping => <Stripping/>
        }
      </tabs.Panel>
    </main>
    <Paints/>
    <dialog.ConfirmDialog/>
    <toasts.ToastList/>
  </div>
}

view Total() {
  <p class="total">
    <b>"{pile.tally.found}"</b> " found + "
    <b>"{pile.tally.missing}"</b> " missing = "
    <b>"{pile.tally.off_the_wall}"</b> " off the wall"
  </p>
}
