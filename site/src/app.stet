import widgets/dialog
import widgets/tabs
import widgets/toasts
import ./color_box
import ./confirmation
import ./crates { Crates }
import ./earlier_saves { StandIn }
import ./gym_editor { GymEditor }
import ./hand
import ./keyboard
import ./ledger { Ledger }
import ./paper_key { PaperKey }
import ./picture { Paints }
import ./pile
import ./practice { PracticeMark }
import ./practice_pile { PracticePile }
import ./progress
import ./save { Save }
import ./screens { Screen }
import ./sorting { Sorting }
import ./stock { Stock }
import ./stripping { Stripping }
import ./verdict

// These claims cover every handler, including any that's added later.

// A new pile clears work only after a yes. Short of that, a hold leaves its crate only by an Undo.
claim before pile.start_pile_as_agreed(_, _) { dialog.confirm returned true }
claim never uses Ledger.start_pile_as_agreed except [pile.start_pile_as_agreed]

claim never uses Ledger.new except [
  StandIn.stock,
  Save.stock,
  Ledger.start_pile_as_agreed,
  Ledger.start_pile_without_loss,
  Stock.replace_gym,
  PracticePile.new,
]

claim never uses Ledger.restored except [StandIn.stock]
claim never uses Ledger.undo except [pile.undo]
claim never uses pile.undo except [pile.undo_from_list, pile.offer_undo]
claim never uses pile.undo_from_list except [progress.Find]

// A hold is crated only from the verdict, by its button or its key.
claim never uses Ledger.crate except [pile.crate]
claim never uses pile.crate except [hand.crate]
claim never uses hand.crate except [confirmation.press]
claim never uses confirmation.press except [verdict.Decision, keyboard.press]

// The list of what came off the wall is otherwise changed only on the Wall screen.
claim never uses Ledger.set_stripped except [pile.set_stripped]
claim never uses pile.set_stripped except [stripping.SetPicker]
claim never uses Ledger.start_pile_without_loss except [pile.start_pile_without_loss]
claim never uses pile.start_pile_without_loss except [stripping.NewPile]
claim never uses pile.start_pile_as_agreed except [stripping.NewPile]

// A set or a hold is removed only after a yes.
claim before pile.revise(revision) { not revision.is_removal() or dialog.confirm returned true }

// The gym is replaced only after a yes.
claim before pile.replace_gym(_, _) { dialog.confirm returned true }
claim never uses Stock.replace_gym except [pile.replace_gym]

// Nothing else saves.
claim never uses Storage.set except [
  pile.crate,
  pile.undo,
  pile.set_stripped,
  pile.start_pile_without_loss,
  pile.start_pile_as_agreed,
  pile.revise,
  pile.replace_gym,
  hand.set_color_first,
]

// Every save goes through one of the two functions that refuse during practice.
claim never uses Storage.set except [pile.change_saved, color_box.save]

// "Ask color first" is changed only by its box.
claim never uses color_box.save except [hand.set_color_first]
claim never uses hand.set_color_first except [stripping.ColorFirst]

view Page() {
  live has_long_names = pile.gym.holds.any(hold => hold.name.char_count() > 10)

  <div
    class="page light"
    class.long-names={@has_long_names}
    class.practicing={pile.is_practicing}
    on.keydown={keyboard.press(event)}
  >
    <header>
      <h1>"Key to Washed Holds"</h1>
      <tabs.Tabs
        id="screens"
        aria-label="Screens"
        items={Screen.all}
        selected={screens.current}
        on.select={screens.select(value)}
        on.pointerup={screens.leave_editor()}
      >
        view label(screen) { {screen.title} }
      </tabs.Tabs>
      <Total/>
      if pile.is_practicing { <PracticeMark/> }
      if pile.has_unsaved_work { <Unsaved/> }
    </header>
    <main>
      if pile.damage_warning is some(warning) {
        <p class="alert warning" role="alert">{warning}</p>
      }
      <tabs.Panel id="screens">
        match screens.current {
          :sorting => <Sorting/>
          :crates => <Crates/>
          :paper_key => <PaperKey/>
          :stripping => if screens.is_editing_gym { <GymEditor/> } else { <Stripping/> }
        }
      </tabs.Panel>
    </main>
    <Paints/>
    <dialog.ConfirmDialog/>
    <toasts.ToastList/>
  </div>
}

view Total() {
  <p class="total">
    <b>"{pile.tally.found}"</b> " found + "
    <b>"{pile.tally.missing}"</b> " missing = "
    <b>"{pile.tally.off_the_wall}"</b> " off the wall"
  </p>
}

view Unsaved() {
  <p class="unsaved" role="alert">
    <strong>"Not saved on this device."</strong>
    " “Save a copy” keeps the gym."
    <span class="wide-only">" It's on Wall, under “Edit the gym”."</span>
  </p>
}
