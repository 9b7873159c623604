// Saving a copy of the gym, and the three ways to replace it.
import browser
import icons { Icon }
import uploads
import widgets/dialog
import ./gym { Gym }
import ./hand
import ./invented { invented_gym }
import ./listing
import ./pile
import ./refusal { Refusal }
import ./screens
import ./stock { Stock }

pub view Keeping() {
  var problem = ""

  action load(file: File) {
    restart if running

    loaded = await read_gym(file) catch Refusal(refusal) {
      @problem = "That file wasn't loaded. {refusal.reason()}"
      return
    }

    // While a slow file was read, he may have left, and even started to practice.
    if screens.is_editing_gym {
      ask_to_replace("Load this copy, of {loaded.contents()}?", loaded)
    }
  }

  action ask_to_replace(question: Text, replacement: Gym) {
    skip if running

    @problem = ""
    pile.catch_up()
    described = pile.stock
    if not await dialog.confirm(
      question,
      detail: describe_loss(described),
      accept: "Replace the gym",
      is_destructive: true,
    ) {
      return
    }

    if pile.replace_gym(described, replacement) {
      hand.clear_answers()
    } else {
      @problem = "The gym or its pile has changed in another tab, so nothing was replaced."
    }
  }

  <div class="buttons" role="group" aria-label="The whole gym">
    <button on.click={save_copy()}><Icon name={icons.download}/>"Save a copy"</button>
    <uploads.FileButton multiple={false} on.files={for file in value { load(file) }}>
      <Icon name={icons.upload}/>"Load a copy"
    </uploads.FileButton>
    <button on.click={ask_to_replace("Start an empty gym?", Gym.empty())}>
      "Start an empty gym"
    </button>
    <button on.click={ask_to_replace("Use the invented gym?", invented_gym())}>
      "Use the invented gym"
    </button>
  </div>
  if not @problem.is_empty() { <p class="alert danger" role="alert">{@problem}</p> }
}

fn save_copy() {
  pile.catch_up()
  Files.download(Files.from_bytes("gym.json", "application/json", listing.write_copy(pile.gym)))
}

fn read_gym(file: File) -> Gym {
  listing.read_copy(
    await Files.read_text(file) else fail Refusal.damaged_file("it can't be read as text")
  )
}

fn describe_loss(stock: Stock) -> Text {
  tally = stock.ledger.tally(stock.gym.holds)
  "This gym's {stock.gym.contents()} will be lost, unless you've saved a copy. "
    + "Its pile of {tally.found} found and {tally.missing} missing will be cleared."
}
