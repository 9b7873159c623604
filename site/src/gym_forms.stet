// The forms that add, change and remove a set or a hold.
import page
import text_search
import widgets/combobox
import widgets/dialog
import ./collection { Color, Hold, HoldSet, SetId }
import ./entry { HoldEntry, SetEntry, hold_questions }
import ./features { Feature, Question }
import ./picture { Swatch }
import ./pile
import ./prompt { Prompt }
import ./refusal { Refusal }
import ./revision { Revision }

pub type Form = new_set | set(HoldSet) | new_holds(SetId) | hold(Hold)

pub view OpenForm(form: Form, on.close) {
  match form {
    :new_set => <SetForm key="new" opened={none} on.close={on.close()}/>
    :set(set) => <SetForm key={set.id} opened={set} on.close={on.close()}/>
    :new_holds(set) => <HoldForm
      key={set}
      opened={none}
      first_entry={HoldEntry { set }}
      on.close={on.close()}
    />
    :hold(hold) => <HoldForm
      key={hold.id}
      opened={hold}
      first_entry={HoldEntry.of(hold)}
      on.close={on.close()}
    />
  }
}

view SetForm(opened: HoldSet?, on.close) {
  var typed = opened.map(set => SetEntry.of(set)) else SetEntry {}
  var reason = ""
  live walls =
    pile.gym.walls().filter(wall => wall != @typed.wall and text_search.contains(wall, @typed.wall))

  fn save() {
    pile.revise(match opened {
      some(set) => :change_set(set.id, @typed.change_to(set))
      none => :add_set(@typed.hold_set(page.uuid()))
    })

    on.close()
  }

  <FormDialog
    title={opened.map(set => "Change {set.name}") else "A new set"}
    reason={@reason}
    on.save={save() catch refusal { @reason = refusal.reason() }}
    on.close={on.close()}
  >
    <div class="pair">
      <label>"Name" <input autofocus autocomplete="off" value={edit @typed.name}/></label>
      <label>
        "Crate" <input inputmode="numeric" autocomplete="off" value={edit @typed.crate}/>
      </label>
    </div>
    <label>
      "Wall (optional)"
      <combobox.Combobox
        text={@typed.wall}
        options={@walls}
        on.input={@typed.wall = value}
        on.pick={@typed = SetEntry { ..@typed, wall: value, picked_wall: value }}
      >
        view row(wall) { {wall} }
      </combobox.Combobox>
    </label>
    <fieldset>
      <legend>{Prompt.color.wording()}</legend>
      for color in Color.all {
        <label>
          <input
            type="radio"
            name="color"
            checked={@typed.color == color}
            on.change={@typed.color = color}
          />
          <Swatch color={color}/>
        </label>
      }
    </fieldset>
    <Answers question={:surface} chosen={@typed.surface} on.choose={@typed.surface = value}/>
    view removal() {
      if opened is some(set) {
        holds = pile.gym.pieces(set.id)
        <Remove
          label="Remove this set"
          what="{pile.gym.set(set.id)?.name else set.name} and its {holds.size.with_noun("hold", "holds")}"
          removal={:remove_set(set.id, holds.map(hold => hold.id))}
          reason={edit @reason}
          on.removed={on.close()}
        />
      }
    }
  </FormDialog>
}

view HoldForm(opened: Hold?, first_entry: HoldEntry, on.close) {
  var typed = first_entry
  var reason = ""

  fn save() {
    pile.revise(match opened {
      some(hold) => :change_hold(hold.id, @typed.change_to(hold))
      none => :add_holds(page.uuid(), @typed.details(), @typed.count())
    })

    on.close()
  }

  <FormDialog
    title={opened.map(hold => "Change {hold.name}") else "New holds"}
    reason={@reason}
    on.save={save() catch refusal { @reason = refusal.reason() }}
    on.close={on.close()}
  >
    <div class="pair">
      <label>"Name" <input autofocus autocomplete="off" value={edit @typed.name}/></label>
      if opened is none {
        <label>
          "How many" <input inputmode="numeric" autocomplete="off" value={edit @typed.how_many}/>
        </label>
      }
    </div>
    <label>
      "Set"
      <select value={edit @typed.set}>
        for set in pile.gym.sets { <option value={set.id}>{set.name}</option> }
      </select>
    </label>
    for question in hold_questions {
      <Answers
        question={question}
        chosen={@typed.answers.get(question)}
        on.choose={@typed.answers[question] = value}
      />
    }
    view removal() {
      if opened is some(hold) {
        <Remove
          label="Remove this hold"
          what={pile.gym.hold(hold.id)?.name else hold.name}
          removal={:remove_hold(hold.id)}
          reason={edit @reason}
          on.removed={on.close()}
        />
      }
    }
  </FormDialog>
}

// A press outside this kind of dialog doesn't close it, so a stray thumb loses no typing.
view FormDialog(title: Str, reason: Str, children: view(), removal: view(), on.save, on.close) {
  <dialog.AlertDialog class="entry" aria-label={title} on.close={on.close()}>
    <form on.submit={on.save()}>
      <header>
        <h3>{title}</h3>
        removal()
      </header>
      <div class="fields">children()</div>
      if not reason.is_empty() { <p class="alert danger" role="alert">{reason}</p> }
      <footer>
        <button type="button" on.click={on.close()}>"Cancel"</button>
        <button class="primary">"Save"</button>
      </footer>
    </form>
  </dialog.AlertDialog>
}

view Answers(question: Question, chosen: Feature?, on.choose: Feature) {
  <fieldset class="hinted">
    <legend>{question.wording}</legend>
    for feature in question.answers() {
      <label>
        <input
          type="radio"
          name="answer-{question.name}"
          aria-label={feature.label}
          aria-describedby="form-hint-{feature.name}"
          checked={chosen == feature}
          on.change={on.choose(feature)}
        />
        <span>{feature.label} <small id="form-hint-{feature.name}">{feature.hint}</small></span>
      </label>
    }
  </fieldset>
}

view Remove(label: Str, what: Str, removal: Revision, edit reason: Text, on.removed) {
  // He isn't asked about what would be refused. Another tab can still tick a hold before his yes.
  fn ask(take agreed: Revision) {
    pile.rehearse(agreed)
    if await dialog.confirm(
      "Remove {what}?",
      detail: "This can't be undone.",
      accept: "Remove",
      is_destructive: true,
    ) {
      pile.revise(agreed)
      await on.removed()
    }
  }

  <button
    type="button"
    class="small"
    on.click={await ask(removal) catch Refusal(refusal) { @reason = refusal.reason() }}
  >
    {label}
  </button>
}
