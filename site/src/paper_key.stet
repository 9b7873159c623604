// The whole key on paper, for a wash bay that's too wet for a phone.
import icons { Icon }
import ./couplets { Couplet, Destination }
import ./picture { Picture }
import ./pile

pub view PaperKey() {
  live written = couplets.write_out(pile.pool)

  <div class="spaced screen">
    if pile.pool.size < 2 {
      <h2 id="headline" class="headline" tabindex="-1">"No key is needed."</h2>
      <p class="lede">"It takes two holds in the pile to make a question."</p>
    } else {
      <h2 id="headline" class="headline" tabindex="-1">
        "{pile.pool.size} holds, {@written.size.with_noun("fork", "forks")}."
      </h2>
      <div class="intro">
        <p class="lede">
          if @written.is_empty() {
            "All that's still in the pile feels the same, so there's no question to ask."
          } else {
            "This is the whole key to what's still in the pile, for when your hands are too wet for a screen. Start at 1, and follow the numbers. Where you can't tell, try each line."
          }
        </p>
        <button class="big" on.click={Window.print()}>
          <Icon name={icons.printer}/>"Print it"
        </button>
      </div>
      if @written.is_empty() {
        <div class="couplets"><Target destination={:holds(pile.pool)}/></div>
      }
      <ol class="couplets bare">
        for couplet in @written { <Entry couplet={couplet}/> }
      </ol>
    }
  </div>
}

view Entry(couplet: Couplet) {
  <li class="couplet">
    <h3>"{couplet.number}. {couplet.question.wording}"</h3>
    for lead in couplet.leads {
      <p class="lead">
        <span class="label">{lead.feature.label}</span>
        <Target destination={lead.destination}/>
      </p>
    }
  </li>
}

view Target(destination: Destination) {
  match destination {
    :couplet(number) => <span class="target">"go to " <b>"{number}"</b></span>
    :holds(holds) => <span class="endings">
      for hold in holds {
        <span class="ending">
          <span class="thumbnail"><Picture hold={hold}/></span>
          <span class="target"><i>{hold.name}</i> ", {hold.set.name}, crate {hold.set.crate}"</span>
        </span>
      }
    </span>
  }
}
