// Where the key ends: the piece, its set and its crate.
import ./button { Button }
import ./collection { Hold }
import ./feature_list { FeatureList }
import ./hand
import ./picture { Picture }

pub view Verdict(hold: Hold) {
  <section class="verdict">
    <div class="specimen"><Picture hold={hold}/></div>
    <div class="spaced">
      <h2 id="headline" class="headline" tabindex="-1">"It's {hold.title()}."</h2>
      <dl class="address">
        <div><dt class="caption">"Set"</dt><dd>{hold.set.title()}</dd></div>
        <div><dt class="caption">"Crate"</dt><dd>"{hold.set.crate}"</dd></div>
      </dl>
      <FeatureList hold={hold}/>
      <div class="buttons">
        <Button class="big primary" on.press={hand.confirm(hold)}>"Yes, crate it"</Button>
        <Button class="big" on.press={hand.reply(:not_this(hold))}>"Not this one"</Button>
      </div>
    </div>
  </section>
}
