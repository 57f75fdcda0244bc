// The sliders that set up a throw.
import ./hand
import ./throw { Dial }
import ./words

pub view Dials() {
  <section class="dials" aria-label="The throw">
    for dial in Dial.all {
      setting = hand.throw.setting(dial)
      <label for="dial-{dial.name}">{dial.label}</label>
      <input
        id="dial-{dial.name}"
        type="range"
        min={dial.low}
        max={dial.high}
        aria-valuetext={words.reading(dial, setting)}
        value={setting}
        on.input={hand.set(dial, value)}
      />
      <span class="reading" aria-hidden="true">{words.reading(dial, setting)}</span>
    }
  </section>
}
