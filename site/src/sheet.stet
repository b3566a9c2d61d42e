// The parts that the reports share: their paper, the roll call, and a terrace before and after.
import ./pictures { Picture }
import ./rules/crop { Crop }
import ./rules/duck { Duck }
import ./rules/flock { Flock }
import ./rules/hillside { Plot }
import ./rules/tally { rice_standing, snails_eaten, weeds_eaten }

// The paper that every kind of report is written on.
pub view Sheet(caption: view(), title: view(), choices: view(), children: view()) {
  // The focus starts on the report and not on a button, which a key that's still held would press.
  <div class="evening" tabindex="-1" autofocus>
    <article class="paper">
      <header>
        <div>
          caption()
          <h1>title()</h1>
        </div>
        <div class="row">choices()</div>
      </header>
      children()
    </article>
  </div>
}

pub view RollCall(flock: Flock, those_out: Str) {
  <h2>"Counted through the gate: {flock.home.size} of {flock.size}"</h2>
  <Roll id="home" ducks={flock.home}/>
  if not flock.out.is_empty() {
    <h2>"{those_out}: {flock.out.size}"</h2>
    <Roll id="out" ducks={flock.out}/>
  }
}

view Roll(id: Literal, ducks: List<Duck>) {
  <ol id={id} class="roll">
    for place, duck in ducks key duck.number {
      <li style.animation-delay="{place * 60}ms">
        <Picture subject={:duck(duck.temper)}/>
        <b>{duck.name()}</b>
        <small>{duck.weeds_eaten.with_noun("weed", "weeds")}</small>
      </li>
    }
  </ol>
}

// What a day has done to one terrace's crop.
pub fn figures_for(crop: Crop) -> Text {
  (weeds, rice) = (weeds_eaten(crop), rice_standing(crop))
  "{weeds.part} of {weeds.whole} weeds eaten, {rice.part} of {rice.whole} plants standing, "
    + "{snails_eaten(crop).with_noun("snail", "snails")} caught"
}

pub view Comparison(
  terrace: Plot,
  before: Crop,
  after: Crop,
  captions: (Text, Text) = ("Before", "After"),
  children: view(),
) {
  <section class="terrace">
    <h2>{terrace.name}</h2>
    <p>children()</p>
    <figure>
      <Picture subject={:terrace(terrace, before)} label="{terrace.name} before"/>
      <figcaption>{captions.0}</figcaption>
    </figure>
    <figure>
      <Picture subject={:terrace(terrace, after)} label="{terrace.name} after"/>
      <figcaption>{captions.1}</figcaption>
    </figure>
  </section>
}
