// How to play, as it's shown in the menu and during a pause.
import widgets/shortcuts { KeyCaps }
import ./pictures { Picture }
import ./rules/duck { Temper }
import ./rules/growth { most_weeds_to_grow }
import ./rules/rice { crowd_size }
import ./rules/season { snails_per_egg }

table habit_of(temper: Temper) -> Str {
  :bold   => "Bold ducks push ahead"
  :steady => "Steady ones follow"
  :shy    => "Shy ones bunch up"
}

pub view Controls() {
  <dl class="with-keys">
    <dt>"Walk"</dt>
    <dd>
      for key in ["w", "a", "s", "d"] { <KeyCaps keys={key}/> }
      " or the arrows"
    </dd>
    <dt>"Lead"</dt>
    <dd>"Swing the flag with the pointer"</dd>
    <dt>"Scatter"</dt>
    <dd>"Hold a click or " <KeyCaps keys="space"/> " to flap it"</dd>
  </dl>
  <dl class="with-fingers">
    <dt>"Lead"</dt>
    <dd>"Drag the flag, and the keeper follows"</dd>
    <dt>"Scatter"</dt>
    <dd>"Hold a second finger down to flap it"</dd>
  </dl>
}

pub view FieldNotes() {
  <ul class="tempers">
    for temper in Temper.all {
      <li><Picture subject={:duck(temper)}/><small>{habit_of(temper)}</small></li>
    }
  </ul>
  <p class="note">
    <Picture subject={:weed} label="A weed"/>
    "Weeds choke the rice, so lead the ducks to them. "
    "In a season, a terrace grows if {most_weeds_to_grow} or fewer are left."
  </p>
  <p class="note">
    <Picture subject={:snail} label="A snail"/>
    "Ducks sneak back to snails that they’ve seen, unless the flag stays close. "
    "In a season, {snails_per_egg} earn an egg."
  </p>
  <p class="note ring">
    "A ring warns that {crowd_size} or more ducks are lingering. Move them before it fills, and no rice is lost."
  </p>
}
