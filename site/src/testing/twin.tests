// A game in a tab, and the same day played beside it by the rules alone. The twin knows where every
// duck and warning is, so a test can look for each of them in the picture.
import test_tabs { BrowserTab, wait }
import ../art/camera { Camera, bend, unbend }
import ../rules/day { Controls, Day }
import ../rules/hills { Hill }
import ../rules/route { walk_toward }
import ../rules/season { Season }
import ../rules/tally { crop_in }
import ../rules/vector { Vector }
import ./playing { canvas, hold, open_evening, open_menu, reading }
import ./samples { tomorrow }

// Each step in Chromium is slow, so the tab lags behind until there's something to do or to see.
pub type Twin {
  pub readonly day: Day,
  tab: BrowserTab,
  // How many frames the tab draws in a second, which has to divide its 60 ticks evenly.
  frame_rate: Int,
  frames_behind: Int = 0,
  aim: Vector? = none,
  window: (Int, Int) = (1280, 800),
  // Where a close view would have its left side, and where in the window a finger is held.
  pub readonly slide: F64 = 0.0,
  finger: Vector? = none,
}

pub fn Twin.new(hill: Hill, frame_rate: Int = 4) -> Twin {
  tab = open_menu(has_touch: true, frame_rate: frame_rate)
  tab.click(hill.title)
  wait(1s / frame_rate)
  tab.click("Open the gate")
  Twin { tab, frame_rate, day: Day(hill) }
}

pub fn twin_on_phone(hill: Hill, frame_rate: Int = 4) -> Twin {
  var twin = Twin(hill, frame_rate: frame_rate)
  twin.resize(390, 844)
  twin
}

// The next day of a season that the browser has saved.
pub fn twin_after(season: Season) -> Twin {
  tab = open_evening(season, has_touch: true)
  tab.click("Next day")
  Twin { tab, frame_rate: 4, day: Day.from(tomorrow(season)) }
}

// The tab, once it has caught up. Its bar has the twin's figures, unless the two have drifted
// apart.
pub fn Twin.look(edit self) -> BrowserTab {
  if @frames_behind > 0 { wait(1s * @frames_behind / @frame_rate) }
  @frames_behind = 0
  if @day.phase() == :night { return @tab }

  (crop, flock) = (@day.crop, @day.flock)
  eaten = crop.weeds.count(weed => weed.eaten_at is not none)
  standing = crop.rice.sum(rice => Int(rice.patch.standing))
  expect reading(@tab, "ducks") == "{flock.out.size} out, {flock.home.size} home"
  if @day.dawn.date is some(date) {
    terraces = @day.hillside.terraces()
    clean =
      terraces.count(plot => crop_in(plot, crop).weeds.count(weed => weed.eaten_at is none) < 6)
    expect reading(@tab, "day") == "{date} of 5"
    expect reading(@tab, "clean") == "{clean} of {terraces.size}"
    expect reading(@tab, "standing") == "{standing * 25 / crop.rice.size}%"
  } else {
    expect reading(@tab, "weeds") == "{eaten * 100 / crop.weeds.size}%"
    expect reading(@tab, "rice") == "{standing * 25 / crop.rice.size}%"
  }

  @tab
}

// Touches a whole pixel, so that both days get exactly the same aim, and then leads the flock
// there. The finger is lifted every other second, to give the ducks time to follow the keeper.
pub fn Twin.lead_to(edit self, place: Vector) {
  (x, y) = (bend(place).x.round(), bend(place).y.round())
  goal = unbend(Camera(1280, 800, 1.0).view().at(x / 1280.0, y / 800.0))
  loop {
    @hold(x, y)
    @play_for(1)
    @lift()
    if walk_toward(@day.hillside, @day.keeper.spot, goal).is_empty() { return }
    expect @day.phase() != :night
    @play_for(1)
  }
}

pub fn Twin.hold(edit self, x: F64, y: F64) {
  @look().finger_down(canvas, x, y)
  @finger = Vector { x, y }
}

pub fn Twin.lift(edit self) {
  @look().finger_up()
  @aim = @under_finger()
  @finger = none
}

fn Twin.under_finger(self) -> Vector? {
  Camera(@window.0, @window.1, 1.0).in_play(@slide).place_at(try @finger)
}

pub fn Twin.resize(edit self, width: Int, height: Int) {
  @look().resize(width, height)
  @window = (width, height)
}

pub fn Twin.call_home(edit self) {
  @look().press("h")
  @day.call_home()
}

pub fn Twin.play_for(edit self, seconds: Int) {
  for _ in 0..seconds * @frame_rate { @play_frame() }
}

// Lets the day go on to the first frame in which the condition holds, which has to be before dark.
pub fn Twin.play_until(edit self, condition: fn(Day) -> Bool) {
  while not condition(@day) {
    expect @day.phase() != :night
    @play_frame()
  }
}

pub fn Twin.play_frame(edit self) {
  for _ in 0..60 / @frame_rate {
    @day.advance(match @under_finger() {
      some(goal) => Controls { walk: walk_toward(@day.hillside, @day.keeper.spot, goal), aim: goal }
      none => Controls { aim: @aim }
    })

    // A close view is 640 wide, and goes just far enough to have the flag in its middle third.
    flag = bend(@day.flag.at).x
    if flag > @slide + 1280.0 / 3.0 { @slide = min(flag - 1280.0 / 3.0, 640.0) }
    if flag < @slide + 640.0 / 3.0 { @slide = max(flag - 640.0 / 3.0, 0.0) }
  }

  @frames_behind += 1
}

// The terraces in an order that the keeper can walk, from the pond.
pub table way_round(hill: Hill) -> List<Int> {
  :steps  => [3, 2, 0, 1]
  :heron  => [5, 4, 2, 0, 1, 3]
  :clouds => [7, 8, 6, 4, 3, 1, 0, 2, 5]
}
