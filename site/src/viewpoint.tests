// The closer view on an upright phone, as it comes out on the canvas.
import test_tabs { BrowserTab, TestColor, wait }
import ./rules/day { Day }
import ./rules/hills { Hill }
import ./rules/tally { crop_in }
import ./rules/vector { Vector }
import ./testing/playing { canvas, flag_is_over, hold, open_game, open_menu, reading, title_shown }
import ./testing/shots { Shot, close_shot, color_over, keeper_is_at, temper_by_color, whole_shot }
import ./testing/terrace_pictures { colors_in, flowers_of, is_purple }
import ./testing/twin { Twin, twin_on_phone }

with test_tabs

fn Shot.has(self, place: Vector) -> Bool { @left + 4.0 < bend(place).x < @left + @width - 4.0 }

fn is_path(color: TestColor) -> Bool { color.r > 195 and color.r > color.g and 110 < color.b < 150 }

// Whether the banks that run down the hill are where the shot has them. Their paths are 6 wide.
// The keeper, a duck or the flag may be on a few.
fn shows(tab: BrowserTab, shot: Shot, hill: Hill = :steps) -> Bool {
  banks = hill.hillside().plots.flat_map(plot => {
    [0.0, 1.0].flat_map(side => [0.3, 0.5, 0.8].map(down => plot.bounds().at(side, down)))
  })

  in_view = banks.filter(place => shot.has(place))
  in_view.count(place => is_path(shot.color(tab, bend(place)))) * 3 > in_view.size * 2
}

fn shows_flag_at(tab: BrowserTab, shot: Shot, place: Vector) -> Bool {
  [52.0, 49.0].any(height => {
    cloth = color_over(tab, place.x, place.y, above: height, shot: shot)
    cloth.r > cloth.g + 120
  })
}

fn Twin.is_shown(edit self, shot: Shot) -> Bool {
  tab = @look()
  shows(tab, shot)
    and shows_flag_at(tab, shot, @day.flag.at)
    and keeper_is_at(tab, @day.keeper.spot.x, @day.keeper.spot.y, shot: shot)
}

fn open_phone(pixel_ratio: F64 = 1.0) -> BrowserTab {
  tab = open_menu(has_touch: true)
  tab.resize(390, 844, pixel_ratio: pixel_ratio)
  tab
}

// The pixels between the paths on each side of the pond, along a row that goes through its water.
fn pond_width(tab: BrowserTab, shot: Shot) -> Int {
  middle = shot.pixel_of(bend(Vector { x: 380.0, y: 612.0 }))
  [-1.0, 1.0].sum(way => {
    List
        .filled_by(90, step => middle.x + way * F64(step))
        .find_where(x => is_path(tab.color_at(canvas, x, middle.y + 8.0)))
      else 999
  })
}

test "on a phone the menu has the whole hillside, and a day opens twice as large at the left end" {
  tab = open_phone()
  expect shows(tab, whole_shot(390.0, 844.0)) and not shows(tab, close_shot(0.0))
  expect not tab.screen().contains("sideways")

  tab.click("Open the gate")
  (day, shot) = (Day(:steps), close_shot(0.0))
  expect shows(tab, shot) and 140 <= pond_width(tab, shot) <= 146
  expect shows_flag_at(tab, shot, day.flag.at)
  expect keeper_is_at(tab, day.keeper.spot.x, day.keeper.spot.y, shot: shot)
  post = shot.color(tab, bend(day.hillside.gate()) + Vector { x: -12.0, y: -40.0 })
  expect post.r > post.g + 100
  expect temper_by_color(shot.color(tab, bend(day.flock.home[0].at) - Vector { y: 3.0 })) == :bold
  expect not shot.has(day.hillside.plots[2].bounds().at(0.0, 0.5))
}

test "only a window that's narrow and upright gets the closer view, paused or not" {
  set_time_limit(2m)
  tab = open_game(has_touch: true)
  if each(false, true) { tab.press("p") }
  for (width, height, is_close) in [
    (600, 800, true), (601, 900, false), (390, 520, true), (390, 519, false), (1280, 800, false),
  ] {
    tab.resize(width, height, pixel_ratio: 2.0)
    shot = whole_shot(F64(width), F64(height))
    expect (width, height, shows(tab, if is_close { Shot { ..shot, width: 640.0 } } else { shot }))
      == (width, height, true)
  }
}

test "the flag rests under a finger that's held in mid-screen, and the view stays put" {
  set_time_limit(2m)
  var twin = twin_on_phone(:steps)
  twin.hold(195.0, 570.0)
  for _ in 0..5 {
    twin.play_for(1)
    expect shows(twin.look(), close_shot(0.0))
  }

  expect close_shot(0.0)
    .pixel_of(bend(twin.day.flag.at))
    .is_within(0.1, Vector { x: 195.0, y: 570.0 })
  expect twin.is_shown(close_shot(0.0)) and flag_is_over(twin.look(), "the pond")
}

test "a finger that's held at an edge takes the keeper and the view to that end of the picture" {
  set_time_limit(2m)
  var twin = twin_on_phone(:steps)
  twin.hold(370.0, 480.0)
  for _ in 0..6 {
    twin.play_for(1)
    expect shows(twin.look(), close_shot(twin.slide))
  }

  right_end = close_shot(640.0)
  expect twin.is_shown(right_end) and twin.day.keeper.spot.x == 1100
  expect right_end.pixel_of(bend(twin.day.flag.at)).is_within(0.1, Vector { x: 370.0, y: 480.0 })

  twin.lift()
  twin.hold(20.0, 570.0)
  twin.play_for(8)
  expect twin.is_shown(close_shot(0.0)) and twin.day.keeper.spot.x == 260
}

test "the view slides in every frame, and by no more than the flag moves" {
  set_time_limit(2m)
  var twin = twin_on_phone(:steps, frame_rate: 20)
  twin.hold(370.0, 480.0)
  twin.play_until(day => bend(day.flag.at).x > 430.0)
  for _ in 0..20 {
    (before, flag) = (twin.slide, bend(twin.day.flag.at).x)
    twin.play_frame()
    expect 0.0 < twin.slide - before <= bend(twin.day.flag.at).x - flag + 0.001
    expect shows(twin.look(), close_shot(twin.slide))
  }
}

test "a finger that lifts in mid-slide leaves its aim on the hillside, and a pause moves nothing" {
  set_time_limit(2m)
  var twin = twin_on_phone(:steps)
  twin.hold(280.0, 480.0)
  twin.play_for(1)
  (stood, lifted_at) = (twin.day.keeper.spot, twin.slide)
  twin.lift()
  twin.play_for(3)
  shot = close_shot(twin.slide)
  expect twin.is_shown(shot) and twin.day.keeper.spot == stood and lifted_at <= twin.slide < 600.0
  expect 130.0 <= shot.pixel_of(bend(twin.day.flag.at)).x <= 260.01

  for _ in 0..2 {
    twin.look().press("p")
    wait(1s)
    expect shows(twin.look(), shot) and shows_flag_at(twin.look(), shot, twin.day.flag.at)
  }
}

test "turning the phone changes the view at once, and the day goes on" {
  set_time_limit(2m)
  var twin = twin_on_phone(:steps)
  twin.hold(280.0, 480.0)
  twin.play_until(day => day.flag.at.x > 880.0)
  twin.lift()
  twin.play_for(2)
  expect flag_is_over(twin.look(), "Frog Terrace")

  twin.resize(844, 390)
  expect twin.is_shown(whole_shot(844.0, 390.0))
  twin.resize(390, 844)
  expect twin.is_shown(close_shot(twin.slide)) and twin.slide > 400.0

  // The flag goes back to the pond while the phone is on its side.
  twin.resize(844, 390)
  twin.hold(280.0, 315.0)
  twin.play_for(5)
  twin.lift()
  twin.resize(390, 844)
  expect twin.is_shown(close_shot(twin.slide)) and flag_is_over(twin.look(), "the pond")
}

test "a day that ends at the right end has whole pictures, and the next opens at the left" {
  set_time_limit(2m)
  tab = open_phone()
  tab.click("The Cloud Stairs")
  tab.click("New season")
  tab.finger_down(canvas, 370.0, 480.0)
  wait(5s)
  expect shows(tab, close_shot(640.0), hill: :clouds)
  tab.finger_up()
  tab.press("h")
  wait(31s)
  expect title_shown(tab) == "Day 1 of 5"
  day = Day(:clouds)
  for terrace in day.hillside.terraces() {
    expect colors_in(tab, terrace, "before", flowers_of(crop_in(terrace, day.crop))).all(is_purple)
  }

  tab.click("Next day")
  expect shows(tab, close_shot(0.0), hill: :clouds)
  tab.finger_down(canvas, 370.0, 480.0)
  wait(5s)
  tab.finger_up()
  tab.click("Pause")
  expect shows(tab, close_shot(640.0), hill: :clouds)
  tab.click("Start over")
  expect shows(tab, close_shot(0.0), hill: :clouds)
  tab.click("Pause")
  tab.click("Menu")
  expect shows(tab, whole_shot(390.0, 844.0), hill: :clouds)
}

test "a still mouse aims at what slides beneath it, until it leaves the picture" {
  set_time_limit(2m)
  tab = open_game()
  tab.resize(390, 844)
  tab.point_at(canvas, 280.0, 480.0)
  wait(1s)
  expect flag_is_over(tab, "Banana Terrace")

  has_left = each(false, true)
  if has_left { tab.hover("Mute") }
  hold(tab, "right", 3s)
  wait(1s)
  expect shows(tab, close_shot(640.0)) == not has_left
  if not has_left {
    expect shows_flag_at(tab, close_shot(640.0), camera.unbend(Vector { x: 1099.5, y: 495.2 }))
  }
}

test "the same keys give the very same evening, on a phone and on a laptop" {
  set_time_limit(2m)
  saves = [(390, 844), (1280, 800)].map(((width, height)) => {
    tab = open_menu()
    tab.resize(width, height)
    tab.click("New season")
    wait(5s)
    for key in ["right", "up", "space", "right", "left"] {
      hold(tab, key, 1s)
      wait(7s)
    }

    expect reading(tab, "standing") != "100%"
    tab.press("h")
    wait(31s)
    saved = tab.stored(:local, "season-steps")
    tab.store(:local, "season-steps", none)
    tab.close()
    saved
  })

  expect saves[0] is not none and saves[0] == saves[1]
}

// The canvas's pixels that are part path and part grass, where the pond's right bank has its edge.
fn blurred_pixels(tab: BrowserTab, shot: Shot, y: F64) -> Int {
  start = shot.pixel_of(bend(Vector { x: 500.0, y }))
  List
    .filled_by(12, step => tab.color_at(canvas, start.x + F64(step) / 3.0, start.y))
    .count(color => 140 < color.r < 214)
}

test "the close view's scenery is as sharp as the screen, wherever it has slid" {
  set_time_limit(2m)
  tab = open_phone(pixel_ratio: 3.0)
  tab.click("Open the gate")
  expect tab.attribute(canvas, "width") == "1170" and tab.attribute(canvas, "height") == "2532"
  hold(tab, "right", 1s)
  shot = close_shot(bend(Day(:steps).flag.at + Vector { x: 180.0 }).x - 1280.0 / 3.0)
  expect shows(tab, shot) and shot.left > 100.0
  expect List.filled_by(10, row => blurred_pixels(tab, shot, 660.0 + F64(row) * 4.0)).sum() <= 12
}
