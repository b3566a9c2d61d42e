import test_tabs { BrowserTab }
import ../rules/hills { Hill }
import ../rules/hillside { Plot }
import ../rules/tally { crop_in }
import ../testing/samples { sleeping_out }
import ../testing/shots { Paint, Shot, close_shot, laptop_shot, paint_of, read_ring, whole_shot }
import ../testing/twin { Twin, twin_after, twin_on_phone, way_round }
import ./camera { bend }

with test_tabs

// Reads the rings as soon as one on this terrace is showing, is half full, and is full.
fn watch_rings_fill(edit twin: Twin, terrace: Plot, shot: Shot = laptop_shot) {
  for ticks in [1, 60, 120] {
    twin.play_until(
      day => crop_in(terrace, day.crop).rice.any(rice => rice.patch.warned_ticks() >= ticks)
    )
    tab = twin.look()
    var filled = 0
    for rice in twin.day.crop.rice {
      if rice.patch.is_warning() or terrace.covers(rice.at) {
        filled += read_ring(tab, rice, twin.day.crop, shot: shot)
      }
    }

    if ticks == 120 { expect filled >= 6 }
  }
}

test "on every terrace, by day and at dusk, a ring fills as its warning runs" {
  set_time_limit(4m)
  hill = each(Hill.steps, Hill.heron, Hill.clouds)
  terraces = hill.hillside().terraces()
  expect way_round(hill).sorted() == List.filled_by(terraces.size, index => index)
  var twin = Twin(hill)
  twin.play_for(8)
  for step, index in way_round(hill) {
    // The last two terraces are crowded after sunset.
    if step == terraces.size - 2 { twin.call_home() }
    twin.lead_to(terraces[index].water().at(0.5, 0.5))
    watch_rings_fill(edit twin, terraces[index])
  }
}

test "the rings are still over their patches when the window changes to a phone's" {
  set_time_limit(2m)
  var twin = Twin(:steps)
  twin.play_for(8)
  terrace = Hill.steps.hillside().plots[3]
  twin.lead_to(terrace.water().at(0.5, 0.5))
  twin.look().resize(844, 390, pixel_ratio: 3.0)
  watch_rings_fill(edit twin, terrace, shot: whole_shot(844.0, 390.0))
}

// How many of twelve places are filled round the sign that's level with this patch, and with what.
fn read_sign(tab: BrowserTab, shot: Shot, rice: Rice) -> (Int, Paint) {
  (x, y) = (bend(rice.at).x, bend(rice.at).y)
  (edge, inward) = if x < shot.left + 320.0 { (shot.left, 1.0) } else { (shot.left + 640.0, -1.0) }
  arrow = paint_of(shot.color(tab, Vector { x: edge + inward * 10.5, y }))
  hours = List.filled_by(12, hour => {
    turn = (F64(hour) + 0.5) / 12.0 * tau
    paint_of(shot.color(tab, Vector {
      x: edge + inward * 36.0 + turn.sin() * 15.0,
      y: y - turn.cos() * 15.0,
    }))
  })

  (hours.count(paint => paint != :other), arrow)
}

// Follows the fullest warning, which has to be out of view, until it has flattened a plant.
fn watch_sign_fill(edit twin: Twin) {
  standing = twin.day.crop.rice.sum(rice => Int(rice.patch.standing))
  var warned_frames = 0
  while twin.day.crop.rice.sum(rice => Int(rice.patch.standing)) == standing {
    twin.play_frame()
    fullest = twin.day.crop.rice.sorted_by(rice => rice.patch.warned_ticks()).last() else return
    ticks = fullest.patch.warned_ticks()
    if ticks == 0 { continue }

    shot = close_shot(twin.slide)
    expect (bend(fullest.at).x - shot.left - 320.0).abs() > 356.0
    (filled, arrow) = read_sign(twin.look(), shot, fullest)
    expect arrow == (if ticks < 84 { Paint.amber } else { Paint.red })
    expect ticks / 10 <= filled <= ticks / 10 + 2
    warned_frames += 1
  }

  expect warned_frames >= 8
}

test "on a phone, a crowd that's left behind has a sign at the edge before any rice falls" {
  set_time_limit(2m)
  var twin = twin_on_phone(:steps)
  twin.play_for(6)
  twin.hold(370.0, 480.0)
  twin.play_for(5)
  watch_sign_fill(edit twin)
}

test "on a phone, so has a crowd that wakes at the far end of the hillside" {
  set_time_limit(2m)
  var twin = twin_after(sleeping_out(:steps, 12, 2, Vector { x: 12.0, y: 12.0 }))
  twin.resize(390, 844)
  for rice in crop_in(twin.day.hillside.plots[2], twin.day.crop).rice {
    expect read_sign(twin.look(), close_shot(0.0), rice) == (0, Paint.other)
  }

  watch_sign_fill(edit twin)
}

test "on a phone, a ring that's in view is over its patch, and has no sign" {
  set_time_limit(2m)
  var twin = Twin(:steps)
  twin.play_for(8)
  twin.lead_to(Vector { x: 760.0, y: 660.0 })
  twin.resize(390, 844)
  twin.play_until(day => {
    day.crop.rice.any(rice => rice.patch.is_warning_over())
      and day.crop.rice.all(rice => not rice.patch.is_warning() or 450.0 < rice.at.x < 900.0)
  })

  (tab, shot, crop) = (twin.look(), close_shot(twin.slide), twin.day.crop)
  warning = crop.rice.filter(rice => rice.patch.is_warning())
  expect twin.slide > 300.0 and warning.sum(rice => read_ring(tab, rice, crop, shot: shot)) >= 6
  expect warning.all(rice => read_sign(tab, shot, rice) == (0, Paint.other))
}
