import ./hills { Hill }

const bed_spot = Spot { x: 100, y: 0 }

fn duck_at(x: F64) -> Duck { Duck(0, :steady, Vector { x }) }

test "a duck remembers only snails that it has seen, and still does when they're gone" {
  var duck = duck_at(39.0)
  duck.look_for_snails([SnailBed { spot: bed_spot }])
  expect duck.craving() is none

  duck.at.x = 41.0
  duck.look_for_snails([SnailBed { spot: bed_spot, snails: 0 }])
  expect duck.craving() is none
  duck.look_for_snails([SnailBed { spot: bed_spot }])
  expect duck.craving() == bed_spot

  duck.at.x = 900.0
  duck.look_for_snails([SnailBed { spot: bed_spot, snails: 0 }])
  expect duck.craving() == bed_spot
}

test "a duck eats one snail, is contented for a while, and then wants to go back" {
  var duck = duck_at(100.0), crop = Crop { beds: [SnailBed { spot: bed_spot }] }
  duck.look_for_snails(crop.beds)
  for tick in 0..1000 { duck.feed(edit crop, tick) }
  expect crop.beds == [SnailBed { spot: bed_spot, snails: 3, eaten: 1 }]
  expect duck.craving() is none

  duck.at.x = 500.0
  for tick in 0..200 { duck.feed(edit crop, tick) }
  expect duck.craving() == bed_spot
}

test "a duck eats the weeds in reach one at a time, and each only once" {
  var duck = duck_at(0.0)
  var crop = Crop { weeds: [5.0, -5.0, 30.0].map(x => Weed { at: Vector { x } }) }
  for tick in 1..=300 { duck.feed(edit crop, tick) }
  expect crop.weeds.map(weed => weed.eaten_at else 0) == [42, 84, 0]
  expect duck.weeds_eaten == 2 and not duck.is_feeding
}

test "a duck never gets over an outer bank" (hill: Hill, legs: List<(i8, i8, u8)>) {
  hillside = hill.hillside()
  var duck = Duck(0, :bold, hillside.gate())
  for (x, y, ticks) in legs {
    for _ in 0..ticks { duck.swim(Vector { x: F64(x), y: F64(y) }, hillside) }
    expect hillside.plots.any(plot => plot.covers(duck.at))
  }
}
