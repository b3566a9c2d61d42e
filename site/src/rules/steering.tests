import ./crop { SnailBed }
import ./duck { Temper }
import ./hills { Hill }
import ./vector { Spot }

fn way_of(temper: Temper, senses: Senses) -> Vector {
  choose_way(Duck(0, temper, Vector {}), senses)
}

fn neighbor_at(x: F64) -> Neighbor { Neighbor { at: Vector { x }, velocity: Vector {} } }

test "a duck that senses nothing stays where it is" (temper: Temper) {
  expect way_of(temper, Senses {}) == Vector {}
}

test "a duck comes to the flag, and flees when it's flapped" (temper: Temper) {
  flag = Flag { at: Vector { x: 60.0 } }
  expect way_of(temper, Senses { flag }).x > 0.5
  expect way_of(temper, Senses { flag: Flag { ..flag, is_flapping: true } }).x < -0.5
}

test "under a moving flag, a bold duck pushes ahead and a shy one hangs back" {
  senses = Senses { flag: Flag { at: Vector {}, drift: Vector { x: 1.0 } } }
  expect way_of(:bold, senses).x > 0.5 and way_of(:shy, senses).x < 0.0
}

test "a shy duck closes a gap that a bold one widens" {
  senses = Senses { flag: Flag { at: Vector {} }, neighbors: [neighbor_at(25.0)] }
  expect way_of(:shy, senses).x > 0.0 and way_of(:bold, senses).x < 0.0
}

test "a duck turns back for snails that it remembers, unless the flag is close" {
  var duck = Duck(0, :steady, Vector {})
  duck.look_for_snails([SnailBed { spot: Spot { x: 0, y: 0 } }])
  duck.at.x = 400.0
  expect choose_way(duck, Senses {}).x < -1.0
  expect choose_way(duck, Senses { flag: Flag { at: Vector { x: 600.0 } } }).x < 0.0
  expect choose_way(duck, Senses { flag: Flag { at: Vector { x: 470.0 } } }).x > 0.0
}

test "a duck sees what's near, and the nearest weed that's still growing" {
  eaten = Weed { at: Vector { x: 5.0 }, eaten_at: 1 }
  weeds = [eaten, Weed { at: Vector { x: 40.0 } }, Weed { at: Vector { x: -30.0 } }]
  others = [neighbor_at(89.0), neighbor_at(91.0)]
  flag = Flag { at: Vector { x: 321.0 } }
  senses = senses_at(Vector {}, Hill.steps.hillside(), flag, others, weeds, Vector { x: 149.0 })
  expect senses == Senses {
    neighbors: [neighbor_at(89.0)],
    weed: Vector { x: -30.0 },
    supper: Vector { x: 149.0 },
  }

  expect way_of(:steady, Senses { weed: senses.weed }).x < 0.0
  expect way_of(:steady, senses).x > 1.0
}

// What a lone duck makes for, at dusk on The Cloud Stairs. There Ginger Terrace runs from x = 160
// to 620, and down to y = 620, where the pond begins at x = 220.
fn lure_of(duck_x: Int, duck_y: Int, flag_x: Int, flag_y: Int) -> Str {
  hillside = Hill.clouds.hillside()
  duck = Duck(0, :steady, Spot { x: duck_x, y: duck_y }.vector())
  flag = Flag { at: Spot { x: flag_x, y: flag_y }.vector() }
  way = choose_way(duck, senses_at(duck.at, hillside, flag, [], [], hillside.gate()))
  is_toward = [hillside.gate(), flag.at].map(goal => {
    way.with_length(1.0).is_within(0.001, (goal - duck.at).with_length(1.0))
  })

  match (is_toward[0], is_toward[1]) {
    (true, false) => "grain"
    (false, true) => "flag"
    else => "neither"
  }
}

test lure_of {
  // The flag is over the duck's own terrace, another, a bank, and the bank above the pond.
  200, 600, 400, 550 => "flag"
  200, 600, 300, 400 => "flag"
  200, 600, 160, 550 => "flag"
  200, 600, 300, 620 => "flag"
  // It's over the pond, and over dry land.
  200, 600, 300, 621 => "grain"
  200, 600, 159, 550 => "grain"
  // It's just in sight, and just out of it.
  200, 600, 519, 600 => "flag"
  200, 600, 521, 600 => "grain"
  // The duck is on the bank above the pond, and in the pond.
  300, 620, 400, 550 => "flag"
  300, 621, 400, 550 => "grain"
}
