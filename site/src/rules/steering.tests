import ./crop { SnailBed }
import ./duck { Temper }
import ./vector { Spot }

fn way_of(temper: Temper, senses: Senses) -> Vector {
  choose_way(Duck(0, temper, Vector {}), senses)
}

fn neighbor_at(x: F64) -> Neighbor { Neighbor { at: Vector { x }, velocity: Vector {} } }

test "a duck that senses nothing stays where it is" (temper: Temper) {
  expect way_of(temper, Senses {}) == Vector {}
}

test "a duck comes to the flag, and flees when it's flapped" (temper: Temper) {
  flag = Flag { at: Vector { x: 60.0 } }
  expect way_of(temper, Senses { flag }).x > 0.5
  expect way_of(temper, Senses { flag: Flag { ..flag, is_flapping: true } }).x < -0.5
}

test "under a moving flag, a bold duck pushes ahead and a shy one hangs back" {
  senses = Senses { flag: Flag { at: Vector {}, drift: Vector { x: 1.0 } } }
  expect way_of(:bold, senses).x > 0.5 and way_of(:shy, senses).x < 0.0
}

test "a shy duck closes a gap that a bold one widens" {
  senses = Senses { flag: Flag { at: Vector {} }, neighbors: [neighbor_at(25.0)] }
  expect way_of(:shy, senses).x > 0.0 and way_of(:bold, senses).x < 0.0
}

test "a duck turns back for snails that it remembers, unless the flag is close" {
  var duck = Duck(0, :steady, Vector {})
  duck.look_for_snails([SnailBed { spot: Spot { x: 0, y: 0 } }])
  duck.at.x = 400.0
  expect choose_way(duck, Senses {}).x < -1.0
  expect choose_way(duck, Senses { flag: Flag { at: Vector { x: 600.0 } } }).x < 0.0
  expect choose_way(duck, Senses { flag: Flag { at: Vector { x: 470.0 } } }).x > 0.0
}

test "a duck sees what's near, and the nearest weed that's still growing" {
  eaten = Weed { at: Vector { x: 5.0 }, eaten_at: 1 }
  weeds = [eaten, Weed { at: Vector { x: 40.0 } }, Weed { at: Vector { x: -30.0 } }]
  others = [neighbor_at(89.0), neighbor_at(91.0)]
  senses =
    senses_at(Vector {}, Flag { at: Vector { x: 321.0 } }, others, weeds, Vector { x: 149.0 })
  expect senses == Senses {
    neighbors: [neighbor_at(89.0)],
    weed: Vector { x: -30.0 },
    supper: Vector { x: 149.0 },
  }

  expect way_of(:steady, Senses { weed: senses.weed }).x < 0.0
  expect way_of(:steady, senses).x > 1.0
}
