import ./hills { Hill }

test "everything is sown in a terrace's water, and every terrace has some of each" {
  for hill in Hill.all {
    hillside = hill.hillside()
    crop = Crop(hillside)
    places = [
      crop.rice.map(rice => rice.at),
      crop.weeds.map(weed => weed.at),
      crop.beds.map(bed => bed.spot.vector()),
    ]

    for kind in places {
      counts = hillside.terraces().map(terrace => kind.count(at => terrace.water().covers(at)))
      expect counts.sum() == kind.size and not counts.has(0)
    }
  }
}

test "only the patch that's under the crowd suffers" {
  var crop = Crop { rice: [0.0, 48.0].map(x => Rice { at: Vector { x }, patch: Patch() }) }

  // All four are on the first patch, and only three are on the second.
  ducks = [14.0, 16.0, 24.0, 32.0].map(x => Vector { x })
  for _ in 0..190 { crop.bear(ducks) }
  expect crop.rice.map(rice => Int(rice.patch.standing)) == [3, 4]
}

test "a snail comes back every ten seconds, until the bed is full" {
  var crop = Crop { beds: [SnailBed { spot: Spot { x: 0, y: 0 }, snails: 0 }] }
  for tick in 1..=1200 { crop.let_snails_return(tick) }
  expect crop.beds[0].snails == 2
  for tick in 1201..=6000 { crop.let_snails_return(tick) }
  expect crop.beds[0].snails == 4
}
