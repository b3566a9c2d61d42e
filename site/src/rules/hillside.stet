// The lie of the land. To the rules, every terrace is a rectangle and its banks are its edges. The
// curves are added when it's drawn.
import ./vector { Spot, Vector }

// Every bank runs along a multiple of this.
pub const bank_grid = 20

// The wall of the terrace above takes up the top of each plot.
pub const wall_height = 20.0

// How near to the middle of a bank the water comes.
const bank_margin = 12.0

pub data Plot { name: Text, left: Int, right: Int, top: Int, bottom: Int }

fn Plot.has_bank_at(self, spot: Spot) -> Bool {
  is_inside = @left <= spot.x <= @right and @top <= spot.y <= @bottom
  is_inside and (spot.x == @left or spot.x == @right or spot.y == @top or spot.y == @bottom)
}

pub fn Plot.covers(self, point: Vector) -> Bool {
  F64(@left) <= point.x < F64(@right) and F64(@top) <= point.y < F64(@bottom)
}

pub data Area { left: F64, top: F64, right: F64, bottom: F64 }

pub fn Area.width(self) -> F64 { @right - @left }
pub fn Area.height(self) -> F64 { @bottom - @top }

// The point that's these fractions of the way across and down.
pub fn Area.at(self, across: F64, down: F64) -> Vector {
  Vector { x: @left + @width() * across, y: @top + @height() * down }
}

pub fn Area.covers(self, point: Vector) -> Bool {
  @left <= point.x <= @right and @top <= point.y <= @bottom
}

pub fn Area.grown(self, by: F64) -> Area {
  Area { left: @left - by, top: @top - by, right: @right + by, bottom: @bottom + by }
}

pub fn Plot.bounds(self) -> Area {
  Area { left: F64(@left), top: F64(@top), right: F64(@right), bottom: F64(@bottom) }
}

pub fn Plot.water(self) -> Area {
  Area {
    left: F64(@left) + bank_margin,
    top: F64(@top) + wall_height + bank_margin,
    right: F64(@right) - bank_margin,
    bottom: F64(@bottom) - bank_margin,
  }
}

// The plots are the terraces, from the top of the hill down, and then the pond, which has no rice.
pub data Hillside { plots: List<Plot> } where plots.size > 0

pub fn Hillside.terraces(self) -> [Plot] { @plots[..@plots.size - 1] }
pub fn Hillside.pond(self) -> read Plot { @plots[@plots.size - 1] }

// The gate is in the pond's left bank, and the ducks' yard lies beyond it.
pub fn Hillside.gate(self) -> Vector { @pond().water().at(0.0, 0.5) }

pub fn Hillside.is_bank(self, spot: Spot) -> Bool { @plots.any(plot => plot.has_bank_at(spot)) }

pub fn Hillside.plot_at(self, point: Vector) -> read Plot? {
  @plots.first_where(plot => plot.covers(point))
}

// A terrace's banks count, even one that it shares with the pond.
pub fn Hillside.is_terrace(self, point: Vector) -> Bool {
  @terraces().any(terrace => terrace.bounds().covers(point))
}

pub fn Hillside.is_water(self, point: Vector) -> Bool {
  @plots.any(plot => plot.water().covers(point))
}

// A duck can climb any bank between two plots, but not those round the outside.
pub fn Hillside.has_room_for_duck(self, point: Vector) -> Bool {
  above = wall_height + bank_margin - 1.0
  beside = bank_margin - 1.0
  [(-beside, -above), (beside, -above), (-beside, beside), (beside, beside)].all(((x, y)) => {
    @plots.any(plot => plot.covers(point + Vector { x, y }))
  })
}
