// The duck keeper, who walks the banks and never steps off them.
import ./hillside { Hillside }
import ./vector { Spot }

pub table Direction | x: Int | y: Int {
  left              | -1     | 0
  right             | 1      | 0
  up                | 0      | -1
  down              | 0      | 1
}

// A keeper who's this near to a turning is led to it, so that nobody has to line up exactly.
const turning_reach = 90

pub type Keeper { pub readonly spot: Spot, pub readonly facing: Direction = :right }

// The keeper starts at the pond's top right corner.
pub fn Keeper.new(hillside: Hillside) -> Keeper {
  Keeper { spot: Spot { x: hillside.pond().right, y: hillside.pond().top } }
}

// Takes one step of one unit, along a bank that goes one of the wanted ways.
pub fn Keeper.step(edit self, hillside: Hillside, wanted: [Direction]) {
  claim if hillside.is_bank(old @spot) { hillside.is_bank(@spot) }

  way = @choose_way(hillside, wanted) else return
  if not is_open(hillside, @spot, way) { return }
  @spot = way.onward(@spot, 1)
  @facing = way
}

// With two keys held the keeper takes every turning, and so goes down the hill like stairs.
fn Keeper.choose_way(self, hillside: Hillside, wanted: [Direction]) -> Direction? {
  ways = wanted.filter(way => not wanted.any(other => other.is_opposite(way)))
  open = ways.filter(way => is_open(hillside, @spot, way))
  if open.is_empty() and ways.size == 1 { return @way_to_turning(hillside, ways[0]) }
  open.min_by(way => way == @facing)
}

// The way along this bank to the nearest place where the keeper could turn.
fn Keeper.way_to_turning(self, hillside: Hillside, turn: Direction) -> Direction? {
  sideways = Direction.all.filter(way => way.x * turn.x + way.y * turn.y == 0)
  for distance in 1..=turning_reach {
    for way in sideways {
      there = way.onward(@spot, distance)
      if hillside.is_bank(there) and is_open(hillside, there, turn) { return way }
    }
  }

  none
}

fn is_open(hillside: Hillside, from: Spot, way: Direction) -> Bool {
  hillside.is_bank(way.onward(from, 1))
}

fn Direction.is_opposite(self, other: Direction) -> Bool { @x == -other.x and @y == -other.y }

pub fn Direction.onward(self, from: Spot, distance: Int) -> Spot {
  Spot { x: from.x + @x * distance, y: from.y + @y * distance }
}
