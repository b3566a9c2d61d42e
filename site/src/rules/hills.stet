// The three hillsides that can be played.
import ./hillside { Hillside, Plot }

pub table Hill | title: Str            | ducks: Size | daylight_seconds: Int {
  steps        | "Grandmother’s Steps" | 12          | 90
  heron        | "Heron Hill"          | 18          | 120
  clouds       | "The Cloud Stairs"    | 24          | 150
}

pub fn Hill.next(self) -> Hill? { Hill.all.get(Int(self) + 1) }

const terrace_depth = 140

fn plot(name: Str, left: Int, right: Int, top: Int) -> Plot {
  Plot { name, left, right, top, bottom: top + terrace_depth }
}

pub fn Hill.hillside(self) -> Hillside {
  match self {
    :steps => Hillside {
      plots: [
        plot("Shrine Terrace", 480, 980, 300),
        plot("Banana Terrace", 340, 720, 440),
        plot("Frog Terrace", 720, 1100, 440),
        plot("Long Terrace", 500, 1020, 580),
        plot("the pond", 260, 500, 580),
      ],
    }
    :heron => Hillside {
      plots: [
        plot("Lookout Terrace", 580, 1020, 200),
        plot("Bamboo Terrace", 400, 760, 340),
        plot("Heron Terrace", 760, 1140, 340),
        plot("Willow Terrace", 280, 640, 480),
        plot("Dragonfly Terrace", 640, 1080, 480),
        plot("Mill Terrace", 460, 920, 620),
        plot("the pond", 220, 460, 620),
      ],
    }
    :clouds => Hillside {
      plots: [
        plot("Mist Terrace", 360, 700, 200),
        plot("Spring Terrace", 700, 1020, 200),
        plot("Swallow Terrace", 220, 540, 340),
        plot("Middle Terrace", 540, 860, 340),
        plot("Echo Terrace", 860, 1140, 340),
        plot("Ginger Terrace", 160, 620, 480),
        plot("Buffalo Terrace", 620, 1060, 480),
        plot("Lantern Terrace", 460, 820, 620),
        plot("Far Terrace", 820, 1180, 620),
        plot("the pond", 220, 460, 620),
      ],
    }
  }
}
