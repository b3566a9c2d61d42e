// Which sounds a moment of the day calls for, worked out from what changed in it.
import ./day { Day }
import ./rice { warning_ticks }
import ./tally { rice_standing, weeds_eaten }

pub type Cue =
  | quack(duck: Int)
  | weed_eaten(so_far: Int)
  | warning
  | rice_fell
  | sunset
  | counted(so_far: Int)

pub data Counts {
  weeds: Int,
  plants: Int,
  warnings: Int,
  home: Int,
  is_daylight: Bool,
  is_flapping: Bool,
}

pub fn counts_of(day: Day) -> Counts {
  Counts {
    weeds: weeds_eaten(day.crop).part,
    plants: rice_standing(day.crop).part,
    warnings: day.crop.rice.count(rice => rice.patch.warned_ticks() >= warning_ticks / 2),
    home: day.flock.home.size,
    is_daylight: day.phase() == :daylight,
    is_flapping: day.flag.is_flapping,
  }
}

pub fn cues_between(before: Counts, after: Counts) -> List<Cue> {
  var cues = List<Cue>()
  if after.home < before.home { cues.push(:quack(after.home)) }
  if after.is_flapping and not before.is_flapping { cues.push(:quack(after.weeds)) }
  if after.weeds > before.weeds { cues.push(:weed_eaten(after.weeds)) }
  if after.warnings > before.warnings { cues.push(:warning) }
  if after.plants < before.plants { cues.push(:rice_fell) }
  if before.is_daylight and not after.is_daylight { cues.push(:sunset) }
  if after.home > before.home { cues.push(:counted(after.home)) }
  cues
}
