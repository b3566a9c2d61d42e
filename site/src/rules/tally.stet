// The figures for a day's work, and the stars that they earn.
import json { Json }
import ./crop { Crop }
import ./day { Day }
import ./hillside { Plot }
import ./rice { plants_per_patch }

pub const weeding_goal = 80
pub const rice_goal = 95

pub type Percent = Int where 0 <= it <= 100

pub data Share { part: Int, whole: Int } where 0 <= part <= whole

// This rounds down, so 100% means every one.
pub fn Share.percent(self) -> Percent {
  claim (result == 100) == (@part == @whole)
  claim if @whole > 0 { result * @whole <= @part * 100 < (result + 1) * @whole }

  if @whole == 0 { 100 } else { @part * 100 / @whole }
}

pub fn weeds_eaten(crop: Crop) -> Share {
  Share { part: crop.weeds.count(weed => not weed.is_growing()), whole: crop.weeds.size }
}

pub fn rice_standing(crop: Crop) -> Share {
  Share {
    part: crop.rice.sum(rice => Int(rice.patch.standing)),
    whole: crop.rice.size * plants_per_patch,
  }
}

pub fn snails_eaten(crop: Crop) -> Int { crop.beds.sum(bed => bed.eaten) }

// The part of the crop that's in one terrace.
pub fn crop_in(terrace: Plot, crop: Crop) -> Crop {
  Crop {
    rice: crop.rice.filter(rice => terrace.covers(rice.at)),
    weeds: crop.weeds.filter(weed => terrace.covers(weed.at)),
    beds: crop.beds.filter(bed => terrace.covers(bed.spot.vector())),
  }
}

pub data Score { weeds_percent: Percent, rice_percent: Percent, ducks_out: Int }
pub Score is Json

pub fn score_of(day: Day) -> Score {
  Score {
    weeds_percent: weeds_eaten(day.crop).percent(),
    rice_percent: rice_standing(day.crop).percent(),
    ducks_out: day.flock.out.size,
  }
}

pub fn Score.is_weeded(self) -> Bool { @weeds_percent >= weeding_goal }
pub fn Score.is_spared(self) -> Bool { @rice_percent >= rice_goal }
pub fn Score.is_all_home(self) -> Bool { @ducks_out == 0 }

// The weeding comes first, or a keeper would get two stars for never leaving the pond.
pub fn Score.stars(self) -> Int {
  if not @is_weeded() { return 0 }
  [true, @is_spared(), @is_all_home()].count(is_earned => is_earned)
}
