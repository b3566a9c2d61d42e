// What a season's crop yields, and the stars that it earns.
import json { Json }
import ./crop { Crop, Stage, ripe_stage }
import ./hills { Hill }
import ./rice { plants_per_patch }
import ./tally { Percent, Share }

// A harvest earns a star for each of these percentages that it reaches.
pub const star_marks = [60, 75, 90]

// The yield of a crop, or of one terrace's part of it, out of every plant at the last stage.
pub fn yield_of(crop: Crop) -> Share {
  claim result.part == crop.rice.sum(rice => Int(rice.patch.standing) * Int(rice.stage))
  claim result.whole == crop.rice.size * 4 * 5

  Share {
    part: crop.rice.sum(rice => Int(rice.patch.standing) * Int(rice.stage)),
    whole: crop.rice.size * plants_per_patch * ripe_stage,
  }
}

// The stage of one terrace's crop, all of which grows together.
pub fn stage_of(crop: Crop) -> Stage { crop.rice.first()?.stage else 0 }

pub fn stars_for(harvest: Percent) -> Int {
  claim result
    == (if harvest >= 90 { 3 } else if harvest >= 75 { 2 } else if harvest >= 60 { 1 } else { 0 })

  star_marks.count(mark => harvest >= mark)
}

// The best harvest that the player has had on each hillside.
pub data Harvests { by_hill: Map<Text, Percent> = Map() }
pub Harvests is Json

pub fn Harvests.on(self, hill: Hill) -> Percent? { @by_hill.get(hill.name) }

pub fn Harvests.offer(edit self, hill: Hill, harvest: Percent) {
  // No season, however it goes, lowers a best harvest.
  claim every name, best in old @by_hill { (@by_hill.get(name) else -1) >= best }
  claim @on(hill) == max(old @on(hill) else 0, harvest)

  @by_hill[hill.name] = max(@on(hill) else 0, harvest)
}
