// What the browser keeps of a hillside's season.
import json { Json }
import ./crop { Crop, snails_per_bed, weed_toughness }
import ./day { Day }
import ./hills { Hill }
import ./hillside { Hillside }
import ./season { Season, with_day }

// No hillside's beds give this many snails in a season.
const impossibly_many_snails = 10_000

pub data Save { season: Season? = none }
pub Save is Json

// Adds a day that has ended, and says whether it did. It doesn't if that isn't the season's next
// day, as when another tab has finished it first.
pub fn Save.record(edit self, day: Day) -> Bool {
  claim result == (with_day(old @season, day) is not none)
  claim identical(@season, if result { with_day(old @season, day) } else { old @season })

  @season = with_day(@season, day) else return false
  true
}

pub fn Save.hatch(edit self) {
  if edit @season is some(season) { season.hatch() }
}

// Reads a save, unless it's nonsense, or has a season that doesn't fit the hillside.
pub fn read_save(hill: Hill, text: Str) -> Save? {
  save = try json.try_decode<Save>(text)
  if save.season is some(season) and not fits(season, hill) { none } else { save }
}

fn fits(season: Season, hill: Hill) -> Bool {
  hillside = hill.hillside()
  season.hill == hill
    and season.snails < impossibly_many_snails
    and [season.crop_at_dawn, season.crop].all(crop => could_grow(crop, hillside, season))
    and season.flock.out.all(duck => hillside.plot_at(duck.at) is not none)
}

fn could_grow(crop: Crop, hillside: Hillside, season: Season) -> Bool {
  sown = Crop(hillside)
  crop.rice.map(rice => rice.at) == sown.rice.map(rice => rice.at)
    and crop.rice.all(rice => rice.stage <= season.date)
    and crop.beds.map(bed => bed.spot) == sown.beds.map(bed => bed.spot)
    and crop.beds.all(bed => 0 <= bed.snails <= snails_per_bed and bed.eaten <= season.snails)
    and crop.weeds.all(weed => hillside.is_water(weed.at) and 0 <= weed.toughness <= weed_toughness)
}
