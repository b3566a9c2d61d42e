// All that a day starts from.
import ./crop { Crop, Rice }
import ./flock { Flock }
import ./hills { Hill }
import ./rice { Patch }

pub const season_days = 5

// Which day of a season it is.
pub type Date = Int where 1 <= it <= season_days

pub type Dawn {
  pub readonly hill: Hill,
  // A single day has no date.
  pub readonly date: Date?,
  pub readonly crop: Crop,
  pub readonly flock: Flock,
}
  // No patch starts the day with any strain on it, and so none starts with a warning.
  claim every rice in @crop.rice { rice.patch == Patch(standing: rice.patch.standing) }

// Whatever strain was on the crop has passed by dawn.
pub fn Dawn.new(hill: Hill, date: Date?, crop: Crop, flock: Flock) -> Dawn {
  claim result.hill == hill and result.date == date and identical(result.flock, flock)
  claim identical(result.crop, Crop { ..crop, rice: result.crop.rice })
  claim has_rested(crop, result.crop)

  rice = crop.rice.map(rice => Rice { ..rice, patch: Patch(standing: rice.patch.standing) })
  Dawn { hill, date, crop: Crop { ..crop, rice }, flock }
}

// Whether each patch is where it was, with the same plants at the same stage, and has no warning.
pub spec fn has_rested(before: Crop, after: Crop) -> Bool {
  after.rice.size == before.rice.size and every index, rice in before.rice {
    identical(after.rice[index].at, rice.at)
      and after.rice[index].stage == rice.stage
      and after.rice[index].patch.standing == rice.patch.standing
      and not after.rice[index].patch.is_warning()
  }
}

// The dawn of a single day, and of a season's first.
pub fn Dawn.first(hill: Hill, date: Date?) -> Dawn {
  claim result.hill == hill and result.date == date and result.flock.size == hill.ducks
  claim every rice in result.crop.rice { rice.patch.standing == 4 }
  claim result.flock.out.is_empty()
    and every duck in result.flock.home { duck.snail_spots.is_empty() }

  hillside = hill.hillside()
  Dawn(hill, date, Crop(hillside), Flock(hill.ducks, hillside.gate()))
}

table daylight_percent(date: Date) -> Int {
  1    => 100
  2    => 90
  3    => 80
  4    => 70
  else => 60
}

pub fn Dawn.daylight_seconds(self) -> Int {
  claim result * 10 == @hill.daylight_seconds * (11 - (@date else 1))

  @hill.daylight_seconds * daylight_percent(@date else 1) / 100
}
