// All that a day starts from.
import ./crop { Crop }
import ./flock { Flock }
import ./hills { Hill }
import ./rice { Patch }

pub const season_days = 5

// Which day of a season it is.
pub type Date = Int where 1 <= it <= season_days

pub type Dawn {
  pub readonly hill: Hill,
  // A single day has no date.
  pub readonly date: Date?,
  pub readonly crop: Crop,
  pub readonly flock: Flock,
}
  // No patch starts the day with any strain on it, and so none starts with a warning.
  claim every rice in @crop.rice { rice.patch == Patch(standing: rice.patch.standing) }

// The dawn of a single day, and of a season's first.
pub fn Dawn.first(hill: Hill, date: Date?) -> Dawn {
  claim result.hill == hill and result.date == date and result.flock.size == hill.ducks
  claim every rice in result.crop.rice { rice.patch.standing == 4 }
  claim result.flock.out.is_empty()
    and every duck in result.flock.home { duck.snail_spots.is_empty() }

  hillside = hill.hillside()
  Dawn { hill, date, crop: Crop(hillside), flock: Flock(hill.ducks, hillside.gate()) }
}

table daylight_percent(date: Date) -> Int {
  1    => 100
  2    => 90
  3    => 80
  4    => 70
  else => 60
}

pub fn Dawn.daylight_seconds(self) -> Int {
  claim result * 10 == @hill.daylight_seconds * (11 - (@date else 1))

  @hill.daylight_seconds * daylight_percent(@date else 1) / 100
}
