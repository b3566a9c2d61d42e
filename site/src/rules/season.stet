// A season, as it stands on the evening of its latest day. The next dawn is worked out from this
// alone, so there's nothing else to save.
import json { Json }
import ./crop { Crop, SnailBed }
import ./dawn { Date, Dawn, has_rested, season_days }
import ./day { Day }
import ./duck { Duck }
import ./flock { Flock, has_slept }
import ./growth
import ./hills { Hill }
import ./tally { snails_eaten }

pub const snails_per_egg = 20
pub const most_hatchlings = 2

pub type Season {
  pub readonly hill: Hill,
  pub readonly date: Date,
  pub readonly crop_at_dawn: Crop,
  // The crop once the day's rice has grown, and the flock as it was at dark.
  pub readonly crop: Crop,
  pub readonly flock: Flock,
  // All that have been caught in the season.
  pub readonly snails: Size,
  // The eggs that have been hatched this evening, whose ducks join the flock at dawn.
  pub readonly hatchlings: Size = 0,
}
  // Every duck beyond the hillside's own came from an egg, and each egg took 20 snails of its own.
  claim @hill.ducks <= @flock.size
  claim (@flock.size - @hill.ducks + @hatchlings) * 20 <= @snails
  // Eggs hatch two an evening at most, on the first four, and only with every duck home.
  claim @flock.size <= @hill.ducks + 2 * (@date - 1) and @hatchlings <= 2
  claim @hatchlings == 0 or (@date < 5 and @flock.out.is_empty())

pub Season is Json

// The day that comes next, which is the first if there's no season, and none after the fifth.
pub fn dawn_after(season: Season?, hill: Hill) -> Dawn? {
  if season is some(so_far) { so_far.next_dawn() } else { Dawn.first(hill, 1) }
}

pub fn Season.next_dawn(self) -> Dawn? {
  claim (result is none) == (@date == 5)

  // Overnight, no plant falls or stands again, and no duck is lost or forgets anything.
  claim if result is some(dawn) {
    dawn.hill == @hill
      and dawn.date == @date + 1
      and has_rested(@crop, dawn.crop)
      and has_slept(@flock, dawn.flock)
      and dawn.flock.size == @flock.size + @hatchlings
  }

  // The beds are full, and no snail that's been counted can be counted again.
  claim if result is some(dawn) {
    dawn.crop.beds == @crop.beds.map(bed => SnailBed { spot: bed.spot, snails: 4, eaten: 0 })
  }

  claim if result is some(dawn) {
    every place in @flock.home.size..dawn.flock.home.size {
      dawn.flock.home[place].snail_spots.is_empty()
    }
  }

  if @is_over() { return none }
  hillside = @hill.hillside()
  crop = growth.overnight(@crop, hillside, @date)
  Dawn(@hill, @date + 1, crop, @flock.overnight(@hatchlings, hillside.gate()))
}

// A day that's never played, to show the crop and the flock behind a report that's been reopened.
pub fn Season.still_life(self) -> Day {
  crop = Crop { ..@crop, weeds: @crop.weeds.filter(weed => weed.is_growing()) }
  Day.from(Dawn(@hill, @date, crop, @flock))
}

pub fn Season.is_over(self) -> Bool { @date == season_days }

// The season with one more day in it. That's none unless the day has ended, and began at the
// season's next dawn.
pub fn with_day(season: Season?, day: Day) -> Season? {
  claim (result is not none) == (day.phase() == :night and dawn_after(season, day.hill) == day.dawn)

  // So the days are counted in order, each of them once, and their snails likewise.
  claim if result is some(next) {
    next.date == (season?.date else 0) + 1
      and day.dawn.date == next.date
      and next.snails == (season?.snails else 0) + day.crop.beds.sum(bed => Int(bed.eaten))
      and next.hatchlings == 0
  }

  // The evening has the very ducks and plants that the day ended with.
  claim if result is some(next) {
    next.hill == day.hill
      and identical(next.flock, day.flock)
      and identical(next.crop_at_dawn, day.dawn.crop)
      and identical(next.crop, growth.grown(day.crop, day.hillside))
      and next.crop.rice.size == day.crop.rice.size
      and every index, rice in day.crop.rice { next.crop.rice[index].patch == rice.patch }
  }

  if day.phase() != :night or dawn_after(season, day.hill) != day.dawn { return none }
  Season {
    hill: day.hill,
    date: try day.dawn.date,
    crop_at_dawn: day.dawn.crop,
    crop: growth.grown(day.crop, day.hillside),
    flock: day.flock,
    snails: (season?.snails else 0) + snails_eaten(day.crop),
  }
}

// The eggs that have been earned and not hatched.
pub fn Season.eggs(self) -> Int {
  claim result >= 0 and result + @hatchlings + @flock.size - @hill.ducks == @snails / 20

  hatched = @flock.size - @hill.ducks + @hatchlings
  @snails / snails_per_egg - hatched
}

// The ducks that have been hatched this evening.
pub fn Season.new_ducks(self) -> List<Duck> {
  @flock.overnight(@hatchlings, @hill.hillside().gate()).home
    .filter(duck => duck.number >= @flock.size)
}

pub type Obstacle = season_over | ducks_out | enough_for_tonight | no_egg

// Why no egg can be hatched now, or none if one can.
pub fn Season.obstacle_to_hatching(self) -> Obstacle? {
  if @is_over() { return :season_over }
  if not @flock.out.is_empty() { return :ducks_out }
  if @hatchlings >= most_hatchlings { return :enough_for_tonight }
  if @eggs() == 0 { :no_egg } else { none }
}

// Hatches one egg, if that's allowed.
pub fn Season.hatch(edit self) {
  spec is_allowed = old (@date <= 4 and @flock.out.is_empty() and @hatchlings < 2 and @eggs() > 0)
  claim identical(self, Season { ..old self, hatchlings: @hatchlings })
  claim @hatchlings == old @hatchlings + (if is_allowed { 1 } else { 0 })

  if @obstacle_to_hatching() is none { @hatchlings += 1 }
}
