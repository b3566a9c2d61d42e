// The best day and the best harvest that the player has had on each hillside.
import storage
import ./rules/bests { Bests }
import ./rules/harvest { Harvests }
import ./rules/hills { Hill }
import ./rules/tally { Percent, Score }

// Stet's notice of a failed save would stay over the next day's rings, so the reports say it.
live days = storage.slot("bests", Bests {}, shows_notice: false)
live harvests = storage.slot("harvests", Harvests {}, shows_notice: false)

pub live has_failed_to_save_days = @days.has_failed
pub live has_failed_to_save_harvests = @harvests.has_failed

pub fn day_on(hill: Hill) -> Score? { @days.value.on(hill) }
pub fn harvest_on(hill: Hill) -> Percent? { @harvests.value.on(hill) }

// Says whether this day is the new best.
pub fn offer_day(hill: Hill, score: Score) -> Bool { @days.change(it => it.offer(hill, score)) }

pub fn offer_harvest(hill: Hill, harvest: Percent) {
  @harvests.change(it => it.offer(hill, harvest))
}
