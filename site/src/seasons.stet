// Each hillside's season. The save is the only copy, so a page that's reopened, and any other tab,
// has the same season as one that played straight on.
import storage
import ./best_scores
import ./rules/day { Day }
import ./rules/harvest { yield_of }
import ./rules/hills { Hill }
import ./rules/save { Save, read_save }
import ./rules/season { Season }

// What a slot holds, and whether the browser failed to save it.
data Kept { save: Save, has_failed: Bool }

// Each has a slot of its own, so one that can't be read costs nothing else. The names are written
// out because `stet check` can then see that none is ever dropped. As with the best scores, it's
// the report that tells of a failed save.
live steps =
  storage.slot("season-steps", Save {}, from_text: read_save(Hill.steps, _), shows_notice: false)

live heron =
  storage.slot("season-heron", Save {}, from_text: read_save(Hill.heron, _), shows_notice: false)

live clouds =
  storage.slot("season-clouds", Save {}, from_text: read_save(Hill.clouds, _), shows_notice: false)

// Stet can't keep a slot in a list or return one, so a hillside's is picked once here to be read,
// and once below to be changed.
fn kept_for(hill: Hill) -> Kept {
  match hill {
    :steps => Kept { save: @steps.value, has_failed: @steps.has_failed }
    :heron => Kept { save: @heron.value, has_failed: @heron.has_failed }
    :clouds => Kept { save: @clouds.value, has_failed: @clouds.has_failed }
  }
}

fn change<R: Owned>(hill: Hill, make_change: pure fn(edit Save) -> R) -> R {
  match hill {
    :steps => @steps.change(make_change)
    :heron => @heron.change(make_change)
    :clouds => @clouds.change(make_change)
  }
}

pub fn on(hill: Hill) -> Season? { kept_for(hill).save.season }

// A season that's over has its harvest to save too.
pub fn has_failed_to_save(hill: Hill) -> Bool {
  kept = kept_for(hill)
  is_over = kept.save.season?.is_over() else false
  kept.has_failed or (is_over and best_scores.has_failed_to_save_harvests)
}

// Adds a day that has ended to its season, and says whether it counted.
pub fn record(day: Day) -> Bool {
  is_counted = change(day.hill, it => it.record(day))
  if on(day.hill) is some(season) and season.is_over() {
    best_scores.offer_harvest(season.hill, yield_of(season.crop).percent())
  }

  is_counted
}

pub fn hatch(hill: Hill) { change(hill, it => it.hatch()) }

pub fn drop(hill: Hill) { change(hill, it => it.season = none) }
