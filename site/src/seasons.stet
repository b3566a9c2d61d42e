// Each hillside's season. The save is the only copy, so a page that's reopened, and any other tab,
// has the same season as one that played straight on.
import storage
import ./rules/day { Day }
import ./rules/harvest { Harvests, yield_of }
import ./rules/hills { Hill }
import ./rules/save { Save, read_save }
import ./rules/season { Season }

// Each has a slot of its own, so one that can't be read costs nothing else. As with the best days,
// it's the report that tells of a failed save.
live steps =
  storage.slot("season-steps", Save {}, from_text: read_save(Hill.steps, _), shows_notice: false)

live heron =
  storage.slot("season-heron", Save {}, from_text: read_save(Hill.heron, _), shows_notice: false)

live clouds =
  storage.slot("season-clouds", Save {}, from_text: read_save(Hill.clouds, _), shows_notice: false)

live harvests = storage.slot("harvests", Harvests {}, shows_notice: false)
pub live best_harvests = @harvests.value

pub fn on(hill: Hill) -> Season? {
  match hill {
    :steps => @steps.value.season
    :heron => @heron.value.season
    :clouds => @clouds.value.season
  }
}

pub fn has_failed_to_save(hill: Hill) -> Bool {
  if @harvests.has_failed and (on(hill)?.is_over() else false) { return true }
  match hill {
    :steps => @steps.has_failed
    :heron => @heron.has_failed
    :clouds => @clouds.has_failed
  }
}

fn change<R: Owned>(hill: Hill, make_change: pure fn(edit Save) -> R) -> R {
  match hill {
    :steps => @steps.change(make_change)
    :heron => @heron.change(make_change)
    :clouds => @clouds.change(make_change)
  }
}

// Adds a day that has ended to its season, and says whether it counted.
pub fn record(day: Day) -> Bool {
  is_counted = change(day.hill, it => it.record(day))
  if on(day.hill) is some(season) and season.is_over() {
    (hill, harvest) = (season.hill, yield_of(season.crop).percent())
    @harvests.change(it => it.offer(hill, harvest))
  }

  is_counted
}

pub fn hatch(hill: Hill) { change(hill, it => it.hatch()) }

pub fn drop(hill: Hill) { change(hill, it => it.season = none) }
