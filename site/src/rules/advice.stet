// The one thing that the keeper most needs to know just now.
import ./day { Day, ticks_per_second }
import ./growth { clean_terraces }
import ./rice { warning_ticks }
import ./steering { flag_seen_from }
import ./tally { score_of }

const first_lesson_ticks = 10 * ticks_per_second

pub type Advice =
  | crowding(terrace: Text)
  | all_home
  | lead_home(still_out: Int)
  | fetch_strays(strays: Int)
  | learn_controls
  | well_weeded
  | keep_moving
  | all_clean
  | weed_to_grow

pub fn advice_for(day: Day) -> Advice {
  // This is the advice that speaks of a star, and a season's days have none.
  claim if result == :well_weeded { day.dawn.date is none }

  if crowded_terrace(day) is some(name) { return :crowding(name) }
  if day.phase() != :daylight {
    return if day.flock.out.is_empty() { :all_home } else { :lead_home(day.flock.out.size) }
  }

  strays = day.flock.out.count(duck => flag_seen_from(duck.at, day.flag) is none)
  if strays > 0 { return :fetch_strays(strays) }
  if day.tick < first_lesson_ticks { return :learn_controls }
  if day.dawn.date is not none {
    is_all_clean = clean_terraces(day.hillside, day.crop).size == day.hillside.terraces().size
    return if is_all_clean { :all_clean } else { :weed_to_grow }
  }

  if score_of(day).is_weeded() { :well_weeded } else { :keep_moving }
}

// Rings come and go as a flock passes, so only one that's a third full is put into words.
fn crowded_terrace(day: Day) -> Text? {
  worst = try day.crop.rice.max_by(rice => rice.patch.warned_ticks())
  if worst.patch.warned_ticks() < warning_ticks / 3 { return none }
  day.hillside.plot_at(worst.at)?.name
}
