// One day on a hillside, from the opening of the gate until dark.
import ./crop { Crop, Footing, beds_at }
import ./dawn { Dawn }
import ./duck { Duck, has_forgotten_nothing, has_noticed_all, has_noticed_only, is_of_one_mind }
import ./flag { Flag }
import ./flock { Flock, Surroundings, has_gone_its_own_way }
import ./hills { Hill }
import ./hillside { Hillside }
import ./keeper { Direction, Keeper }
import ./rice { crowd_size, crowded_under_warning, patch_after, warning_never_runs_fast }
import ./vector { Vector }

pub const ticks_per_second = 60

// There's this long between sunset and dark, in which to bring the flock home.
pub const dusk_ticks = 30 * ticks_per_second

// The gate takes one duck at a time, and the day lingers a moment after the last.
const gate_ticks = 14
const lingering_ticks = 100

const steps_per_tick = 3

pub type Phase = daylight | dusk | night

// What the player is doing. With no aim, the flag is carried along where it is.
pub data Controls { walk: List<Direction> = [], aim: Vector? = none, is_flapping: Bool = false }

pub type Day {
  pub readonly dawn: Dawn,
  pub readonly hill: Hill,
  pub readonly hillside: Hillside,
  pub readonly keeper: Keeper,
  pub readonly flag: Flag,
  pub readonly flock: Flock,
  pub readonly crop: Crop,
  pub readonly tick: Int = 0,
  pub readonly sunset_at: Int,
  pub readonly last_counted_at: Int = 0,
  // Where the ducks were as each tick began. Only proofs keep this.
  trail: ProofOnly<List<Footing>> = proof_only([]),
}
  // Nothing but the ducks has touched the rice: each patch is the dawn's, which has borne them
  // since, a tick at a time.
  claim @trail.size == @tick and @crop.rice.size == @dawn.crop.rice.size
  claim every index, rice in @crop.rice {
    rice.patch == patch_after(@dawn.crop.rice[index].patch.standing, rice.crowds_along(@trail))
  }
  claim @hill == @dawn.hill and @flock.home.size + @flock.out.size == @dawn.flock.size
  claim @hillside.is_bank(@keeper.spot)
  // The sun sets on time or early, and no day goes on for more than 30 seconds after it.
  claim 0 <= @sunset_at <= @dawn.daylight_seconds() * 60
  claim 0 <= @last_counted_at <= @tick <= @sunset_at + 30 * 60

// A single day.
pub fn Day.new(hill: Hill) -> Day {
  claim result.hill == hill and result.tick == 0 and result.sunset_at == hill.daylight_seconds * 60
  claim result.flock.size == hill.ducks
    and result.flock.out.is_empty()
    and every duck in result.flock.home { duck.snail_spots.is_empty() }

  Day.from(Dawn.first(hill, none))
}

pub fn Day.from(dawn: Dawn) -> Day {
  claim identical(result.dawn, dawn) and result.tick == 0
  claim identical(result.crop, dawn.crop) and identical(result.flock, dawn.flock)
  claim result.sunset_at == dawn.daylight_seconds() * 60

  hillside = dawn.hill.hillside()
  Day {
    dawn,
    hill: dawn.hill,
    hillside,
    keeper: Keeper(hillside),
    flag: Flag { at: hillside.pond().water().at(0.6, 0.5) },
    flock: dawn.flock,
    crop: dawn.crop,
    sunset_at: dawn.daylight_seconds() * ticks_per_second,
  }
}

pub fn Day.phase(self) -> Phase {
  claim (result == :daylight) == (@tick < @sunset_at)

  // A duck that's still out always has the whole 30 seconds to get home.
  claim if not @flock.out.is_empty() { (result == :night) == (@tick == @sunset_at + 30 * 60) }

  if @tick < @sunset_at { return :daylight }
  is_all_home = @flock.out.is_empty() and @tick >= @last_counted_at + lingering_ticks
  if is_all_home or @tick >= @sunset_at + dusk_ticks { :night } else { :dusk }
}

// The whole seconds until sunset, or after sunset, until dark.
pub fn Day.seconds_left(self) -> Int {
  end = if @phase() == :daylight { @sunset_at } else { @sunset_at + dusk_ticks }
  (end - @tick).ceil_div(ticks_per_second)
}

// Brings the sunset forward, for a keeper who has finished early.
pub fn Day.call_home(edit self) {
  claim identical(self, Day { ..old self, sunset_at: @sunset_at }) and @phase() != :daylight

  // It takes nothing from the dusk, and adds nothing to one that has begun.
  claim @sunset_at == (if old @phase() == :daylight { @tick } else { old @sunset_at })

  @sunset_at = min(@sunset_at, @tick)
}

// Moves the day on by one tick.
pub fn Day.advance(edit self, controls: Controls) {
  // Rice never grows back, and falls only where ducks are crowding it and its warning has run out.
  claim @crop.rice.size == old @crop.rice.size
  claim every index, before in old @crop.rice {
    identical(@crop.rice[index].at, before.at) and @crop.rice[index].stage == before.stage
  }

  claim every index, before in old @crop.rice {
    @crop.rice[index].patch.standing == before.patch.standing
      or (@crop.rice[index].patch.standing == before.patch.standing - 1
        and before.patch.is_warning_over()
        and before.ducks_on(old @flock.places()) >= crowd_size)
  }

  // A warning runs no faster than the clock, and only while there's a crowd.
  claim every index, before in old @crop.rice {
    @crop.rice[index].patch.warned_ticks()
      <= before.patch.warned_ticks()
        + (if before.ducks_on(old @flock.places()) >= crowd_size { 1 } else { 0 })
  }

  // So a plant falls only after two seconds of real crowding, under a warning that never went off.
  claim if old @phase() != :night {
    identical(@trail, old @trail + [Footing { ducks: old @flock.places() }])
  }

  claim every index, before in old @crop.rice {
    if @crop.rice[index].patch.standing < before.patch.standing {
      crowded_under_warning(@dawn.crop.rice[index].patch.standing, before.crowds_along(old @trail))
        >= 120
    }
  }

  // Every duck that's out remembers the snails in its sight, and goes the way that it chooses.
  claim if old @phase() != :night {
    any ducks: List<Duck> {
      (old @flock).could_have_out(ducks) and have_foraged(ducks, old self, self)
    }
  }

  // A duck at home learns nothing, and forgets nothing.
  claim every duck in @flock.home {
    any before in old (@flock.home + @flock.out) { is_of_one_mind(before, duck) }
  }

  // Ducks only go out by day, and only come home at dusk, by way of the gate.
  claim if old @phase() == :daylight { has_none_come_home(old @flock, @flock) }
  claim if old @phase() == :dusk {
    is_count_at_gate(old @flock, @flock, @hillside.gate(), @tick)
  }

  claim if old @phase() == :night { identical(self, old self) } else { @tick == old @tick + 1 }
  claim @hill == old @hill and identical(@hillside, old @hillside) and @sunset_at == old @sunset_at
  claim identical(@dawn, old @dawn)

  phase = @phase()
  if phase == :night { return }
  prove every index, rice in @crop.rice {
    rice.patch.warned_ticks()
      <= crowded_under_warning(@dawn.crop.rice[index].patch.standing, rice.crowds_along(@trail))
  } by {
    warning_never_runs_fast(@dawn.crop.rice[index].patch.standing, rice.crowds_along(@trail))
  }

  @tick += 1
  @trail = proof_only(@trail + [Footing { ducks: @flock.places() }])
  @crop.bear(@flock.places())
  @crop.let_snails_return(@tick)
  @move_keeper(controls)
  @tend_gate(phase)

  supper: Vector? = if phase == :dusk { @hillside.gate() } else { none }
  @flock.forage(@hillside, edit @crop, @flag, supper, @tick)
}

// Whether each of these ducks has had its turn, in the tick between `before` and `after`.
spec fn have_foraged(ducks: [Duck], before: Day, after: Day) -> Bool {
  around = Surroundings {
    hillside: before.hillside,
    flag: after.flag,
    supper: if before.phase() == :dusk { some(before.hillside.gate()) } else { none },
    weeds_before: before.crop.weeds,
    weeds_after: after.crop.weeds,
  }

  ducks.size == after.flock.out.size and every index, duck in after.flock.out {
    has_forgotten_nothing(ducks[index], duck)
      and has_noticed_all(ducks[index], duck, after.crop.beds)
      and has_noticed_only(ducks[index], duck, beds_at(after.tick, before.crop.beds))
      and has_gone_its_own_way(ducks, index, duck, around)
  }
}

// Whether each duck that's at home was there already, in the same place.
spec fn has_none_come_home(before: Flock, after: Flock) -> Bool {
  after.home.size <= before.home.size
    and every place, duck in after.home { duck.number == before.home[place].number }
}

// Whether the ducks at home are those that were, in order, and then one more just if the gate was
// ready for it and it was there.
spec fn is_count_at_gate(before: Flock, after: Flock, gate: Vector, tick: Int) -> Bool {
  at_gate = before.out.filter(duck => duck.at.is_within(20.0, gate))
  is_one_due = tick % 14 == 0 and not at_gate.is_empty()
  after.home.size == before.home.size + (if is_one_due { 1 } else { 0 })
    and every place, duck in after.home {
      if place < before.home.size {
        duck.number == before.home[place].number
      } else {
        any same in at_gate { identical(same, duck) }
      }
    }
}

fn Day.move_keeper(edit self, controls: Controls) {
  claim identical(self, Day { ..old self, keeper: @keeper, flag: @flag })

  stood = @keeper.spot.vector()
  for _ in 0..steps_per_tick { @keeper.step(@hillside, controls.walk) }
  hands = @keeper.spot.vector()
  if controls.aim is some(aim) { @flag.swing(hands, aim) } else { @flag.carry(hands - stood) }
  @flag.is_flapping = controls.is_flapping
}

fn Day.tend_gate(edit self, phase: Phase) {
  claim if phase == :daylight { has_none_come_home(old @flock, @flock) }
  claim if phase == :dusk {
    is_count_at_gate(old @flock, @flock, @hillside.gate(), @tick)
  }

  claim (old @flock).could_have_out(@flock.out)
  claim every duck in @flock.home {
    any before in old (@flock.home + @flock.out) { is_of_one_mind(before, duck) }
  }

  gate = @hillside.gate()
  @flock.move_in_yard(gate, phase == :daylight)
  if @tick % gate_ticks != 0 { return }
  if phase == :daylight {
    @flock.let_one_out(gate)
  } else if @flock.count_one_in(gate) {
    @last_counted_at = @tick
  }
}
