// How young rice stands up to ducks. This is the only file that can flatten a plant.
import json { Json }

pub const plants_per_patch = 4

// This many ducks on one patch are a crowd.
pub const crowd_size = 4

// A crowd that's only passing raises no warning. One that stays is warned for two seconds, and
// then flattens a plant every half second. There are 60 ticks in a second.
const passing_ticks = 36
pub const warning_ticks = 120
const trampling_ticks = 30
const warning_end = passing_ticks + warning_ticks

// A patch recovers this many times as fast as it tires.
const recovery_rate = 3

pub type Plants = Int where 0 <= it <= plants_per_patch
type Strain = Int where 0 <= it < warning_end + trampling_ticks

pub type Patch { pub readonly standing: Plants = plants_per_patch, strain: Strain = 0 }
pub Patch is Json

pub fn Patch.new(standing: Plants = plants_per_patch) -> Patch {
  claim result.standing == standing and not result.is_warning()

  Patch { standing }
}

// Whether the patch shows its warning ring.
pub fn Patch.is_warning(self) -> Bool {
  claim result == (@warned_ticks() > 0)

  @strain > passing_ticks
}

// How much of the warning has run, from 0 to `warning_ticks`.
pub fn Patch.warned_ticks(self) -> Int { (@strain - passing_ticks).clamp(0, warning_ticks) }

pub fn Patch.is_warning_over(self) -> Bool { @warned_ticks() == warning_ticks }

// Lives through one tick with this many ducks on the patch.
pub fn Patch.endure(edit self, ducks: Int) {
  claim old @standing - 1 <= @standing <= old @standing
  claim if @standing < old @standing { ducks >= crowd_size and old @is_warning_over() }
  claim @warned_ticks() <= old @warned_ticks() + (if ducks >= crowd_size { 1 } else { 0 })

  if ducks < crowd_size or @standing == 0 {
    @strain = max(@strain - recovery_rate, 0)
  } else if @strain + 1 < warning_end + trampling_ticks {
    @strain += 1
  } else {
    @standing -= 1
    @strain = warning_end
  }
}

// Whatever ducks come and go, a plant falls only under a crowd that has already stood there for
// two whole seconds, with the warning showing all the while.
pub proof fn only_falls_after_a_warning(at_dawn: Plants, history: [Int], ducks: Int) {
  claim if patch_after(at_dawn, history + [ducks]).standing
      < patch_after(at_dawn, history).standing {
    ducks >= 4 and crowded_under_warning(at_dawn, history) >= 120
  }

  warning_never_runs_fast(at_dawn, history)
}

// Nor is the rice safe from ducks: whatever went before, a crowd that stays for a little over three
// seconds flattens a plant, if there's one left.
pub proof fn a_crowd_flattens_rice(at_dawn: Plants, history: [Int], crowds: [Int]) {
  require crowds.size >= 186 and every ducks in crowds { ducks >= 4 }

  claim patch_after(at_dawn, history + crowds).standing
    < max(patch_after(at_dawn, history).standing, 1)

  a_crowd_strains_rice(at_dawn, history, crowds)
}

proof fn a_crowd_strains_rice(at_dawn: Plants, history: [Int], crowds: [Int]) {
  require every ducks in crowds { ducks >= 4 }

  claim patch_after(at_dawn, history + crowds).standing <= patch_after(at_dawn, history).standing
  claim patch_after(at_dawn, history + crowds).standing
      < max(patch_after(at_dawn, history).standing, 1)
    or patch_after(at_dawn, history + crowds).strain >= crowds.size

  if crowds.size > 0 {
    a_crowd_strains_rice(at_dawn, history, crowds[..crowds.size - 1])
  }
}

pub proof fn warning_never_runs_fast(at_dawn: Plants, history: [Int]) {
  claim patch_after(at_dawn, history).warned_ticks() <= crowded_under_warning(at_dawn, history)

  if history.size > 0 {
    warning_never_runs_fast(at_dawn, history[..history.size - 1])
  }
}

// What's become of a patch, given its plants at dawn and how many ducks were on it at each tick.
pub spec fn patch_after(at_dawn: Plants, history: [Int]) -> Patch {
  ducks = history.last() else return Patch(standing: at_dawn)
  patch_after(at_dawn, history[..history.size - 1]).enduring(ducks)
}

pub fn Patch.enduring(self, ducks: Int) -> Patch {
  var patch = self
  patch.endure(ducks)
  patch
}

// How many ticks have had a crowd since the warning last came on.
pub spec fn crowded_under_warning(at_dawn: Plants, history: [Int]) -> Int {
  ducks = history.last() else return 0
  if not patch_after(at_dawn, history).is_warning() { return 0 }
  crowded_under_warning(at_dawn, history[..history.size - 1]) + (if ducks >= 4 { 1 } else { 0 })
}
