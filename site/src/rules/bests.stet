// The best day that the player has had on each hillside.
import json { Json }
import ./hills { Hill }
import ./tally { Score }

pub data Bests { by_hill: Map<Text, Score> = Map() }
pub Bests is Json

pub fn Bests.on(self, hill: Hill) -> Score? { @by_hill.get(hill.name) }

// Keeps the score if it's the best so far, and says whether it is. A day with no star isn't kept.
pub fn Bests.offer(edit self, hill: Hill, score: Score) -> Bool {
  // No day, however it goes, takes away a star that has been won.
  claim every name, best in old @by_hill { (@by_hill.get(name)?.stars() else 0) >= best.stars() }
  claim (@on(hill)?.stars() else 0) >= score.stars()

  if score.stars() == 0 { return false }
  if @on(hill) is some(best) and not is_better(score, best) { return false }
  @by_hill[hill.name] = score
  true
}

fn is_better(score: Score, other: Score) -> Bool {
  if score.stars() != other.stars() { return score.stars() > other.stars() }
  score.weeds_percent + score.rice_percent > other.weeds_percent + other.rice_percent
}
