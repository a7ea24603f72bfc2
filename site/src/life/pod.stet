// A mother dolphin and her calf, who play whenever the viewer doesn't. They only watch a trial.
import ../rules/game { Game }
import ./calf { Calf }
import ./dolphin { Dolphin }
import ./mother { Mother }

// They take their turn once the viewer has been still for this long.
const steps_of_patience = 900

pub type Pod { pub readonly mother: Mother, pub readonly calf: Calf, steps_to_wait: Size = 0 }

pub fn Pod.new() -> Pod { Pod { mother: Mother(), calf: Calf() } }

pub fn Pod.bodies(self) -> [Dolphin; 2] { [@mother.body, @calf.body] }

pub fn Pod.make_way(edit self) { @steps_to_wait = steps_of_patience }

pub fn Pod.is_playing(self) -> Bool { @steps_to_wait == 0 }

pub fn Pod.celebrate(edit self) { @mother.wants_to_leap = true }

pub fn Pod.step(edit self, edit game: Game) {
  claim game.pool.tally.follows(old game.pool.tally)
  claim if old game.trial is not none { identical(game, old game) }

  if game.trial is none { @steps_to_wait = max(@steps_to_wait - 1, 0) } else { @make_way() }
  @mother.step(edit game, @is_playing())
  @calf.step(edit game, @mother, @is_playing())
}
