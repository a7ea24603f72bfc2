// What to tell the viewer to do next.
import ./rules/game { Game }
import ./rules/ring { Ring }
import ./rules/warning { does_ring_warn }

// The advice to pass comes while a ring can still hold a fair cargo.
const tiring_pull = 1900

pub table Advice | takes_breath: Bool | takes_flick: Bool | text: Str {
  join_in        | true               | true              | "The dolphins are playing. To join in, hold to blow bubbles, and drag to flick a ring."
  load           | true               | true              | "Hold in the shallows to blow bubbles, then drag toward the hoop and let go."
  breathe        | true               | true              | "Hold to blow bubbles at the marked spot, then drag from above it to the hoop."
  gather         | false              | true              | "Drag from just above the silver air toward the hoop, and let go."
  follow         | false              | false             | "The ring has the air. Follow it down…"
  pass           | false              | true              | "It's tiring! Flick a new ring from right on top of it."
  watch          | false              | false             | "That was your last ring. See where it goes…"
  cheer          | false              | false             | "The hoop is full!"
}

pub fn advice(game: Game, are_dolphins_playing: Bool) -> Advice {
  // It never suggests what the viewer has run out of.
  claim if game.trial is not none and result.takes_breath { game.pool.tally.blown < 100 }
  claim if game.trial is some(rules) and result.takes_flick { game.pool.flicks < rules.flicks }

  // A circle on the best cargo calls for a pass, unless the open pool has other news.
  claim if game.can_flick() and is_best_cargo_circled(game.pool.rings) {
    result == :pass or (game.trial is none and (game.is_hoop_full() or are_dolphins_playing))
  }

  if game.trial is not none { return advice_in_trial(game) }
  if game.is_hoop_full() { return :cheer }
  if are_dolphins_playing { return :join_in }
  advice_on_cargo(game) else :load
}

spec fn is_best_cargo_circled(rings: [Ring]) -> Bool {
  any index, ring in rings {
    ring.silver() > 0
      and does_ring_warn(rings, index)
      and every other in rings { other.silver() <= ring.silver() }
  }
}

// A trial's hoop stays full, and more air still counts, so a cheer doesn't take the place of
// advice.
fn advice_in_trial(game: Game) -> Advice {
  if not game.can_flick() {
    return if game.is_hoop_full() { :cheer } else { :watch }
  }

  advice_on_cargo(game) else (if game.breath() == 0 { :gather } else { :breathe })
}

fn advice_on_cargo(game: Game) -> Advice? {
  rings = game.pool.rings
  carrier = try rings.max_by(ring => ring.silver())
  if carrier.silver() == 0 { return none }

  // Several rings may tie for the most silver.
  for index, ring in rings {
    if ring.silver() == carrier.silver() and does_ring_warn(rings, index) { return :pass }
  }

  if carrier.pull() > tiring_pull { :follow } else { :pass }
}
