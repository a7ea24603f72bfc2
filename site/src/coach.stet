// What to tell the viewer to do next.
import ./rules/game { Game }

// The advice to pass comes while a ring can still hold a fair cargo.
const tiring_pull = 1900

pub table Advice | text: Str {
  join_in        | "The dolphins are playing. To join in, hold to blow bubbles, and drag to flick a ring."
  load           | "Hold in the shallows to blow bubbles, then drag toward the hoop and let go."
  follow         | "The ring has the air. Follow it down…"
  pass           | "It's tiring! Flick a new ring from right on top of it."
  cheer          | "The hoop is full!"
}

pub fn advice(game: Game, are_dolphins_playing: Bool) -> Advice {
  if game.is_hoop_full() { return :cheer }
  if are_dolphins_playing { return :join_in }

  carrier = game.pool.rings.max_by(ring => ring.silver()) else return :load
  if carrier.silver() == 0 { :load } else if carrier.pull() > tiring_pull { :follow } else { :pass }
}
