import shading { vec2 }
import ../rules/air { Air }
import ../rules/fixtures { down, load }
import ../rules/pool { Pool, WhirlId }
import ../rules/ring { Flick }

test "whichever rings are loaded, each one that stays keeps a set of threads" (
  are_loaded: [Bool; 30],
) {
  var pool = Pool(), owners: List<Int?> = List.filled(rings_with_threads, none)
  for index, is_loaded in are_loaded {
    pool.flick(Flick { at: vec2(0, 4), heading: down })
    _ = take_slot(edit owners, pool.rings[index], pool.rings)
    expect pool.rings.all(it => it.is_sent_away or owners.has(it.number))
    if is_loaded {
      load(edit pool, WhirlId { ring: index, side: 0 }, Air { silver: 1 })
    }
  }
}
