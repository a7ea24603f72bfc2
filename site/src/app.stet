import browser
import widgets/dialog
import ./controls
import ./double_click
import ./frames
import ./hud
import ./pointer
import ./results
import ./rules/game { Game }
import ./rules/gathering
import ./rules/motion
import ./rules/outcome
import ./rules/pool { Pool }
import ./rules/ring_motion
import ./session
import ./visit { Visit }
import ./world { World }
import ./zoom

// Once the page has loaded, only Start over begins a new game, other than a trial's first.
claim never uses Pool.new except [Game.new]
claim never uses Game.new except [World.new]
claim never uses World.new except [Visit.new, Visit.begin, World.start_over]
claim never uses Visit.new except [session.first_visit]
claim never uses World.start_over except [controls.start_over]

// A score is never wiped unless the viewer has said yes to that very click.
claim before World.start_over(ending) {
  ending.game.pool.tally.score == 0 or dialog.confirm returned true
}

// Nothing goes around the claims on when air may come in, travel, be passed, score or leave.
claim never uses Pool.blow except [Game.blow, Game.leak_from_jars]
claim never uses Pool.take_back except [Game.breathe_in]
claim never uses Game.breathe_in except [Visit.breathe_in]
claim never uses Pool.release except [gathering.step]
claim never uses Pool.move_bubble except [Game.step]
claim never uses Pool.move_whirl except [Game.step]
claim never uses Pool.move_whirl except [ring_motion.step]
claim never uses Pool.merge except [Game.step]
claim never uses Pool.split except [Game.step]
claim never uses Pool.feed except [Game.step]
claim never uses Pool.surface except [motion.step]

// Nothing goes around the claims on how fast a ring fades.
claim never uses Pool.fade except [Game.step]
claim never uses Game.step except [World.step]
claim never uses World.step except [Visit.step]

// Only the end of a trial makes a result, and no other is recorded.
claim never uses outcome.outcome_of except [Visit.finish]
claim never uses results.record except [session.record_any_result]

view Page() {
  <main
    class="dark"
    class.zoomed-in={zoom.is_zoomed_in}
    on.keydown={controls.press_key(event)}
    on.mount={double_click.note_closing_clicks(element)}
  >
    <canvas
      id="pool"
      tabindex="-1"
      role="img"
      aria-label="A slice through a dolphin's pool. Hold still to blow bubbles, and drag to flick a ring that carries them down to the hoop."
      on.mount={frames.show_on(element)}
      on.pointerdown={pointer.press(event)}
      on.pointermove={pointer.drag(event)}
      on.pointerup={pointer.release(event)}
      on.pointercancel={pointer.cancel(event)}
      on.contextmenu={event.prevent_default()}
    ></canvas>
    if frames.has_gpu == false {
      <p class="no-gpu">"This pool needs a browser that has WebGPU."</p>
    } else {
      <div class="sky">
        <hud.Scoreboard/>
        if session.visit.outcome is none { <hud.Advice/> }
        <controls.Toolbar/>
      </div>
      <controls.BreatheIn/>
      <controls.Overlays/>
      <hud.CountOfAir/>
    }
    <dialog.ConfirmDialog/>
  </main>
}
