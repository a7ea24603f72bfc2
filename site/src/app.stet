import browser
import ./controls
import ./hud
import ./session

view Page() {
  <main class="dark" on.keydown={controls.press_key(event)}>
    <canvas
      role="img"
      aria-label="A slice through a dolphin's pool. Hold still to blow bubbles, and drag to flick a ring that carries them down to the hoop."
      on.mount={session.show_on(element)}
      on.pointerdown={session.press(event)}
      on.pointermove={session.drag(event)}
      on.pointerup={session.release(event)}
      on.pointercancel={session.cancel_press()}
    ></canvas>
    if session.has_gpu == false {
      <p class="no-gpu">"This pool needs a browser that has WebGPU."</p>
    } else {
      <hud.Scoreboard/>
      <controls.Toolbar/>
      <hud.Captions/>
    }
  </main>
}
