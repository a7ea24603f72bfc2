// The page: it passes input to the world, steps it 60 times a second, and draws it on each frame.
import browser
import gpu
import graphics
import ./picture
import ./rules/basin { step_seconds }
import ./world { World }

var screen: HTMLCanvasElement? = none
var has_gpu: Bool? = none

// A browser may take its GPU away, as after a long sleep, and then have none for a while.
task find_gpu {
  loop {
    @has_gpu = await gpu.start()
    if @has_gpu == true {
      await gpu.lost()
      @has_gpu = none
    }

    await sleep(2s)
  }
}

task play {
  run while @has_gpu == true and @screen is some(canvas)

  var world = World(fit(canvas), Random.below(1_000_000))
  var last_frame = await Window.next_frame(), unspent = step_seconds / 4
  loop {
    now = await Window.next_frame()

    // Steps are all the same length. A hidden tab gets no frames, so the gap is limited.
    unspent = min(unspent + F32((now - last_frame) / 1000.0), 4.25 * step_seconds)
    last_frame = now
    world.resize(fit(canvas))
    while unspent >= step_seconds {
      world.step()
      unspent -= step_seconds
    }

    picture.draw(world, canvas)
  }
}

// Sizes the canvas to the window, and returns its width over its height.
fn fit(canvas: HTMLCanvasElement) -> F32 {
  graphics.resize_to_display(canvas, most_pixels: 3_000_000)
  F32(max(canvas.width, 1)) / F32(max(canvas.height, 1))
}

view Page() {
  <main>
    <canvas
      role="img"
      aria-label="A slice through a sunlit pool."
      on.mount={@screen = element}
    ></canvas>
    if @has_gpu == false {
      <p class="no-gpu">"This pool needs a browser that has WebGPU."</p>
    }
  </main>
}
