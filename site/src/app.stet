// The page. It moves the world on at each frame, and has it drawn.
import browser
import gpu
import graphics
import ./world { World }

// A hidden tab gets no frames, so a longer gap than this counts as no more.
const longest_frame_ms = 250.0

const most_pixels = 2_600_000

var screen: HTMLCanvasElement? = none
var has_gpu: Bool? = none

// A browser may take its GPU away, as after a long sleep, and then have none for a while.
task find_gpu {
  loop {
    @has_gpu = await gpu.start()
    if @has_gpu == true {
      await gpu.lost()
      @has_gpu = none
    }

    await sleep(2s)
  }
}

// The world keeps nothing on the GPU, so if that's lost the afternoon only waits for it.
task play {
  var world = World.new(:potatoes)
  var last_frame = await Window.next_frame()
  loop {
    now = await Window.next_frame()
    seconds = F32(min(now - last_frame, longest_frame_ms) / 1000.0)
    last_frame = now
    canvas = @screen else continue
    if @has_gpu != true { continue }

    graphics.resize_to_display(canvas, most_pixels: most_pixels)
    world.advance(seconds)
    world.draw(canvas)
  }
}

view Page() {
  <main>
    <canvas
      role="img"
      aria-label="A camp by a lake, where a satellite dish lined with foil throws sunlight on dinner."
      on.mount={@screen = element}
    ></canvas>
    if @has_gpu == false {
      <p role="alert">"This page needs a browser that has WebGPU."</p>
    }
  </main>
}
