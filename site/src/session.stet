// Runs the world. Handlers leave commands for it here, and views read its latest report.
import browser
import gpu
import graphics
import shading { vec2 }
import ./commands { Command, Restart }
import ./report { Report }
import ./world { World }

// A hidden tab gets no frames, so a longer gap than this counts as no more.
const longest_frame_ms = 250.0

const most_pixels = 2_600_000

pub var has_gpu: Bool? = none
pub var latest: Report? = none
pub var shows_heat = false
pub var shows_help = false

// This isn't in the report, since there are no reports while the GPU is lost.
pub var asked_for: Restart? = none

var screen: HTMLCanvasElement? = none
var commands: List<Command> = []

pub fn show_on(canvas: HTMLCanvasElement) { @screen = canvas }

pub fn toggle_heat_view() { @shows_heat = not @shows_heat }

pub fn show_help(is_shown: Bool) { @shows_help = is_shown }

pub fn send(command: Command) { @commands.push(command) }

// The question closes at once, so that the very next key is the game's again.
pub fn answer(command: Command) {
  send(command)
  @asked_for = none
}

// A browser may take its GPU away, as after a long sleep, and then have none for a while.
task find_gpu {
  loop {
    @has_gpu = await gpu.start()
    if @has_gpu == true {
      await gpu.lost()
      @has_gpu = none
    }

    await sleep(2s)
  }
}

// The world keeps nothing on the GPU, so if that's lost the afternoon only waits for it.
task play {
  var world = World.watching(:potatoes)
  var last_frame = await Window.next_frame()
  loop {
    now = await Window.next_frame()
    seconds = F32(min(now - last_frame, longest_frame_ms) / 1000.0)
    last_frame = now
    for command in replace(edit @commands, []) { world.obey(command) }
    @asked_for = world.asked_for

    canvas = @screen else continue
    if @has_gpu != true { continue }

    // The afternoon waits while the player reads.
    if not @shows_help { world.advance(seconds) }
    graphics.resize_to_display(canvas, most_pixels: most_pixels)
    @latest = Report.of(world, vec2(F32(canvas.width), F32(canvas.height)))
    world.draw(canvas, @shows_heat)
  }
}
