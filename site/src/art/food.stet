// What food looks like, inside and out, as it goes from raw to cooked to charcoal. Points are
// measured from the middle of the piece.
import shading { Rgb, Vec2, noise, rgb, sin, smoothstep, srgb, vec2 }
import ../rules/shape { Kind }
import ./paint { oval, rough }
import ./readings { Reading }

const golden = srgb(0xc07420)
const brown = srgb(0x5e2c10)
const charcoal = srgb(0x15100e)

data Palette { raw_skin: Rgb, cooked_skin: Rgb, raw: Rgb, cooked: Rgb }

const potato = palette(0xb08a58, 0x8a5a2c, 0xdfe6c6, 0xffcf4e)
const yam = palette(0x9a4a48, 0x6a2c28, 0xf4c8a0, 0xf57a14)
const apple = palette(0xc8302a, 0x8e2c1c, 0xe8f2d0, 0xe6ac4c)
const loaf = palette(0xe6dcc4, 0xb87430, 0xcfc8b8, 0xfae0a0)
const egg = palette(0xe0b890, 0xd0a070, 0xa8b8b0, 0xfffaf0)

const raw_yolk = srgb(0xe86a08)
const set_yolk = srgb(0xffd23c)

fn palette(raw_skin: u32, cooked_skin: u32, raw: u32, cooked: u32) -> Palette {
  Palette {
    raw_skin: srgb(raw_skin),
    cooked_skin: srgb(cooked_skin),
    raw: srgb(raw),
    cooked: srgb(cooked),
  }
}

fn palette_of(kind: Kind) -> Palette {
  match kind {
    :yam => yam
    :apple => apple
    :loaf => loaf
    :egg => egg
    else => potato
  }
}

// The face that a knife would leave, with the skin around it.
pub fn cut_face(kind: Kind, at: Vec2, reading: Reading) -> Rgb {
  colors = palette_of(kind)
  grain = rough(at * 1.3) - 0.5

  // The last of the change comes all at once, so that there's a clear edge to what's done.
  done = reading.cooked * 0.45 + smoothstep(0.9, 0.98, reading.cooked + grain * 0.06) * 0.55
  fluff = 1.0 + grain * (0.1 + done * 0.45)
  flesh = with_heart(kind, at, colors.raw.mix(colors.cooked, done) * fluff, done)
  rind = colors.raw_skin.mix(colors.cooked_skin, reading.cooked)
  browned(flesh.mix(rind, smoothstep(-0.75, -0.5, kind.distance(at))), at, reading)
}

fn with_heart(kind: Kind, at: Vec2, flesh: Rgb, done: F32) -> Rgb {
  match kind {
    :egg =>
      flesh.mix(raw_yolk.mix(set_yolk, done), smoothstep(2.0, 1.8, (at + vec2(0.4, 0.0)).length()))
    :apple => {
      core = smoothstep(0.3, 0.0, oval(at, vec2(0.0, 0.2), vec2(2.0, 2.4)).abs())
      pips = smoothstep(0.1, -0.05, oval(vec2(at.x.abs(), at.y), vec2(0.8, 0.3), vec2(0.4, 0.75)))
      (flesh * (1.0 - core * 0.3)).mix(brown, pips)
    }
    :loaf =>
      flesh * (1.0 - smoothstep(0.68, 0.8, noise(at * vec2(1.2, 1.6))) * (0.06 + done * 0.35))
    else => flesh * (1.0 - smoothstep(0.5, 0.0, (kind.distance(at) + 1.9).abs()) * 0.08)
  }
}

// The outside, shaded so that it looks round.
pub fn skin(kind: Kind, at: Vec2, reading: Reading) -> Rgb {
  colors = palette_of(kind)
  eyes = smoothstep(0.8, 0.9, noise(at * 1.1 + 5.0))
  slashes = if kind == :loaf { smoothstep(0.8, 0.95, sin(at.x * 1.1 + at.y * 0.8)) } else { 0.0 }
  color = colors.raw_skin.mix(colors.cooked_skin, reading.cooked).mix(colors.cooked, slashes * 0.6)
  roundness = 0.45 + smoothstep(0.0, -3.5, kind.distance(at)) * 0.45 - (at.y - at.x * 0.3) * 0.035
  browned(color * (1.0 - eyes * 0.35), at, reading) * (roundness + rough(at * 1.5) * 0.25)
}

// Charcoal is cracked, and while it's hot the cracks glow.
fn browned(color: Rgb, at: Vec2, reading: Reading) -> Rgb {
  charred = reading.charred * (0.85 + noise(at * 1.7) * 0.3)
  cracks = smoothstep(0.06, 0.0, (noise(at * 1.1 + 9.0) - 0.5).abs())
  embers = rgb(0.03, 0.02, 0.02) + rgb(1.3, 0.16, 0.01) * smoothstep(220.0, 650.0, reading.celsius)
  color
    .mix(golden, smoothstep(0.0, 0.22, charred))
    .mix(brown, smoothstep(0.22, 0.5, charred))
    .mix(charcoal + embers * cracks, smoothstep(0.45, 0.7, charred))
}
