// The storm as it's seen: its cloud, its shadow, and the drops that fall and splash.
import gpu
import graphics as g
import math { pi }
import shading { Quad, Rgb, Vec2, direction, noise, rgb, saturate, smoothstep, vec2, white }
import ../camp { Camp }
import ../palette { paint }
import ../storm { Drop, beats_to_cross }
import ./depths
import ./sketch { Sketch }

const beats_to_fall = 12
const beats_to_splash = 14

// The middle and the radius of each of the cloud's curls, from back to front.
const curls: [(Vec2, F32); 8] = [
  (vec2(-2.2, -0.36), 0.2),
  (vec2(-1.8, -0.26), 0.33),
  (vec2(-0.25, 0.55), 0.8),
  (vec2(0.8, 0.3), 0.6),
  (vec2(-1.2, 0), 0.58),
  (vec2(1.4, -0.2), 0.42),
  (vec2(0.5, -0.3), 0.55),
  (vec2(-0.45, -0.3), 0.52),
]

// The cloud swells a little as the carts fill. As it crosses it swells far more, and two others
// come out from behind it, to make a bank across the rain.
pub fn add_cloud(edit sketch: Sketch, camp: Camp) {
  (wind, swelling) = (camp.storm.wind(), smoothstep(0, 0.55, camp.exact_beat() / beats_to_cross))
  bob = vec2(0, (camp.seconds() * 0.9).sin() * 0.1)

  // It draws ahead as it grows, so that it has still gone by the time the rain has passed.
  at = camp.cloud_at() + bob + wind * (swelling * 3)
  size = 1 + camp.progress() * 0.3 + swelling * 1.7

  if not camp.is_packed() {
    return add_curls(edit sketch, camp, at, size, depths.waiting_cloud)
  }

  aside = wind.perpendicular() * (camp.storm.span(wind.perpendicular()) * 0.26 * swelling)
  (farthest, middle) = (at - aside - wind * (swelling * 2), at + aside - wind * swelling)
  add_curls(edit sketch, camp, farthest, size * 0.7, depths.farthest_cloud)
  add_curls(edit sketch, camp, middle, size * 0.75, depths.middle_cloud)
  add_curls(edit sketch, camp, at, size, depths.nearest_cloud)
}

// A cloud is curled, like those on a painted chest.
fn add_curls(edit sketch: Sketch, camp: Camp, middle: Vec2, size: F32, depth: F32) {
  sketch.stand_at(middle, facing: if camp.storm.wind().x < 0 { -1 } else { 1 }, size: size)
  sketch.depth = depth
  for k, (at, radius) in curls {
    sketch.depth += 1
    sketch.disc(at, radius, paint(0x4c5884).mix(paint(0x8494b8), F32(k) / 7))
    add_curl(edit sketch, at, radius * 0.78, F32(k) * 2 + camp.seconds() * 0.25)
  }
}

fn add_curl(edit sketch: Sketch, middle: Vec2, radius: F32, turn: F32) {
  var from = middle
  for k in 1..=36 {
    along = F32(k) / 36
    to = middle + direction(turn + along * 3.3 * pi) * (radius * along.pow(0.8))
    sketch.stroke(from, to, 0.028, paint(0xdfe6f2))
    from = to
  }
}

// The storm's shadow, which lies across the wind. It's only a change in the light, and stains
// nothing.
pub data Gloom { wind: Vec2, middle: F32, strength: F32, drift: Vec2 }

pub fn Gloom.new(camp: Camp) -> Gloom {
  wind = camp.storm.wind()
  middle = camp.storm.middle(camp.exact_beat())
  Gloom {
    wind,
    middle,
    strength: 0.55 + camp.progress() * 0.45,
    drift: direction(camp.seconds() * 0.01) * 6,
  }
}

pub fn Gloom.light_at(self, at: Vec2) -> Rgb {
  billow = noise(at * 0.2 + @drift) * 5 + noise(at * 0.55 - @drift) * 2
  white.mix(
    rgb(0.85, 0.87, 0.96),
    smoothstep(18, 8, (at.dot(@wind) - @middle).abs() + billow) * @strength,
  )
}

// `age` runs from -1 to 0 as the drop falls, and then to 1 as its ripple spreads.
data Raindrop { drop: Drop, age: F32 }

// These are the very drops that wet the paper.
pub fn draw_rain(edit pass: g.RenderPass, camp: Camp) {
  if not camp.is_packed() { return }
  var seen = List<Raindrop>()
  for beat in camp.beat() - beats_to_splash + 1..=camp.beat() + beats_to_fall {
    since = camp.exact_beat() - F32(beat)
    age = since / F32(if since < 0 { beats_to_fall } else { beats_to_splash })
    for drop in camp.storm.drops(beat) { seen.push(Raindrop { drop, age }) }
  }

  if seen.is_empty() { return }
  fall = camp.storm.wind() * 3.5 + vec2(0, 7)
  pass.draw_quads(
    gpu.Buffer.of(seen),
    :alpha,
    raindrop => raindrop.quad(fall),
    (pixel, raindrop) => rgb(0.85, 0.92, 1).with_alpha(raindrop.coverage(pixel.uv)),
  )
}

fn Raindrop.quad(self, fall: Vec2) -> Quad {
  if @age >= 0 { return Quad.square(@drop.at, 0.2 + @drop.radius * 0.4) }
  Quad.stroke(@drop.at + fall * (@age - 0.24), @drop.at + fall * @age, 0.045)
}

fn Raindrop.coverage(self, uv: Vec2) -> F32 {
  if @age < 0 {
    return smoothstep(0.5, 0, (uv.y - 0.5).abs()) * uv.x * saturate(1 + @age) * 0.8
  }

  ring = smoothstep(0.09, 0, ((uv - 0.5).length() * 2.3 - @age.sqrt()).abs())
  ring * saturate(1 - @age) * 0.5
}
