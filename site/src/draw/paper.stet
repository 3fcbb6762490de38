// The paper, toned with the colours of the steppe. It never changes, so it's drawn just once.
import graphics as g
import shading { Rgb, Rgba, Vec2, noise, rgb, rgba, smoothstep, vec2 }
import ../palette { Season, paint, stain }
import ../sheet { Sheet, home_radius }

// `ground` has the dry steppe, and its alpha says how much tone there is. `wet_ground` has the
// stain that it makes in the rain, and its alpha says how much of any stain the paper holds fast.
// In `grain`, red is the height of the paper's tooth, green and blue say which way its fibres pull
// water, and alpha is a slow mottle.
pub data Paper {
  sheet: Sheet,
  season: Season,
  ground: g.Texture,
  wet_ground: g.Texture,
  grain: g.Texture,
}

const floor_stain: Rgb = rgb(0, 0.015, 0.05)

pub fn Paper.new(sheet: Sheet, season: Season, pixels_per_metre: F32) -> Paper {
  (width, height) = extent(sheet, pixels_per_metre)
  (grass, earth) = (paint(season.grass), paint(season.earth))

  grain = g.create_writable_texture(width, height, format: :rgba8)
  grain.fill((x, y) => grain_at(place_of(x, y, sheet, pixels_per_metre), pixels_per_metre))

  ground = g.create_writable_texture(width, height, format: :rgba8)
  ground.fill((x, y) => {
    (at, texture) = (place_of(x, y, sheet, pixels_per_metre), grain.load(x, y))
    brushing = noise(at.rotate(vec2(0.97, 0.24)) * vec2(0.35, 2.6) + texture.gb())
    colour = grass.mix(earth, smoothstep(0.25, 0.85, texture.a * 0.85 + brushing * 0.2))
    (colour * (1 - tufts_at(at) * 0.13)).with_alpha(tone_at(at, sheet, texture, brushing))
  })

  Paper { sheet, season, ground, wet_ground: wet_ground(sheet, season), grain }
}

// It's deepest around the flower, to set it off, and thins out toward the corners.
fn wet_ground(sheet: Sheet, season: Season) -> g.Texture {
  (width, height) = extent(sheet, 6)
  (deep, thin) = (stain(season.wet_grass), stain(season.wet_earth))
  texture = g.create_writable_texture(width, height)
  texture.fill((x, y) => {
    at = place_of(x, y, sheet, 6)
    out = (at / sheet.size).length() * 2 + (clouds(at * 0.14 + 9) - 0.5) * 1.3
    strength = 0.3 + 0.55 * smoothstep(1.5, 0.6, out)
    held_fast = 0.14 + 0.26 * smoothstep(0.35, 0.65, clouds(at * 0.2 - 20))
    (deep.mix(thin, smoothstep(0.6, 1.2, out)) * strength).with_alpha(held_fast)
  })

  texture
}

// Wet colour is partly free to run, and partly held fast by the paper.
pub data Stain { loose: Rgb, fast: Rgb }

// All the colour at one place, from the ground and from the `strokes` over it. Less of the ground's
// comes loose, or it would muddy the petals.
pub fn Paper.stain_at(self, at: Vec2, strokes: Rgba) -> Stain {
  uv = @sheet.uv(at)
  (wet, bare) = (@wet_ground.sample(uv), @ground.sample(uv).a * (1 - strokes.a))
  steppe = wet.rgb() * bare.powi(3)
  floor = floor_stain * smoothstep(home_radius + 0.2, home_radius, at.length())
  loose = (strokes.rgb() + steppe * 0.6 + floor) * (1 - wet.a)
  Stain { loose, fast: strokes.rgb() + steppe + floor - loose }
}

// How many pixels, or cells, it takes to cover the sheet.
pub fn extent(sheet: Sheet, per_metre: F32) -> (g.Extent, g.Extent) {
  size = sheet.size * per_metre + 0.5
  (size.x.to_int_clamped(1, 4096), size.y.to_int_clamped(1, 4096))
}

// The middle of one of those pixels or cells.
pub fn place_of(x: Int, y: Int, sheet: Sheet, per_metre: F32) -> Vec2 {
  (vec2(F32(x), F32(y)) + 0.5) / per_metre - sheet.size / 2
}

// Noise at three scales. Rotating by a long vector also scales, and hides the noise's grid.
pub fn clouds(at: Vec2) -> F32 {
  noise(at.rotate(vec2(0.8, 0.6))) * 0.55
    + noise(at.rotate(vec2(1.1, -1.9)) + 7) * 0.29
    + noise(at.rotate(vec2(-4.3, 2.1)) + 19) * 0.16
}

fn grain_at(at: Vec2, pixels_per_metre: F32) -> Rgba {
  // A tooth finer than the pixels would only be static.
  fine = at * min(pixels_per_metre * 0.42, 15)
  tooth = noise(fine.rotate(vec2(0.8, 0.6))) * 0.6 + noise(fine.rotate(vec2(0.6, -1.6))) * 0.4
  rgba(tooth, clouds(at * 3.4 + 31), clouds(at * 3.4 - 57), clouds(at * 0.13 + 5))
}

// The tone stops short of the paper's edge, and of the circle that the yurt has kept from the sun.
fn tone_at(at: Vec2, sheet: Sheet, grain: Rgba, brushing: F32) -> F32 {
  margin = sheet.depth_of(at) + (clouds(at * 0.5) + brushing * 0.5 + grain.r * 0.3) * 0.7
  outside_home = at.length() - home_radius + (grain.g + grain.r * 0.5 - 0.75) * 0.2
  smoothstep(1.1, 1.22, margin) * (0.1 + 0.9 * smoothstep(-0.08, 0.04, outside_home))
}

// Short upright flecks of grass, which grow in drifts.
fn tufts_at(at: Vec2) -> F32 {
  blades = noise(vec2(at.x * 13 + at.y * 3, at.y * 2.8))
  smoothstep(0.62, 0.9, blades) * smoothstep(0.52, 0.72, clouds(at * 0.7 + 40))
}
