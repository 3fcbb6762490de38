// The paint box. Colours are kept as CSS writes them, and not as amounts of light, since they then
// mix more as paint does. The last pass converts them.
import shading { Rgb }
import ./brush { Pigment }

// The steppe is in two dusty colours while it's dry, and in two deep ones once it has been soaked.
pub table Season | title: Str    | grass: u32 | earth: u32 | wet_grass: u32 | wet_earth: u32 {
  summer         | "Late summer" | 0x97a58c   | 0xb7ad88   | 0x4a8cb4       | 0x7ab08a
  autumn         | "Autumn"      | 0xbf9c6c   | 0xae8e70   | 0x7670ac       | 0xc98a78
  spring         | "Spring"      | 0x8fa8a0   | 0xa4b390   | 0x52a8bc       | 0x9fc270
}

pub fn Season.next(self) -> Season { Season.all[(Int(self) + 1) % Season.all.size] }

pub table dry_colour(pigment: Pigment) -> u32 {
  :dust       => 0x5d5646
  :horsehair  => 0x33282c
  :cream      => 0xfbf3dc
  :ivory      => 0xf6dcb4
  :orange     => 0xe8681f
  :willow     => 0x8a4038
  :indigo     => 0x3b4f86
  :madder     => 0xbd3440
  :saffron    => 0xf0b02c
  :turquoise  => 0x2f9a9c
  :child_pink => 0xe8558c
  :dog_blue   => 0x4a7fd0
}

// What the rain brings out of each one. The felts have kept the colours of the season's flowers.
pub table wet_colour(pigment: Pigment, season: Season) -> u32 {
  :dust       | _       => 0x8a8478
  :horsehair  | :spring => 0x0e2a58
  :horsehair  | _       => 0x14123c
  :cream      | :summer => 0xf7e296
  :cream      | :autumn => 0xf7cf7a
  :cream      | :spring => 0xf7d8d8
  :ivory      | :summer => 0xf7bca8
  :ivory      | :autumn => 0xf59a62
  :ivory      | :spring => 0xf0a0c0
  :orange     | _       => 0xf74c0a
  :willow     | _       => 0xb42848
  :indigo     | _       => 0x2c48a8
  :madder     | _       => 0xd81c48
  :saffron    | _       => 0xf7b010
  :turquoise  | _       => 0x18a8b4
  :child_pink | _       => 0xf03890
  :dog_blue   | _       => 0x3878e0
}

// How much of each colour of light a glaze has to take out of the paper, to look like this.
pub fn stain(hex: u32) -> Rgb { (paper_white / paint(hex)).map(ratio => max(ratio.ln(), 0)) }

pub fn paint(hex: u32) -> Rgb {
  Rgb { r: F32((hex >> 16) & 255), g: F32((hex >> 8) & 255), b: F32(hex & 255) } / 255
}

pub const paper_white: Rgb = paint(0xf7f1e3)

pub fn to_light(colour: Rgb) -> Rgb {
  colour.map(level => ((max(level, 0) + 0.055) / 1.055).pow(2.4))
}
