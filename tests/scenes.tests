// Makes photographs whose true colors are known. It shares no arithmetic with the library.

import random
import ../picture { Channel, Rgb }
import ../water { Veil, Water, WaterChannel }

// What the water really does to one channel.
pub data Optics { veil_level: F64, veil_rate: F64, fade_rate: F64 }

pub data Sea { red: Optics, green: Optics, blue: Optics }

pub fn Sea.get(self, channel: Channel) -> Optics {
  match channel {
    :red => @red
    :green => @green
    :blue => @blue
  }
}

// Returns this water with its channels turned round, so that `channel` fares as red did.
pub fn Sea.hardest_on(self, channel: Channel) -> Sea {
  match channel {
    :red => self
    :green => Sea { red: @blue, green: @red, blue: @green }
    :blue => Sea { red: @green, green: @blue, blue: @red }
  }
}

// Returns this water as a caller would give it to `apply`, with a reach of 20 m.
pub fn Sea.given(self) -> Water {
  Water { red: @red.given(), green: @green.given(), blue: @blue.given(), reach: 20.0 }
}

fn Optics.given(self) -> WaterChannel {
  WaterChannel {
    veil: Veil { level: F32(@veil_level), rate: F32(@veil_rate) },
    fade_rate: F32(@fade_rate),
  }
}

pub const lagoon = Sea {
  red: Optics { veil_level: 0.03, veil_rate: 0.3, fade_rate: 0.4 },
  green: Optics { veil_level: 0.2, veil_rate: 0.15, fade_rate: 0.1 },
  blue: Optics { veil_level: 0.35, veil_rate: 0.12, fade_rate: 0.07 },
}

pub const lagoon_water = lagoon.given()

pub const clear_water = Sea {
  red: Optics { veil_level: 0.02, veil_rate: 0.25, fade_rate: 0.3 },
  green: Optics { veil_level: 0.12, veil_rate: 0.1, fade_rate: 0.07 },
  blue: Optics { veil_level: 0.25, veil_rate: 0.08, fade_rate: 0.04 },
}

pub const river_mouth = Sea {
  red: Optics { veil_level: 0.08, veil_rate: 0.5, fade_rate: 0.6 },
  green: Optics { veil_level: 0.3, veil_rate: 0.35, fade_rate: 0.25 },
  blue: Optics { veil_level: 0.25, veil_rate: 0.4, fade_rate: 0.3 },
}

pub type Floor =
  // Each channel of each pixel is drawn from 0.1 to 0.7.
  | coral
  // Each pixel is one of `garden_colors`, times a number from 0.6 to 1.4.
  | garden
  // White sand, whose brightness varies by up to this share.
  | sand(F64)
  // This share is white sand, and the rest is dark coral.
  | mixed(F64)

const sand_color = (0.6, 0.57, 0.48)

const garden_colors = [
  (0.45, 0.3, 0.18),
  (0.4, 0.38, 0.12),
  (0.3, 0.15, 0.3),
  (0.15, 0.3, 0.16),
  (0.5, 0.25, 0.25),
  (0.25, 0.2, 0.12),
]

// The distances at which there are shadows.
pub type Stretch = everywhere | nowhere | between(F64, F64) | outside(F64, F64)

pub data Scene {
  sea: Sea = lagoon,
  floor: Floor = :coral,
  nearest: F64 = 1.0,
  farthest: F64 = 12.0,
  size: Size = 12_000,
  // The standard deviation of the camera's noise.
  noise: F64 = 0.001,
  // Scales all that the camera sees, but not its noise. True colors are given as if this were 1.
  light: F64 = 1.0,
  // How much light the shadows reflect.
  shadow: F64 = 0.0,
  // Where the shadows are, and how much of the floor they cover there.
  shaded: Stretch = :everywhere,
  shadow_share: F64 = 0.1,
  // If this is given, their share changes evenly, to this at the farthest distance.
  far_shadow_share: F64? = none,
  // Whether most pixels are near, as on a sea floor. Otherwise each distance has as many.
  has_perspective: Bool = false,
  // Picks the floor's colors, the shadows' places and the noise.
  seed: Int = 7,
  // How far the school of fish goes on behind the reef.
  fish_beyond: F64 = 0.0,
}

pub data Photo { pixels: List<Rgb>, distances: List<F32>, truth: List<Rgb> }

pub fn Photo.followed_by(self, other: Photo) -> Photo {
  Photo {
    pixels: @pixels + other.pixels,
    distances: @distances + other.distances,
    truth: @truth + other.truth,
  }
}

// The pixels go from the nearest distance to the farthest.
pub fn Scene.photograph(self) -> Photo {
  var rng = random.new(@seed), photo = Photo { pixels: [], distances: [], truth: [] }
  for i in 0..@size {
    distance = @distance_at(F64(i) / F64(@size))
    is_shadow = rng.chance(@shadow_share_at(distance)) and @shaded.has(distance)
    (red, green, blue) = if is_shadow {
      (@shadow, @shadow, @shadow)
    } else {
      @floor.color(edit rng)
    }

    photo.truth.push(Rgb { red: F32(red), green: F32(green), blue: F32(blue) })
    photo.distances.push(F32(distance))
    photo.pixels.push(Rgb {
      red: F32(@light * @sea.red.seen(red, distance) + @noise * rng.normal()),
      green: F32(@light * @sea.green.seen(green, distance) + @noise * rng.normal()),
      blue: F32(@light * @sea.blue.seen(blue, distance) + @noise * rng.normal()),
    })
  }

  photo
}

// A fit evens out the floor's own color even if it's wrong, since too much gain can make up for too
// much veil. So each channel of a fish is brighter than the floor in one species, and darker in
// one.
const species = [(0.8, 0.3, 0.05), (0.05, 0.8, 0.3), (0.3, 0.05, 0.8)]

// A fish of each species at each of 25 distances, from the nearest to the farthest. Each is one
// pixel with no noise, so all of its error is the fit's.
pub fn Scene.school(self) -> Photo {
  var photo = Photo { pixels: [], distances: [], truth: [] }
  for step in 0..=24 {
    distance = @nearest + (@farthest + @fish_beyond - @nearest) * F64(step) / 24.0
    for (red, green, blue) in species {
      photo.truth.push(Rgb { red: F32(red), green: F32(green), blue: F32(blue) })
      photo.distances.push(F32(distance))
      photo.pixels.push(Rgb {
        red: F32(@light * @sea.red.seen(red, distance)),
        green: F32(@light * @sea.green.seen(green, distance)),
        blue: F32(@light * @sea.blue.seen(blue, distance)),
      })
    }
  }

  photo
}

pub const orange = Rgb { red: 0.75, green: 0.45, blue: 0.08 }

// One orange fish of `size` pixels, with no noise.
pub fn Scene.fish(self, distance: F64, size: Size = 1) -> Photo {
  color = Rgb {
    red: F32(@light * @sea.red.seen(orange.red, distance)),
    green: F32(@light * @sea.green.seen(orange.green, distance)),
    blue: F32(@light * @sea.blue.seen(orange.blue, distance)),
  }

  Photo {
    pixels: List.filled(size, color),
    distances: List.filled(size, F32(distance)),
    truth: List.filled(size, orange),
  }
}

// An orange fish with no noise, which is a tenth as deep as it's far. If `dark_step` is given, one
// pixel in that many is an eye, a spot or a stripe, which reflects 0.01.
pub fn Scene.big_fish(self, dark_step: Int?, distance: F64 = 2.0, size: Size = 6000) -> Photo {
  var photo = Photo { pixels: [], distances: [], truth: [] }
  for i in 0..size {
    own_distance = distance * (0.95 + 0.1 * F64(i) / F64(size))
    is_dark = dark_step is some(step) and i % step == 0
    color = if is_dark { Rgb { red: 0.01, green: 0.01, blue: 0.01 } } else { orange }
    photo.truth.push(color)
    photo.distances.push(F32(own_distance))
    photo.pixels.push(Rgb {
      red: F32(@light * @sea.red.seen(color.red, own_distance)),
      green: F32(@light * @sea.green.seen(color.green, own_distance)),
      blue: F32(@light * @sea.blue.seen(color.blue, own_distance)),
    })
  }

  photo
}

// One large fish with no shadows on it, and as many pixels as a tenth of the reef.
pub fn Scene.grouper(self, distance: F64) -> Photo {
  (red, green, blue) = species[0]
  color = Rgb {
    red: F32(@light * @sea.red.seen(red, distance)),
    green: F32(@light * @sea.green.seen(green, distance)),
    blue: F32(@light * @sea.blue.seen(blue, distance)),
  }

  Photo {
    pixels: List.filled(@size / 10, color),
    distances: List.filled(@size / 10, F32(distance)),
    truth: List.filled(@size / 10, Rgb { red: F32(red), green: F32(green), blue: F32(blue) }),
  }
}

// The school's pixels come first.
pub fn Scene.photograph_with_fish(self) -> Photo { @school().followed_by(@photograph()) }

// Open water that the map puts from `nearest` to `farthest`, with as many pixels as a third of the
// reef. Its brightness runs from `dimmest` times the veil's to that plus `sunlight`.
pub fn Scene.open_water(
  self,
  nearest: F64,
  farthest: F64,
  sunlight: F64,
  dimmest: F64 = 1.0,
) -> Photo {
  var rng = random.new(@seed + 1), photo = Photo { pixels: [], distances: [], truth: [] }
  for _ in 0..@size / 3 {
    sheen = dimmest + sunlight * rng.float()
    photo.truth.push(Rgb { red: 0.0, green: 0.0, blue: 0.0 })
    photo.distances.push(F32(nearest + (farthest - nearest) * rng.float()))
    photo.pixels.push(Rgb {
      red: F32(@light * @sea.red.veil_level * sheen + @noise * rng.normal()),
      green: F32(@light * @sea.green.veil_level * sheen + @noise * rng.normal()),
      blue: F32(@light * @sea.blue.veil_level * sheen + @noise * rng.normal()),
    })
  }

  photo
}

// Puts a dark diver, who is truly at 10 m, in this many of each 100 pixels. The map misses them.
pub fn Scene.with_diver(self, take photo: Photo, percent: Size) -> Photo {
  diver = @surface(0.02, 10.0, photo.pixels.size)
  for i, edit color in photo.pixels {
    if i % 100 < percent { color = diver[i] }
  }

  photo
}

// Returns `count` pixels of a gray surface at this distance.
pub fn Scene.surface(self, gray: F64, distance: F64, count: Size) -> List<Rgb> {
  var rng = random.new(@seed + 2)
  List.filled_by(count, _ => Rgb {
    red: F32(@light * @sea.red.seen(gray, distance) + @noise * rng.normal()),
    green: F32(@light * @sea.green.seen(gray, distance) + @noise * rng.normal()),
    blue: F32(@light * @sea.blue.seen(gray, distance) + @noise * rng.normal()),
  })
}

// Returns how much of the light of typical sand reaches the camera from this distance.
pub fn Scene.sand_signal(self, channel: Channel, distance: F64) -> F64 {
  color = [sand_color.0, sand_color.1, sand_color.2][Int(channel)]
  @light * color * (-@sea.get(channel).fade_rate * distance).exp()
}

fn Stretch.has(self, distance: F64) -> Bool {
  match self {
    :everywhere => true
    :nowhere => false
    :between(near, far) => near <= distance < far
    :outside(near, far) => not near <= distance < far
  }
}

fn Floor.color(self, edit rng: random.Rng) -> (F64, F64, F64) {
  match self {
    :coral => (0.1 + 0.6 * rng.float(), 0.1 + 0.6 * rng.float(), 0.1 + 0.6 * rng.float())
    :garden => {
      (red, green, blue) = garden_colors[rng.below(garden_colors.size)]
      brightness = 0.6 + 0.8 * rng.float()
      (red * brightness, green * brightness, blue * brightness)
    }
    :sand(variation) => {
      brightness = 1.0 + variation * (2.0 * rng.float() - 1.0)
      (sand_color.0 * brightness, sand_color.1 * brightness, sand_color.2 * brightness)
    }
    :mixed(sand_share) => {
      if rng.chance(sand_share) { return Floor.sand(0.1).color(edit rng) }
      brightness = 0.7 + 0.6 * rng.float()
      (0.14 * brightness, 0.12 * brightness, 0.08 * brightness)
    }
  }
}

fn Scene.shadow_share_at(self, distance: F64) -> F64 {
  far_share = @far_shadow_share else return @shadow_share
  @shadow_share + (far_share - @shadow_share) * (distance - @nearest) / (@farthest - @nearest)
}

fn Scene.distance_at(self, share: F64) -> F64 {
  if @has_perspective { return 1.0 / ((1.0 - share) / @nearest + share / @farthest) }
  @nearest + (@farthest - @nearest) * share
}

pub fn Optics.seen(self, color: F64, distance: F64) -> F64 {
  color * (-@fade_rate * distance).exp() + @veil_level * (1.0 - (-@veil_rate * distance).exp())
}
