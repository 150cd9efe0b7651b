// Makes photographs whose true colors are known. It shares no arithmetic with the library.

import random
import ../picture { Channel, Rgb }
import ../water { Veil, Water, WaterChannel }

// Light in double precision, before the camera rounds it.
pub data Color { red: F64, green: F64, blue: F64 }

pub fn Color.new(red: F64, green: F64, blue: F64) -> Color { Color { red, green, blue } }

fn Color.gray(value: F64) -> Color { Color(value, value, value) }

fn Color.times(self, factor: F64) -> Color { Color(@red * factor, @green * factor, @blue * factor) }

fn Color.rounded(self) -> Rgb { Rgb { red: F32(@red), green: F32(@green), blue: F32(@blue) } }

// What the water really does to one channel.
pub data Optics { veil_level: F64, veil_rate: F64, fade_rate: F64 }

pub data Sea { red: Optics, green: Optics, blue: Optics }

pub fn Sea.get(self, channel: Channel) -> Optics {
  match channel {
    :red => @red
    :green => @green
    :blue => @blue
  }
}

// Returns this water with its channels turned round, so that `channel` fares as red did.
pub fn Sea.hardest_on(self, channel: Channel) -> Sea {
  match channel {
    :red => self
    :green => Sea { red: @blue, green: @red, blue: @green }
    :blue => Sea { red: @green, green: @blue, blue: @red }
  }
}

// Returns this water as a caller would give it to `apply`, with a reach of 20 m.
pub fn Sea.given(self) -> Water {
  Water { red: @red.given(), green: @green.given(), blue: @blue.given(), reach: 20.0 }
}

fn Optics.given(self) -> WaterChannel {
  WaterChannel {
    veil: Veil { level: F32(@veil_level), rate: F32(@veil_rate) },
    fade_rate: F32(@fade_rate),
  }
}

pub const lagoon = Sea {
  red: Optics { veil_level: 0.03, veil_rate: 0.3, fade_rate: 0.4 },
  green: Optics { veil_level: 0.2, veil_rate: 0.15, fade_rate: 0.1 },
  blue: Optics { veil_level: 0.35, veil_rate: 0.12, fade_rate: 0.07 },
}

pub const lagoon_water = lagoon.given()

pub const clear_water = Sea {
  red: Optics { veil_level: 0.02, veil_rate: 0.25, fade_rate: 0.3 },
  green: Optics { veil_level: 0.12, veil_rate: 0.1, fade_rate: 0.07 },
  blue: Optics { veil_level: 0.25, veil_rate: 0.08, fade_rate: 0.04 },
}

pub const river_mouth = Sea {
  red: Optics { veil_level: 0.08, veil_rate: 0.5, fade_rate: 0.6 },
  green: Optics { veil_level: 0.3, veil_rate: 0.35, fade_rate: 0.25 },
  blue: Optics { veil_level: 0.25, veil_rate: 0.4, fade_rate: 0.3 },
}

pub type Floor =
  // Each channel of each pixel is drawn from 0.1 to 0.7.
  | coral
  // Each pixel is one of `garden_colors`, times a number from 0.6 to 1.4.
  | garden
  // White sand, whose brightness varies by up to this share.
  | sand(F64)
  // This share is white sand, and the rest is dark coral.
  | mixed(F64)

const sand_color = Color(0.6, 0.57, 0.48)
const dark_coral = Color(0.14, 0.12, 0.08)

const garden_colors = [
  Color(0.45, 0.3, 0.18),
  Color(0.4, 0.38, 0.12),
  Color(0.3, 0.15, 0.3),
  Color(0.15, 0.3, 0.16),
  Color(0.5, 0.25, 0.25),
  Color(0.25, 0.2, 0.12),
]

// The distances at which there are shadows.
pub type Stretch = everywhere | nowhere | between(F64, F64) | outside(F64, F64)

pub data Scene {
  sea: Sea = lagoon,
  floor: Floor = :coral,
  nearest: F64 = 1.0,
  farthest: F64 = 12.0,
  size: Size = 12_000,
  // The standard deviation of the camera's noise.
  noise: F64 = 0.001,
  // Scales all that the camera sees, but not its noise. True colors are given as if this were 1.
  light: F64 = 1.0,
  // How much light the shadows reflect.
  shadow: F64 = 0.0,
  // Where the shadows are, and how much of the floor they cover there.
  shaded: Stretch = :everywhere,
  shadow_share: F64 = 0.1,
  // If this is given, their share changes evenly, to this at the farthest distance.
  far_shadow_share: F64? = none,
  // Whether most pixels are near, as on a sea floor. Otherwise each distance has as many.
  has_perspective: Bool = false,
  // Picks the floor's colors, the shadows' places and the noise.
  seed: Int = 7,
  // How far the school of fish goes on behind the reef.
  fish_beyond: F64 = 0.0,
}

// The reef that most tests start from.
pub const garden = Scene { floor: :garden, size: 60_000, shadow_share: 0.15 }

// Most of its pixels are near, and its shadows aren't quite black.
pub const sea_floor = Scene { farthest: 20.0, size: 30_000, shadow: 0.02, has_perspective: true }

pub const sand_flat = Scene { floor: :sand(0.1), nearest: 1.5, size: 60_000, shadow: 0.01 }
pub const bare_sand = Scene { ..sand_flat, shaded: :nowhere }
pub const shaded_sand = Scene { floor: :sand(0.1), size: 60_000, shadow_share: 0.15 }
pub const wall = Scene { nearest: 10.0, farthest: 10.8, size: 60_000 }

pub data Photo { pixels: List<Rgb>, distances: List<F32>, truth: List<Rgb> }

fn Photo.empty() -> Photo { Photo { pixels: [], distances: [], truth: [] } }

fn Photo.add(edit self, seen: Color, distance: F64, truth: Color) {
  @pixels.push(seen.rounded())
  @distances.push(F32(distance))
  @truth.push(truth.rounded())
}

pub fn Photo.followed_by(self, other: Photo) -> Photo {
  Photo {
    pixels: @pixels + other.pixels,
    distances: @distances + other.distances,
    truth: @truth + other.truth,
  }
}

// Returns the light that reaches the camera from a surface of this color.
fn Scene.seen(self, color: Color, distance: F64) -> Color {
  Color {
    red: @sea.red.seen(color.red, distance),
    green: @sea.green.seen(color.green, distance),
    blue: @sea.blue.seen(color.blue, distance),
  }.times(@light)
}

fn Optics.seen(self, color: F64, distance: F64) -> F64 {
  color * (-@fade_rate * distance).exp() + @veil_level * (1.0 - (-@veil_rate * distance).exp())
}

fn Scene.with_noise(self, seen: Color, edit rng: random.Rng) -> Color {
  Color {
    red: seen.red + @noise * rng.normal(),
    green: seen.green + @noise * rng.normal(),
    blue: seen.blue + @noise * rng.normal(),
  }
}

// The pixels go from the nearest distance to the farthest.
pub fn Scene.photograph(self) -> Photo {
  var rng = random.new(@seed), photo = Photo.empty()
  for i in 0..@size {
    distance = @distance_at(F64(i) / F64(@size))
    is_shadow = rng.chance(@shadow_share_at(distance)) and @shaded.has(distance)
    color = if is_shadow { Color.gray(@shadow) } else { @floor.color(edit rng) }
    photo.add(@with_noise(@seen(color, distance), edit rng), distance, color)
  }

  photo
}

// Only `count` of the pixels have a distance. They're spread evenly, and include the last.
pub fn sparse_garden(count: Size) -> Photo {
  var photo = garden.photograph()
  for i, edit distance in photo.distances {
    if i * count / garden.size == (i + 1) * count / garden.size { distance = 0.0 }
  }

  photo
}

// A fit evens out the floor's own color even if it's wrong, since too much gain can make up for too
// much veil. So each channel of a fish is brighter than the floor in one species, and darker in
// one.
const species = [Color(0.8, 0.3, 0.05), Color(0.05, 0.8, 0.3), Color(0.3, 0.05, 0.8)]

// A fish of each species at each of 25 distances, from the nearest to the farthest. Each is one
// pixel with no noise, so all of its error is the fit's.
pub fn Scene.school(self) -> Photo {
  var photo = Photo.empty()
  for step in 0..=24 {
    distance = @nearest + (@farthest + @fish_beyond - @nearest) * F64(step) / 24.0
    for color in species { photo.add(@seen(color, distance), distance, color) }
  }

  photo
}

const orange = Color(0.75, 0.45, 0.08)

// One fish of `size` pixels, with no noise.
pub fn Scene.fish(self, distance: F64, size: Size = 1, color: Color = orange) -> Photo {
  var photo = Photo.empty()
  for _ in 0..size { photo.add(@seen(color, distance), distance, color) }
  photo
}

// Returns 1,000 fish at 4 m, of which the first `count` have this value in one channel.
pub fn dimmed_school(count: Size, value: F32, channel: Channel = :green) -> Photo {
  var photo = garden.fish(4.0, size: 1000)
  for edit color in photo.pixels[..count] {
    match channel {
      :red => color.red = value
      :green => color.green = value
      :blue => color.blue = value
    }
  }

  photo
}

// An orange fish at each meter from 1 to 12 m.
pub fn Scene.orange_row(self) -> Photo {
  var photo = Photo.empty()
  for meters in 1..=12 { photo.add(@seen(orange, F64(meters)), F64(meters), orange) }
  photo
}

// One pixel of a big fish in this many is dark.
pub const plain: Int? = none
pub const spotted: Int? = 100
pub const striped: Int? = 4

// An orange fish with no noise, which is a tenth as deep as it's far. If `dark_step` is given, one
// pixel in that many is an eye, a spot or a stripe, which reflects 0.01.
pub fn Scene.big_fish(self, dark_step: Int?, distance: F64 = 2.0, size: Size = 6000) -> Photo {
  var photo = Photo.empty()
  for i in 0..size {
    own_distance = distance * (0.95 + 0.1 * F64(i) / F64(size))
    is_dark = dark_step is some(step) and i % step == 0
    color = if is_dark { Color.gray(0.01) } else { orange }
    photo.add(@seen(color, own_distance), own_distance, color)
  }

  photo
}

// One large fish with no shadows on it, and as many pixels as a tenth of the reef.
pub fn Scene.grouper(self, distance: F64) -> Photo { @fish(distance, @size / 10, species[0]) }

// The school's pixels come first.
pub fn Scene.photograph_with_fish(self) -> Photo { @school().followed_by(@photograph()) }

// Open water with as many pixels as a third of the reef. The map puts it at `distance`, or up to
// `scatter` behind that. Its brightness runs from `dimmest` to `brightest` times the veil's. Of
// each 100 pixels, `diver_percent` are a dark diver at 10 m, whom the map misses.
pub fn Scene.open_water(
  self,
  distance: F64 = 200.0,
  scatter: F64 = 0.0,
  dimmest: F64 = 1.0,
  brightest: F64 = 1.0,
  diver_percent: Size = 0,
) -> Photo {
  veil = Color(@sea.red.veil_level, @sea.green.veil_level, @sea.blue.veil_level).times(@light)
  var rng = random.new(@seed + 1), photo = Photo.empty()
  for _ in 0..@size / 3 {
    sheen = dimmest + (brightest - dimmest) * rng.float()
    own_distance = distance + scatter * rng.float()
    photo.add(@with_noise(veil.times(sheen), edit rng), own_distance, Color.gray(0.0))
  }

  for i, color in @surface(0.02, 10.0, photo.pixels.size) {
    if i % 100 < diver_percent { photo.pixels[i] = color }
  }

  photo
}

// Returns `count` pixels of a gray surface at this distance.
pub fn Scene.surface(self, gray: F64, distance: F64, count: Size) -> List<Rgb> {
  var rng = random.new(@seed + 2)
  List.filled_by(count, _ => @with_noise(@seen(Color.gray(gray), distance), edit rng).rounded())
}

// Returns how much of the light of typical sand reaches the camera from this distance.
pub fn Scene.sand_signal(self, channel: Channel, distance: F64) -> F64 {
  color = [sand_color.red, sand_color.green, sand_color.blue][Int(channel)]
  @light * color * (-@sea.get(channel).fade_rate * distance).exp()
}

fn Stretch.has(self, distance: F64) -> Bool {
  match self {
    :everywhere => true
    :nowhere => false
    :between(near, far) => near <= distance < far
    :outside(near, far) => not near <= distance < far
  }
}

fn Floor.color(self, edit rng: random.Rng) -> Color {
  match self {
    :coral => Color(0.1 + 0.6 * rng.float(), 0.1 + 0.6 * rng.float(), 0.1 + 0.6 * rng.float())
    :garden => {
      color = garden_colors[rng.below(garden_colors.size)]
      color.times(0.6 + 0.8 * rng.float())
    }
    :sand(variation) => sand_color.times(1.0 + variation * (2.0 * rng.float() - 1.0))
    :mixed(sand_share) => {
      if rng.chance(sand_share) { return Floor.sand(0.1).color(edit rng) }
      dark_coral.times(0.7 + 0.6 * rng.float())
    }
  }
}

fn Scene.shadow_share_at(self, distance: F64) -> F64 {
  far_share = @far_shadow_share else return @shadow_share
  @shadow_share + (far_share - @shadow_share) * (distance - @nearest) / (@farthest - @nearest)
}

fn Scene.distance_at(self, share: F64) -> F64 {
  if @has_perspective { return 1.0 / ((1.0 - share) / @nearest + share / @farthest) }
  @nearest + (@farthest - @nearest) * share
}
