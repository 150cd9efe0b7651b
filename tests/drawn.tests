// Kinds of scene, for tests that take them as generated parameters.

import ../picture { Channel }
import ./calls { Restored }
import ./helpers { Tenths }
import ./judging { expect_floor_restored, expect_school_restored }
import ./scenes { Floor, Photo, Scene, Sea, Stretch, clear_water, lagoon, river_mouth, sand_flat }

pub table Waters | sea: Sea {
  blue           | lagoon
  clear          | clear_water
  murky          | river_mouth
}

pub table Ground | floor: Floor {
  even_sand      | :sand(0.0)
  sand           | :sand(0.1)
  rippled_sand   | :sand(0.25)
  coral          | :coral
}

pub table Span | nearest: F64 | farthest: F64 {
  short        | 1.0          | 4.0
  middle       | 1.5          | 12.0
  long         | 1.5          | 25.0
}

pub table ShadowShare | share: F64 {
  light               | 0.05
  usual               | 0.1
  heavy               | 0.3
}

pub table ShadowLight | reflected: F64 {
  black               | 0.0
  deep                | 0.01
  dim                 | 0.03
  gray                | 0.05
}

// A floor of sand or coral, in any of the waters, with any of the spans and shadows above.
pub data Reef {
  waters: Waters,
  ground: Ground,
  span: Span,
  shade: ShadowShare,
  shadow_light: ShadowLight,
  has_perspective: Bool,
  seed: u32,
}

pub fn Reef.scene(self, shaded: Stretch) -> Scene {
  Scene {
    ..sand_flat,
    sea: @waters.sea,
    floor: @ground.floor,
    nearest: @span.nearest,
    farthest: @span.farthest,
    shadow: @shadow_light.reflected,
    shadow_share: @shade.share,
    has_perspective: @has_perspective,
    seed: @seed,
    shaded,
  }
}

pub fn Span.at(self, tenths: Tenths) -> F64 {
  @nearest + (@farthest - @nearest) * F64(tenths) / 10.0
}

// How far off any fish may be. Coral's random colors don't quite average out at each range. And
// where it has no shadows, far dark coral fades until it looks just like them, so the shadow rule
// can't tell.
table tolerance(ground: Ground, is_partly_bare: Bool, span: Span) -> F64 {
  :coral | false | _     => 0.08
  :coral | true  | :long => 0.3
  :coral | true  | _     => 0.1
  _      | _     | _     => 0.05
}

pub fn Reef.expect_restored(self, scene: Scene, photo: Photo, result: Restored) {
  expect_floor_restored(photo, result, scene.shadow)
  expect_school_restored(scene, result, tolerance(@ground, scene.shaded != :everywhere, @span))
}

// A small floor of sand, whose own colors hardly sway the fit, for a test to place where it likes.
pub data SandFloor { waters: Waters, shadow_light: ShadowLight, seed: u32 }

pub fn SandFloor.scene(self, nearest: F64, farthest: F64) -> Scene {
  Scene {
    ..sand_flat,
    sea: @waters.sea,
    shadow: @shadow_light.reflected,
    seed: @seed,
    size: 24_000,
    nearest,
    farthest,
  }
}

// How large a fish in front is. Of one that's middling, under 100 pixels are left without the
// strays.
pub type FishSize = absent | middling(Tenths) | large

// Sand whose true signal is known, for a test to make as faint as it likes.
pub data FaintSand {
  waters: Waters,
  weakest: Channel,
  shade: ShadowShare,
  fish: FishSize,
  seed: u32,
}

pub fn FaintSand.scene(self, nearest: F64) -> Scene {
  Scene {
    floor: :sand(0.1),
    sea: @waters.sea.hardest_on(@weakest),
    shadow_share: @shade.share,
    seed: @seed,
    size: 24_000,
    nearest,
    farthest: nearest + 6.0,
  }
}

// A fish in front is far brighter than the floor, but tells nothing of the water.
pub fn FaintSand.photograph(self, scene: Scene) -> Photo {
  (share_of_distance, size) = match @fish {
    :absent => (1.0, 0)
    :middling(tenths) => (0.6, 495 + 9 * tenths)
    :large => (0.25, 2400)
  }

  scene.photograph_with_fish().followed_by(scene.fish(share_of_distance * scene.nearest, size))
}

// Returns the scene that begins where its weakest channel is this many times the noise floor.
pub fn FaintSand.faded_to(self, times: F64) -> Scene {
  near = @scene(1.0)
  fade_rate = near.sea.get(@weakest).fade_rate
  @scene((near.sand_signal(@weakest, 0.0) / (times * 0.004)).ln() / fade_rate)
}

// The distances that a map might give to open water.
pub table OpenWaterMapping | distance: F64 | scatter: F64 {
  near_clamp               | 200.0         | 0.0
  far_clamp                | 65_535.0      | 0.0
  scattered                | 200.0         | 1800.0
}

// How much open water's brightness varies, in fortieths of the veil's. That's up to a half.
type Unevenness = Int where 0 <= it <= 20

// Open water, of which up to a tenth is a diver. It's lit around the veil's brightness, or above
// it.
pub data OpenWater {
  mapping: OpenWaterMapping,
  unevenness: Unevenness,
  is_centered: Bool,
  diver_percent: Tenths,
}

pub fn OpenWater.behind(self, scene: Scene) -> Photo {
  variation = F64(@unevenness) / 40.0
  dimmest = if @is_centered { 1.0 - variation / 2.0 } else { 1.0 }
  scene.open_water(
    @mapping.distance,
    @mapping.scatter,
    dimmest,
    dimmest + variation,
    @diver_percent,
  )
}
