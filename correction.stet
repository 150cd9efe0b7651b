// Takes the water out of a picture, once it's known what the water did.

import ./boost { Boosted, Limits, balanced, boost }
import ./picture { Rgb, is_correctable, untouched_mark }
import ./rules {
  due_path, due_value, is_handled, is_possible_balance, is_possible_multiplier, keeps_rules,
}
import ./water { Veil, Water, WaterChannel }
import ./white_balance { WhiteBalance }

// A WaterChannel with its optional taken apart, since that would keep the loop from being
// vectorized.
data ChannelPlan { veil: Veil, fade_rate: F32, is_fade_known: Bool }
  where is_fade_known or fade_rate == 0.0

data Plan { red: ChannelPlan, green: ChannelPlan, blue: ChannelPlan, reach: F32 }

// A channel whose fading isn't known gets a gain of 1.
fn plan_for(water: WaterChannel) -> ChannelPlan {
  ChannelPlan {
    veil: water.veil,
    fade_rate: water.fade_rate else 0.0,
    is_fade_known: water.fade_rate is not none,
  }
}

spec fn ChannelPlan.water(self) -> WaterChannel {
  WaterChannel { veil: @veil, fade_rate: if @is_fade_known { @fade_rate } else { none } }
}

spec fn Plan.water(self) -> Water {
  Water { red: @red.water(), green: @green.water(), blue: @blue.water(), reach: @reach }
}

// Corrects in place each pixel that can be, and writes every byte of the mask.
pub simd fn correct(
  edit pixels: [Rgb],
  distances: [F32],
  edit mask: [u8],
  water: Water,
  limits: Limits,
  balance: WhiteBalance,
) {
  require distances.size == pixels.size, mask.size == pixels.size

  claim if is_possible_balance(balance) {
    every i in 0..pixels.size {
      is_handled((old pixels)[i], pixels[i], mask[i], distances[i], water, limits, balance)
    }
  }

  plan = Plan {
    red: plan_for(water.red),
    green: plan_for(water.green),
    blue: plan_for(water.blue),
    reach: water.reach,
  }

  // The loop is compiled twice, since multiplying by 1 would make a call nearly a tenth slower.
  if balance == white_balance.neutral {
    correct_each(edit pixels, distances, edit mask, plan, limits, none)
  } else {
    correct_each(edit pixels, distances, edit mask, plan, limits, balance)
  }
}

inline fn correct_each(
  edit pixels: [Rgb],
  distances: [F32],
  edit mask: [u8],
  plan: Plan,
  limits: Limits,
  balance: WhiteBalance?,
) {
  require distances.size == pixels.size, mask.size == pixels.size

  spec given = balance else white_balance.neutral
  claim if is_possible_balance(given) {
    every i in 0..pixels.size {
      is_handled((old pixels)[i], pixels[i], mask[i], distances[i], plan.water(), limits, given)
    }
  }

  for i in 0..pixels.size {
    (color, mark) = correct_pixel(pixels[i], distances[i], plan, limits, balance)
    pixels[i] = color
    mask[i] = mark
  }
}

// Returns the pixel's new color, and its byte of the mask.
inline fn correct_pixel(
  color: Rgb,
  distance: F32,
  plan: Plan,
  limits: Limits,
  balance: WhiteBalance?,
) -> (Rgb, u8) {
  spec given = balance else white_balance.neutral
  claim if is_possible_balance(given) {
    is_handled(color, result.0, result.1, distance, plan.water(), limits, given)
  }

  red = correct_channel(color.red, distance, plan.red, plan.reach, limits, balance?.red)
  green = correct_channel(color.green, distance, plan.green, plan.reach, limits, balance?.green)
  blue = correct_channel(color.blue, distance, plan.blue, plan.reach, limits, balance?.blue)
  mark = channel_mark(red, picture.red_unrecoverable, picture.red_undercorrected)
    | channel_mark(green, picture.green_unrecoverable, picture.green_undercorrected)
    | channel_mark(blue, picture.blue_unrecoverable, picture.blue_undercorrected)

  // An early return would skip work, but then the loop couldn't be vectorized.
  corrected = Rgb { red: red.value, green: green.value, blue: blue.value }
  if is_correctable(color, distance) {
    (corrected, mark)
  } else {
    (color, untouched_mark(distance))
  }
}

inline fn correct_channel(
  value: F32,
  distance: F32,
  plan: ChannelPlan,
  reach: F32,
  limits: Limits,
  multiplier: F32?,
) -> Boosted {
  claim if value.is_finite()
      and distance.is_finite()
      and is_possible_multiplier(multiplier else 1.0) {
    keeps_rules(
      value,
      result.value,
      result.is_unrecoverable,
      result.is_undercorrected and not result.is_unrecoverable,
      distance,
      plan.water(),
      reach,
      limits,
      multiplier else 1.0,
    )
  }

  signal = value - plan.veil.at(distance)
  proof same_gain_keeps_order(signal, value, limits.max_gain)
  path = path_to_undo(distance, reach)
  needed_gain = (plan.fade_rate * path).exp()
  prove if distance.is_finite() and not plan.is_fade_known { needed_gain == 1.0 } by {
    zero_fades_nothing(plan.fade_rate, path)
  }

  prove if value.is_finite() { signal <= F32.max_value() }
  var boosted = boost(signal, needed_gain, limits)
  spec unbalanced = boosted.value
  prove if value.is_finite() and distance.is_finite() {
    unbalanced == due_value(signal, due_path(distance, reach), plan.water().fade_rate, limits)
  }

  prove unbalanced * 1.0 == unbalanced
  if multiplier is some(factor) {
    boosted = balanced(boosted, factor, signal, plan.is_fade_known, limits)
  }

  is_measured = plan.is_fade_known and distance <= reach
  Boosted { ..boosted, is_undercorrected: boosted.is_undercorrected or not is_measured }
}

// Returns the length of water whose fading is made up for. Beyond the fit's reach the veil grows
// ever more wrong, and its error mustn't be boosted. A sudden stop would draw a line in the
// picture.
inline fn path_to_undo(distance: F32, reach: F32) -> F32 {
  falling = reach - (distance - reach)
  if distance <= reach { distance } else if falling > 0.0 { falling } else { 0.0 }
}

proof fn same_gain_keeps_order(smaller: F32, larger: F32, gain: F32) {
  claim if 0.0 < smaller <= larger <= F32.max_value() and 1.0 <= gain <= F32.max_value() {
    smaller * gain <= larger * gain
  }
}

proof fn zero_fades_nothing(rate: F32, distance: F32) {
  claim if rate == 0.0 and distance.is_finite() { (rate * distance).exp() == 1.0 }
  prove if rate == 0.0 and distance.is_finite() { rate * distance == 0.0 }
}

inline fn channel_mark(channel: Boosted, unrecoverable: u8, undercorrected: u8) -> u8 {
  if channel.is_unrecoverable {
    unrecoverable
  } else if channel.is_undercorrected {
    undercorrected
  } else {
    0
  }
}
