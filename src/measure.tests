// These tests make the bands tiny, so that a small set is shared among several cores.
import io
import random
import system { FakeDisk }
import ./model
import ./saved_sets { names, noise, save, shot_paths }

with Fs, Disk, FileInfo, FileControl = FakeDisk.new()

// With a maximum of this, `noise` is still enough to measure.
const roomy: u16 = 16_383

// The curve, or else the reason for refusing the shots.
fn answer(pattern: Pattern = :rggb, black: u16 = 0, flicker: Percent = 0) -> Text {
  request = Request { shots: shot_paths(), pattern, black, flicker }
  curve = run(request, band_pixels: 1) catch e { return "{e}" }
  "{curve}"
}

type Width = Int where 2 <= it <= 2 * block_size + 2
type Height = Int where 2 <= it <= 9

test "any shots give the model's curve" (
  width: Width,
  height: Height,
  pattern: Pattern,
  is_wide: Bool,
  flicker: Percent,
  seed: u32,
) {
  var rng = random.new(seed)
  bits = if is_wide { 16 } else { 8 }
  black = u16(rng.below(1 << rng.below(bits + 1)))
  shoot = model.shoot(width, height, pattern.name, (_, _, _, _) => {
    u16(rng.below(1 << rng.below(bits + 1)))
  })

  // That's mostly too noisy to measure, so also try a still scene, with a 16th of the noise.
  scene = List.filled_by((width + 1) * (height + 1), _ => rng.below(1 << rng.below(bits + 1)))
  still = model.shoot(width, height, pattern.name, (_, x, y, _) => {
    u16(scene[y * (width + 1) + x] ^ rng.below(1 << rng.below(bits - 3)))
  })

  max_value = u16((1 << bits) - 1)
  for set in [shoot, still] {
    save(set, max_value)
    expect answer(pattern, black, flicker)
      == (set.copy_refusal() else set.measured(max_value, black, flicker))
  }
}

test "a set is refused just if its noise is over half of its maximum" (
  width: Width,
  height: Height,
  black: u8,
  flicker: Percent,
  seed: u32,
) {
  var rng = random.new(seed)
  most = 1 << rng.below(12)
  shoot = model.shoot(width, height, "rggb", (_, _, _, _) => u16(rng.below(most + 1)))
  largest = shoot.shots.flatten().max() else panic("a shot has samples")

  // Try the maximums on each side of the line, if the samples fit in them.
  line = 2 * shoot.noise(black)
  for max_value in [line - 1, line].filter(max_value => max_value >= largest) {
    save(shoot, u16(max_value))
    expect answer(:rggb, black, flicker)
      == (shoot.copy_refusal() else shoot.measured(max_value, black, flicker))
  }
}

test "a maximum below 16 can't be measured" {
  max_value = u16(each(3..=16))
  save(
    model.shoot(
      3,
      3,
      "rggb",
      (number, _, _, channel) => u16(if channel == 1 { 1 } else { number }),
    ),
    max_value,
  )
  expect answer() == if max_value == 16 { "1:8" } else { model.not_still(max_value) }
}

test "bands that are read at the same time give the model's curve" {
  save(noise(), roomy)
  simulate(only: [], () => { expect answer() == noise().measured(roomy) })
}

test "a failing disk never gives a wrong curve" {
  save(noise(), roomy)
  request = Request { shots: shot_paths(), pattern: :rggb, black: 0, flicker: 0 }
  simulate(() => {
    curve = run(request, band_pixels: 1) catch _ { return }
    expect "{curve}" == noise().measured(roomy)
  })

  expect io.list_names(".") == names
}

test "a bad sample in any row of any shot is refused" {
  (number, y) = (each(0..4), each(0..9))
  var shoot = noise()
  shoot.shots[number][3 * y + 2] = 1001
  save(shoot)
  expect answer() == "\"{names[number]}\": it has a sample of 1001, above its maximum of 1000"
}

test "of two bad samples in different bands, the earlier is reported" {
  var shoot = noise()
  shoot.shots[3][3 * each(0, 2, 5)] = 1001
  shoot.shots[0][3 * each(6, 8)] = 1002
  save(shoot)
  simulate(only: [], () => {
    expect answer() == `"d": it has a sample of 1001, above its maximum of 1000`
  })
}

test "a copy is refused, unless one sample anywhere differs" {
  var shoot = noise()
  (original, twin) = each((0, 1), (0, 2), (0, 3), (1, 2), (1, 3), (2, 3))
  shoot.shots[twin] = shoot.shots[original]
  save(shoot, roomy)
  expect shoot.copy_refusal() == answer()

  shoot.shots[twin][each(0..27)] ^= 1
  save(shoot, roomy)
  expect answer() == shoot.measured(roomy)
}
