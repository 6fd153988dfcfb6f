// These tests make the bands tiny, so that a small photo is shared among several cores.
import random
import system { FakeDisk }
import ./model { Shoot, image_file }
import ./saved_sets { names, noise, save, shot_paths }
import ./shot_file { BadShot }

with Fs, Disk, FileInfo, FileControl = FakeDisk.new()

fn run_in_bands(threshold: u16, max_moved: Percent? = none) -> Summary {
  run(
    Request {
      shots: shot_paths(),
      photo: "photo",
      map: "map",
      pattern: :rggb,
      threshold: :plain(threshold),
      max_moved,
    },
    band_pixels: 1,
  )
}

fn save_noise() -> Shoot {
  save(noise())
  noise()
}

test "bands that are written at the same time give the model's files" {
  expected = save_noise().combined(700)
  simulate(only: [], () => {
    expect run_in_bands(700).moving == expected.map.count(gray => gray == 255)
  })

  expect Disk.write_at.calls.size >= 6  // Each file has a header and two or more bands.
  expect io.read("photo") == image_file("P6", 3, 9, 1000, expected.photo)
  expect io.read("map") == concat(["P5\n3 9\n255\n", expected.map])
}

test "of two bad samples in different bands, the earlier is reported" {
  shoot = save_noise()
  var early = copy shoot.shots[3], late = copy shoot.shots[0]
  early[3 * each(0, 2, 5)] = 1001
  late[3 * 6] = 1002
  Fs.files["d"] = image_file("P5", 3, 9, 1000, early)
  Fs.files["a"] = image_file("P5", 3, 9, 1000, late)

  reason = "it has a sample of 1001, above its maximum of 1000"
  simulate(only: [], () => { expect run_in_bands(700) fails BadShot { name: "d", reason } })
  expect io.list_names(".") == names
}

fn save_old_outputs() {
  io.save("photo", "old photo")
  io.save("map", "old map")
}

fn expect_old_outputs() {
  expect io.read_text("photo") == "old photo" and io.read_text("map") == "old map"
}

test "a band that can't be read or written is reported, and leaves the old photo and map" {
  expected = save_noise().combined(700)
  save_old_outputs()
  var summary: Summary? = none
  simulate(() => {
    summary = run_in_bands(700) catch _ { return }
  })

  if Disk.write_at.calls.any(call => call.result is some(:failed(_))) {
    expect summary is none
    expect_old_outputs()
  }

  // A failure after the rows are written may come when one output has been replaced, or both.
  is_photo_new = io.read("photo") == image_file("P6", 3, 9, 1000, expected.photo)
  is_map_new = io.read("map") == concat(["P5\n3 9\n255\n", expected.map])
  expect is_photo_new or io.read_text("photo") == "old photo"
  expect (is_map_new and is_photo_new) or io.read_text("map") == "old map"
  if summary is some(reported) {
    expect is_map_new and reported.moving == expected.map.count(gray => gray == 255)
  }
}

test "whichever write fails, that failure is reported and no draft is left" {
  _ = save_noise()
  _ = run_in_bands(700)
  failing = each(1..=Disk.write_at.calls.size)
  save_old_outputs()

  simulate(replay: "error(Disk.write_at, {failing}, failed(full))", () => {
    expect run_in_bands(700) fails io.Error { path: "photo" | "map", reason: :full, .. }
  })

  expect_old_outputs()
  expect io.list_names(".") == names + ["map", "photo"]
}

test "a bad sample in any row of any shot is refused" {
  (number, y) = (each(0..4), each(0..9))
  var shot = copy save_noise().shots[number]
  shot[3 * y + 2] = 1001
  name = names[number]
  Fs.files[name] = image_file("P5", 3, 9, 1000, shot)
  save_old_outputs()

  reason = "it has a sample of 1001, above its maximum of 1000"
  expect run_in_bands(700) fails BadShot { name, reason }
  expect_old_outputs()
}

test "a disk that can't reserve space still takes the files" {
  expected = save_noise().combined(700)
  Disk.reserve.answer_next(:failed(:unsupported))
  _ = run_in_bands(700)
  expect io.read("photo") == image_file("P6", 3, 9, 1000, expected.photo)
  expect io.read("map") == concat(["P5\n3 9\n255\n", expected.map])
}

// Runs on the shots, and expects the model's files, or its refusal and no change to any file.
fn expect_as_the_model(shoot: Shoot, max_value: u16 = 1000) {
  Shoot { width, height, .. } = shoot
  save(shoot, max_value)
  save_old_outputs()
  var refusal: Text? = none
  _ = run_in_bands(70) catch e { refusal = "{e}" }

  expect refusal == shoot.copy_refusal()
  expect io.list_names(".") == names + ["map", "photo"]
  if refusal is none {
    expected = shoot.combined(70)
    expect io.read("photo") == image_file("P6", width, height, max_value, expected.photo)
    expect io.read("map") == concat(["P5\n{width} {height}\n255\n", expected.map])
  } else {
    expect_old_outputs()
  }
}

type Side = Int where 2 <= it <= 40

test "a set is refused just if two shots agree in every sample" (
  width: Side,
  height: Side,
  is_wide: Bool,
  seed: u32,
) {
  // Each shot is an earlier one, with one bit changed or none, so near misses are common.
  var rng = random.new(seed)
  var shots: List<List<u16>> = [List.filled_by(width * height, _ => u16(rng.below(256)))]
  while shots.size < 4 {
    var shot = copy shots[rng.below(shots.size)]
    if rng.below(4) > 0 {
      shot[rng.below(shot.size)] ^= u16(1) << rng.below(if is_wide { 16 } else { 8 })
    }

    shots.push(shot)
  }

  rng.shuffle(edit shots)
  shoot = Shoot { width, height, pattern: "rggb", shots }
  expect_as_the_model(shoot, if is_wide { 65_535 } else { 255 })
}

test "however the shots repeat, the first with a twin is named, and then its first twin" {
  shoot = save_noise()
  sources = [0, each(0..2), each(0..3), each(0..4)]
  shots = sources.map(source => shoot.shots[source])
  simulate(only: [], () => expect_as_the_model(Shoot { ..shoot, shots }))
}

test "one sample anywhere makes two shots different" {
  var shoot = save_noise()
  (original, twin) = each((0, 1), (0, 2), (0, 3), (1, 2), (1, 3), (2, 3))
  shoot.shots[twin] = shoot.shots[original]
  shoot.shots[twin][each(0..27)] ^= 1
  expect_as_the_model(shoot, 1023)
}

test "a set of a flat color is refused" {
  color: [u16; 3] = [900, 300, 7]
  shoot = model.shoot(4, 4, "rggb", (_, _, _, channel) => color[channel])
  expect shoot.copy_refusal() == "shot 0,0 and shot 1,0 have the same samples"
  expect_as_the_model(shoot)
}

test "a set is refused for movement just if it's over the limit, and keeps its map" (
  width: Side,
  height: Side,
  seed: u32,
) {
  var rng = random.new(seed)
  shoot = model.shoot(width, height, "rggb", (_, _, _, _) => u16(rng.below(1001)))
  threshold = u16(500 + rng.below(501))
  expected = shoot.combined(threshold)
  save(shoot)

  // Try the limits on each side of the line, and any other.
  var enough = 0
  while expected.movement_refusal(enough) is not none { enough += 1 }
  for limit in [max(enough - 1, 0), enough, rng.below(101)] {
    if expected.movement_refusal(limit) is some((moving, covered)) {
      expect run_in_bands(threshold, limit) fails TooMuchMoved {
        moving,
        covered,
        is_map_saved: true,
      }

      expect io.list_names(".") == names + ["map"]
    } else {
      expect run_in_bands(threshold, limit).moving == expected.map.count(gray => gray == 255)
      expect io.read("photo") == image_file("P6", width, height, 1000, expected.photo)
    }

    expect io.read("map") == concat(["P5\n{width} {height}\n255\n", expected.map])
    io.remove("photo")
    io.remove("map")
  }
}
