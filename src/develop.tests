// These tests make the bands tiny, so that a small photo is shared among several cores.
import random
import system { FakeDisk }
import ./model { Shoot, image_file }

with Fs, Disk, FileInfo, FileControl = FakeDisk.new()

const names: List<Text> = ["a", "b", "c", "d"]

fn run_in_bands(threshold: u16) -> Summary {
  shots: List<Path> = ["a", "b", "c", "d"]
  run(Request { shots, photo: "photo", map: "map", pattern: :rggb, threshold }, band_pixels: 1)
}

// Saves four shots of noise, 3 pixels wide and 9 high, with a maximum of 1000.
fn save_shots() -> Shoot {
  var rng = random.new(1)
  shoot = model.shoot(3, 9, "rggb", (_, _, _, _) => u16(rng.below(1001)))
  for number, name in names {
    Fs.files[name] = image_file("P5", 3, 9, 1000, shoot.shots[number])
  }

  shoot
}

test "bands that are written at the same time give the model's files" {
  expected = save_shots().combined(700)
  simulate(only: [], () => {
    expect run_in_bands(700).moving == expected.map.count(gray => gray == 255)
  })

  expect Disk.write_at.calls.size >= 6  // Each file has a header and two or more bands.
  expect io.read("photo") == image_file("P6", 3, 9, 1000, expected.photo)
  expect io.read("map") == concat(["P5\n3 9\n255\n", expected.map])
}

test "of two bad samples in different bands, the earlier is reported" {
  shoot = save_shots()
  var early = copy shoot.shots[3], late = copy shoot.shots[0]
  early[3 * each(0, 2, 5)] = 1001
  late[3 * 6] = 1002
  Fs.files["d"] = image_file("P5", 3, 9, 1000, early)
  Fs.files["a"] = image_file("P5", 3, 9, 1000, late)

  reason = "it has a sample of 1001, above its maximum of 1000"
  simulate(only: [], () => { expect run_in_bands(700) fails BadShot { name: "d", reason } })
  expect io.list_names(".") == names
}

fn save_old_outputs() {
  io.save("photo", "old photo")
  io.save("map", "old map")
}

fn expect_old_outputs() {
  expect io.read_text("photo") == "old photo" and io.read_text("map") == "old map"
}

test "a band that can't be read or written is reported, and leaves the old photo and map" {
  expected = save_shots().combined(700)
  save_old_outputs()
  var summary: Summary? = none
  simulate(() => {
    summary = run_in_bands(700) catch _ { return }
  })

  if Disk.write_at.calls.any(call => call.result is some(:failed(_))) {
    expect summary is none
    expect_old_outputs()
  }

  // A failure after the rows are written may come when one output has been replaced, or both.
  is_photo_new = io.read("photo") == image_file("P6", 3, 9, 1000, expected.photo)
  is_map_new = io.read("map") == concat(["P5\n3 9\n255\n", expected.map])
  expect is_photo_new or io.read_text("photo") == "old photo"
  expect (is_map_new and is_photo_new) or io.read_text("map") == "old map"
  if summary is some(reported) {
    expect is_map_new and reported.moving == expected.map.count(gray => gray == 255)
  }
}

test "whichever write fails, that failure is reported and no draft is left" {
  _ = save_shots()
  _ = run_in_bands(700)
  failing = each(1..=Disk.write_at.calls.size)
  save_old_outputs()

  simulate(replay: "error(Disk.write_at, {failing}, failed(full))", () => {
    expect run_in_bands(700) fails io.Error { path: "photo" | "map", reason: :full, .. }
  })

  expect_old_outputs()
  expect io.list_names(".") == names + ["map", "photo"]
}

test "a bad sample in any row of any shot is refused" {
  (number, y) = (each(0..4), each(0..9))
  var shot = copy save_shots().shots[number]
  shot[3 * y + 2] = 1001
  name = names[number]
  Fs.files[name] = image_file("P5", 3, 9, 1000, shot)
  save_old_outputs()

  reason = "it has a sample of 1001, above its maximum of 1000"
  expect run_in_bands(700) fails BadShot { name, reason }
  expect_old_outputs()
}

test "a disk that can't reserve space still takes the files" {
  expected = save_shots().combined(700)
  Disk.reserve.answer_next(:failed(:unsupported))
  _ = run_in_bands(700)
  expect io.read("photo") == image_file("P6", 3, 9, 1000, expected.photo)
  expect io.read("map") == concat(["P5\n3 9\n255\n", expected.map])
}
