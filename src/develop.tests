// These tests make the bands tiny, so that a small photo is shared among several cores.
import random
import system { FakeDisk }
import ./model { Shoot, image_file }

with Fs, Disk, FileInfo, FileControl = FakeDisk.new()

const names: List<Text> = ["a", "b", "c", "d"]

fn run_in_bands(threshold: u16) -> Summary {
  shots: List<Path> = ["a", "b", "c", "d"]
  run(Request { shots, photo: "photo", map: "map", pattern: :rggb, threshold }, band_pixels: 1)
}

// Saves four shots of noise, 3 pixels wide and 9 high, with a maximum of 1000.
fn save_shots() -> Shoot {
  var rng = random.new(1)
  shoot = model.shoot(3, 9, "rggb", (_, _, _, _) => u16(rng.below(1001)))
  for number, name in names {
    Fs.files[name] = image_file("P5", 3, 9, 1000, shoot.shots[number])
  }

  shoot
}

test "bands that are written at the same time give the model's files" {
  expected = save_shots().combined(700)
  simulate(only: [], () => {
    expect run_in_bands(700).moving == expected.map.count(gray => gray == 255)
  })

  expect Disk.write_at.calls.size >= 6  // Each file has a header and two or more bands.
  expect io.read("photo") == image_file("P6", 3, 9, 1000, expected.photo)
  expect io.read("map") == concat(["P5\n3 9\n255\n", expected.map])
}

test "of two bad samples in different bands, the earlier is reported" {
  shoot = save_shots()
  var early = copy shoot.shots[3], late = copy shoot.shots[0]
  early[3 * each(0, 2, 5)] = 1001
  late[3 * 6] = 1002
  Fs.files["d"] = image_file("P5", 3, 9, 1000, early)
  Fs.files["a"] = image_file("P5", 3, 9, 1000, late)

  reason = "it has a sample of 1001, above its maximum of 1000"
  simulate(only: [], () => { expect run_in_bands(700) fails BadShot { name: "d", reason } })
  expect io.list_names(".") == names
}

test "a band that can't be read or written leaves the old photo" {
  expected = save_shots().combined(700)
  io.save("photo", "old photo")
  simulate(() => {
    _ = run_in_bands(700) catch _ { return }
  })

  photo = io.read("photo")
  expect photo == "old photo".bytes or photo == image_file("P6", 3, 9, 1000, expected.photo)
}

test "a disk that can't reserve space still takes the files" {
  expected = save_shots().combined(700)
  Disk.reserve.answer_next(:failed(:unsupported))
  _ = run_in_bands(700)
  expect io.read("photo") == image_file("P6", 3, 9, 1000, expected.photo)
}
