// Puts sets of shots on the fake disk, for the tests of combining and measuring them.
import random
import system { FakeDisk }
import ./model { Shoot, image_file }

with Fs, Disk, FileInfo, FileControl = FakeDisk.new()

pub const names: List<Text> = ["a", "b", "c", "d"]

pub fn shot_paths() -> List<Path> { ["a", "b", "c", "d"] }

pub fn save(shoot: Shoot, max_value: u16 = 1000) {
  for number, name in names {
    Fs.files[name] = image_file("P5", shoot.width, shoot.height, max_value, shoot.shots[number])
  }
}

// Four shots, 3 pixels wide and 9 high, with samples up to 1000.
pub fn noise() -> Shoot {
  var rng = random.new(1)
  model.shoot(3, 9, "rggb", (_, _, _, _) => u16(rng.below(1001)))
}
