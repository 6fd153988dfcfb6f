// Runs the real main on a simulated machine, for the tests in runs/, and has what those share.
import file_details
import server/scenarios {
  CommandResult, main_host, read_file, read_file_bytes, run_command, write_file,
}
import ./model { Shoot, image_file }

pub const shots = "--shot 0,0 a --shot 1,0 b --shot 0,1 c --shot 1,1 d"
pub const command = "{shots} --out photo --map map"
pub const measuring = "{shots} --measure"

// The hidden name of an output that's named p.
pub const draft_of_p = ".p.af63ed4c8602096f.saving~"

pub const first_shot = "P5 2 2 255 abcd"

// What the tiny set in `with_tool` gives. The last pixel has the red m, the greens g and j, and the
// blue d. The rest come from "abcd".
pub const still_photo = "P6\n2 2\n255\nacdabdacdmid"
pub const still_map: List<u8> = concat(["P5\n2 2\n255\n", [128, 128, 128, 0]])

// At a threshold of 2, its last pixel has moved.
pub const moved_map: List<u8> = concat(["P5\n2 2\n255\n", [128, 128, 128, 255]])

pub const needs_threshold = "--threshold is required when the shots' maximum is 65535: "
  + "try 81 for a 12-bit sensor, 327 for 14 bits or 1310 for 16"

pub const map_not_saved = "(its map wasn't saved, as that would replace an earlier one)"

pub const over_limit = "--threshold 2 --max-moved 99"

pub const photo_warning = "the photo may have been saved"
pub const map_warning = "the map may have been saved"

// More file operations than a run makes.
pub const most_operations = 150

pub table Damage | file: Str           | reason: Str {
  other_size     | "P5 3 2 255 abcdef" | "it's 3x2 with a maximum of 255, but shot 0,0 is 2x2 with a maximum of 255"
  other_depth    | "P5 2 2 200 abcd"   | "it's 2x2 with a maximum of 200, but shot 0,0 is 2x2 with a maximum of 255"
  short          | "P5 2 2 255 abc"    | "it ends before its last row"
  long           | "P5 2 2 255 abcde"  | "it has more data after its last row"
  color          | "P6 2 2 255 abcd"   | "it isn't a binary PGM (P5) file"
}

pub table Rewrite | file: Str {
  same_size       | "P5 2 2 200 ABCD"
  longer          | "P5  2  2  255 ABCD"
  emptied         | ""
}

// The machine starts with a still set of 2x2 shots, and the output of an earlier run.
pub fn with_tool(scene: fn()) {
  scenarios.run(
    main,
    autostart: false,
    files: [
      ("a", first_shot),
      ("b", "P5 # A comment\n2 2 255 efgh"),
      ("c", "P5 2 2 255 ijkl"),
      ("d", "P5 2 2 255 mnop"),
      ("photo", "old photo"),
      ("map", "old map"),
    ],
    scene,
  )
}

pub fn has_old_outputs() -> Bool {
  read_file("photo") == "old photo" and read_file("map") == "old map"
}

pub fn outputs() -> (List<u8>?, List<u8>?) { (read_file_bytes("photo"), read_file_bytes("map")) }

pub fn expect_refusal(arguments: Str, exit_code: u8, message: Str) {
  expect run_command(arguments) == CommandResult { exit_code, stderr: "sensor-shift: {message}\n" }
  expect has_old_outputs()
}

pub fn make_link(target: Path, name: Path) {
  main_host().edit_disk((edit disk) => {
    with Fs, Disk, FileInfo, FileControl = edit disk { file_details.make_symlink(target, name) }
  })
}

pub fn write_shots(shoot: Shoot, max_value: u16) {
  for number, name in ["a", "b", "c", "d"] {
    write_file(name, image_file("P5", shoot.width, shoot.height, max_value, shoot.shots[number]))
  }
}

pub fn write_set(side: Int, samples: [Str], max_value: Int = 255) {
  for number, name in ["a", "b", "c", "d"] {
    write_file(name, "P5 {side} {side} {max_value} {samples[number]}")
  }
}

// A 12-bit set whose greens at (1, 1) are 1800 and 600.
pub fn write_twelve_bit_shots(max_value: u16) {
  write_file("a", "P5 2 2 {max_value} \u{7}A\u{7}B\u{7}C\u{7}D")
  write_file("b", "P5 2 2 {max_value} \u{7}E\u{7}F\u{7}\u{8}\u{7}G")
  write_file("c", "P5 2 2 {max_value} \u{7}H\u{2}X\u{7}I\u{7}J")
  write_file("d", "P5 2 2 {max_value} \u{7}K\u{7}L\u{7}M\u{7}N")
}

// A cloth with 3-pixel checks, which lies 2 pixels aside in the shots whose numbers are given.
pub fn write_checked_cloth(slipped: [Int]) {
  shoot = model.shoot(100, 100, "rggb", (number, x, y, _) => {
    aside = if slipped.has(number) { 2 } else { 0 }
    u16(number + if ((x + aside) / 3 + y / 3) % 2 == 0 { 500 } else { 2500 })
  })

  write_shots(shoot, 4095)
}
