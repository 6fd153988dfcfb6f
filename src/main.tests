// These tests run the real main on a simulated machine, as do those in runs/.
import file_details
import random
import server/scenarios {
  CommandResult, main_host, read_file, read_file_bytes, run_command, write_file,
}
import ./model { Shoot, image_file }

pub const shots = "--shot 0,0 a --shot 1,0 b --shot 0,1 c --shot 1,1 d"
pub const command = "{shots} --out photo --map map"
pub const measuring = "{shots} --measure"

// The hidden name of an output that's named p.
pub const draft_of_p = ".p.af63ed4c8602096f.saving~"

pub const first_shot = "P5 2 2 255 abcd"

// What the tiny set in `with_tool` gives. The last pixel has the red m, the greens g and j, and the
// blue d. The rest come from "abcd".
pub const still_photo = "P6\n2 2\n255\nacdabdacdmid"
pub const still_map: List<u8> = concat(["P5\n2 2\n255\n", [128, 128, 128, 0]])

// At a threshold of 2, its last pixel has moved.
pub const moved_map: List<u8> = concat(["P5\n2 2\n255\n", [128, 128, 128, 255]])

// The machine starts with a still set of 2x2 shots, and the output of an earlier run.
pub fn with_tool(scene: fn()) {
  scenarios.run(
    main,
    autostart: false,
    files: [
      ("a", first_shot),
      ("b", "P5 # A comment\n2 2 255 efgh"),
      ("c", "P5 2 2 255 ijkl"),
      ("d", "P5 2 2 255 mnop"),
      ("photo", "old photo"),
      ("map", "old map"),
    ],
    scene,
  )
}

pub fn has_old_outputs() -> Bool {
  read_file("photo") == "old photo" and read_file("map") == "old map"
}

pub fn make_link(target: Path, name: Path) {
  main_host().edit_disk((edit disk) => {
    with Fs, Disk, FileInfo, FileControl = edit disk { file_details.make_symlink(target, name) }
  })
}

pub fn expect_refusal(arguments: Str, exit_code: u8, message: Str) {
  expect run_command(arguments) == CommandResult { exit_code, stderr: "sensor-shift: {message}\n" }
  expect has_old_outputs()
}

test "a tiny set gives the photo and map that were worked out by hand" with scenarios {
  with_tool(() => {
    expect run_command(command)
      == CommandResult { stdout: "2x2, threshold 5: 0 pixels estimated because of movement\n" }

    expect read_file("photo") == still_photo
    expect read_file_bytes("map") == still_map

    expect run_command("{command} --threshold 2")
      == CommandResult { stdout: "2x2, threshold 2: 1 pixel estimated because of movement\n" }
    expect read_file("photo") == "P6\n2 2\n255\nacdabdacdacd"
    expect read_file_bytes("map") == moved_map
  })
}

type SmallSide = Int where 2 <= it <= 6

table Depth   | max_value: u16 {
  one_bit     | 1
  eight_bits  | 255
  just_wide   | 256
  twelve_bits | 4095
  full        | 65_535
}

// Four different shots of noise. Tiny ones can be alike by chance, and are then taken again.
fn noise(width: Size, height: Size, pattern: Str, max_value: u16, edit rng: random.Rng) -> Shoot {
  loop {
    shoot = model.shoot(width, height, pattern, (_, _, _, _) => u16(rng.below(Int(max_value) + 1)))
    if Set.of(shoot.shots).size == 4 { return shoot }
  }
}

fn write_shots(shoot: Shoot, max_value: u16) {
  for number, name in ["a", "b", "c", "d"] {
    write_file(name, image_file("P5", shoot.width, shoot.height, max_value, shoot.shots[number]))
  }
}

test "the files match the model, with the shots in any order" (
  width: SmallSide,
  height: SmallSide,
  depth: Depth,
  pattern: weave.Pattern,
  percent: u8,
  seed: u32,
) with scenarios {
  var rng = random.new(seed)
  max_value = depth.max_value
  threshold = Int(max_value) * (percent % 101) / 100
  shoot = noise(width, height, pattern.name, max_value, edit rng)
  expected = shoot.combined(threshold)

  var options = shots.split_text("--shot ").list()[1..].map(shot => "--shot {shot.trim()}")
  rng.shuffle(edit options)
  with_tool(() => {
    write_shots(shoot, max_value)
    result = run_command("{options.join(" ")} -o photo -m map -p {pattern.name} -t {threshold}")
    expect result.exit_code == 0
    expect result.stdout.contains(": {expected.map.count(gray => gray == 255)} pixel")
    expect read_file_bytes("photo") == image_file("P6", width, height, max_value, expected.photo)
    expect read_file_bytes("map") == concat(["P5\n{width} {height}\n255\n", expected.map])
  })
}

// A 12-bit set whose greens at (1, 1) are 1800 and 600.
pub fn write_twelve_bit_shots(max_value: u16) {
  write_file("a", "P5 2 2 {max_value} \u{7}A\u{7}B\u{7}C\u{7}D")
  write_file("b", "P5 2 2 {max_value} \u{7}E\u{7}F\u{7}\u{8}\u{7}G")
  write_file("c", "P5 2 2 {max_value} \u{7}H\u{2}X\u{7}I\u{7}J")
  write_file("d", "P5 2 2 {max_value} \u{7}K\u{7}L\u{7}M\u{7}N")
}

pub const needs_threshold = "--threshold is required when the shots' maximum is 65535: "
  + "try 81 for a 12-bit sensor, 327 for 14 bits or 1310 for 16"

test "a maximum of 65535 needs a threshold" with scenarios {
  with_tool(() => {
    write_twelve_bit_shots(65_535)
    expect_refusal(command, 2, needs_threshold)
    expect_refusal("{shots} -o new.ppm -m new.pgm", 2, needs_threshold)
    expect read_file("new.ppm") is none and read_file("new.pgm") is none

    expect run_command("{command} --threshold 81")
      == CommandResult { stdout: "2x2, threshold 81: 1 pixel estimated because of movement\n" }
  })
}

test "a curve is a given threshold, and is taken at the smaller green" with scenarios {
  with_tool(() => {
    write_twelve_bit_shots(65_535)
    expect run_command("{command} --threshold 500:1100,701:1300")
      == CommandResult { stdout: "2x2, threshold curve: 1 pixel estimated because of movement\n" }
    expect run_command("{command} --threshold 500:1100,700:1300")
      == CommandResult { stdout: "2x2, threshold curve: 0 pixels estimated because of movement\n" }
  })
}

test "a curve applies to points below, along and above its pairs" with scenarios {
  with_tool(() => {
    write_file("a", `P5 21 2 255 aaaaaaaaaaaaaaaaaaaaaaaFa$aFaFa^aFaFa{aFaF`)
    write_file("b", `P5 21 2 255 bbbbbbbbbbbbbbbbbbbbb!bFbFbPbFbFbfbFbFb5bb`)
    write_file("c", `P5 21 2 255 c#cFcFc\cFcFczcFcFc2cccccccccccccccccccccc`)
    write_file("d", `P5 21 2 255 dFd!dFdFdQdFdFdfdFdFdddddddddddddddddddddd`)
    expect run_command("{command} --threshold 40:2,60:4,100:20")
      == CommandResult { stdout: "21x2, threshold curve: 9 pixels estimated because of movement\n" }
  })
}

test "a bad curve exits with 2, and the option is named" with scenarios {
  with_tool(() => {
    result = run_command("{command} --threshold {each("100:9,110:8", "9:1,9:2", "1:65536", "1:")}")
    expect result.exit_code == 2 and result.stdout == "" and result.stderr.contains("--threshold")
    expect has_old_outputs()
  })
}

test "a maximum of 65534 has a default threshold" with scenarios {
  with_tool(() => {
    write_twelve_bit_shots(65_534)
    expect run_command(command)
      == CommandResult { stdout: "2x2, threshold 1310: 0 pixels estimated because of movement\n" }
  })
}

test "the help says when a threshold is required" with scenarios {
  with_tool(() => {
    expect run_command("--help").stdout.contains("2% of the maximum, but required if that's 65535")
  })
}

test "a threshold is asked for after the headers are checked, and ahead of a copy" with scenarios {
  with_tool(() => {
    write_twelve_bit_shots(65_535)
    write_file("c", "P5 2 2 65535 \u{7}A\u{7}B\u{7}C\u{7}D")
    expect_refusal(command, 2, needs_threshold)

    expect_refusal(command.replace("1,1 d", "1,1 e"), 1, `"e": no such file or folder`)
    write_file("d", "P5 2 2 255 mnop")
    reason = "it's 2x2 with a maximum of 255, but shot 0,0 is 2x2 with a maximum of 65535"
    expect_refusal(command, 1, "\"d\": {reason}")
  })
}

test "a set with a missing, repeated or unknown shift is refused" with scenarios {
  with_tool(() => {
    three = "--out photo --map map --shot 0,0 a --shot 1,0 b --shot 1,1 d"
    expect_refusal(three, 2, "shift 0,1 is missing")
    expect_refusal("{three} --shot 1,0 c", 2, "shift 1,0 is repeated")
    expect_refusal("{command} --shot 1,1 d", 2, "shift 1,1 is repeated")
    expect_refusal("{three} --shot 0,2 c", 2, `"0,2" isn't a shift: use 0,0 or 1,0 or 0,1 or 1,1`)
  })
}

pub table Damage | file: Str           | reason: Str {
  other_size     | "P5 3 2 255 abcdef" | "it's 3x2 with a maximum of 255, but shot 0,0 is 2x2 with a maximum of 255"
  other_depth    | "P5 2 2 200 abcd"   | "it's 2x2 with a maximum of 200, but shot 0,0 is 2x2 with a maximum of 255"
  short          | "P5 2 2 255 abc"    | "it ends before its last row"
  long           | "P5 2 2 255 abcde"  | "it has more data after its last row"
  color          | "P6 2 2 255 abcd"   | "it isn't a binary PGM (P5) file"
}

test "a bad option exits with 2" with scenarios {
  option = each("-t -1", "-t 65536", "-t 1.5", "-p rgbg", "extra")
  with_tool(() => { expect run_command("{command} {option}").exit_code == 2 })
}

// More file operations than a run makes.
pub const most_operations = 150

pub table Rewrite | file: Str {
  same_size       | "P5 2 2 200 ABCD"
  longer          | "P5  2  2  255 ABCD"
  emptied         | ""
}

pub fn outputs() -> (List<u8>?, List<u8>?) { (read_file_bytes("photo"), read_file_bytes("map")) }

test "measuring and combining refuse each other's options" with scenarios {
  with_tool(() => {
    for (option, value) in [("--out", "photo"), ("--map", "map"), ("--threshold", "5")] {
      message = "{option} can't be used with --measure (see --help)"
      expect_refusal("{measuring} {option} {value}", 2, message)
    }

    for option in ["--black", "--flicker"] {
      expect_refusal("{command} {option} 0", 2, "{option} needs --measure (see --help)")
      expect_refusal("{shots} {option} 5", 2, "{option} needs --measure (see --help)")
    }
  })
}

test "combining requires both outputs" with scenarios {
  with_tool(() => {
    expect_refusal("{shots} --map map", 2, "--out is needed (see --help)")
    expect_refusal("{shots} --out photo", 2, "--map is needed (see --help)")
  })
}

test "black is from 0 to 65535, and flicker from 0 to 100" with scenarios {
  with_tool(() => {
    expect run_command("{measuring} --black 65535").stdout == "103:32\n"
    expect run_command("{measuring} --flicker 100").stdout == "103:135\n"
    for bad in ["--black 65536", "--black -1", "--flicker 101", "--flicker -1", "--flicker 1.5"] {
      result = run_command("{measuring} {bad}")
      expect result.exit_code == 2 and result.stderr.contains(bad.cut(' ').0)
    }
  })
}

test "the help has curves and the options for measuring" with scenarios {
  with_tool(() => {
    help = run_command("--help").stdout
    for words in ["LEVEL:N", "--measure", "--black B", "--flicker P"] {
      expect help.contains(words)
    }
  })
}

pub fn write_set(side: Int, samples: [Str], max_value: Int = 255) {
  for number, name in ["a", "b", "c", "d"] {
    write_file(name, "P5 {side} {side} {max_value} {samples[number]}")
  }
}

pub const map_not_saved = "(its map wasn't saved, as that would replace an earlier one)"

test "a bad limit on movement exits with 2, as does one with --measure" with scenarios {
  with_tool(() => {
    for bad in ["101", "-1", "1.5", "5%", "1e1", "half", "", "99999999999999999999"] {
      result = run_command("{command} --max-moved={bad}")
      expect result.exit_code == 2 and result.stdout == "" and result.stderr.contains("--max-moved")
    }

    message = "--max-moved can't be used with --measure (see --help)"
    for limit in [0, 50, 100] {
      expect_refusal("{measuring} --max-moved {limit}", 2, message)
    }
  })
}

test "the help has the limit on movement and its exit code" with scenarios {
  with_tool(() => {
    help = run_command("--help").stdout
    expect help.contains("--max-moved P") and help.contains("exit with 3")
  })
}

pub const over_limit = "--threshold 2 --max-moved 99"

pub const photo_warning = "the photo may have been saved"
pub const map_warning = "the map may have been saved"

// A cloth with 3-pixel checks, which lies 2 pixels aside in the shots whose numbers are given.
pub fn write_checked_cloth(slipped: [Int]) {
  shoot = model.shoot(100, 100, "rggb", (number, x, y, _) => {
    aside = if slipped.has(number) { 2 } else { 0 }
    u16(number + if ((x + aside) / 3 + y / 3) % 2 == 0 { 500 } else { 2500 })
  })

  write_shots(shoot, 4095)
}

test "a set with its own pattern and threshold is combined, in any order of shots" with scenarios {
  with_tool(() => {
    write_file("a", `P5 7 5 255 P0P0P0PxPxPxPxP0P0P0PxPxPxPxP0P0P0P`)
    write_file("b", `P5 7 5 255 Q1Q1Q1QyQyQyQyQ1Q1Q1QyQyQyQyQ1Q1Q1Q`)
    write_file("c", `P5 7 5 255 R2R2R2RzRzRzRzR2R2R2RzRzRzRzR2R2R2R`)
    write_file("d", `P5 7 5 255 S3S3S3S{S{S{S{S3S3S3S{S{S{Z{S3S3S3S`)
    shuffled = "--shot 1,1 d --shot 0,1 c --shot 0,0 a --shot 1,0 b"
    expect run_command("{shuffled} -p gbrg -t 3 -o new.ppm -m new.pgm")
      == CommandResult { stdout: "7x5, threshold 3: 4 pixels estimated because of movement\n" }
    expect read_file_bytes("new.ppm") is not none and read_file_bytes("new.pgm") is not none
  })
}

test "the summary has the default threshold rounded down, and commas in thousands" with scenarios {
  with_tool(() => {
    for (name, sample) in [("a", "A"), ("b", "J"), ("c", "S"), ("d", "b")] {
      write_file(name, "P5\n# shot {name}\n41 26\n149\n{sample.repeat(41 * 26)}")
    }

    summary = "41x26, threshold 2: 1,000 pixels estimated because of movement\n"
    expect run_command("{shots} -o new.ppm -m new.pgm") == CommandResult { stdout: summary }
    expect read_file_bytes("new.ppm") is not none and read_file_bytes("new.pgm") is not none
  })
}
