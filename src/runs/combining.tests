// Combining a good set, and the threshold that it's combined with.
import random
import server/scenarios { CommandResult, read_file, read_file_bytes, run_command, write_file }
import ../main {
  command, expect_refusal, moved_map, needs_threshold, shots, still_map, still_photo, with_tool,
  write_shots, write_twelve_bit_shots,
}
import ../model { Shoot, image_file }
import ../weave

test "a tiny set gives the photo and map that were worked out by hand" with scenarios {
  with_tool(() => {
    expect run_command(command)
      == CommandResult { stdout: "2x2, threshold 5: 0 pixels estimated because of movement\n" }

    expect read_file("photo") == still_photo
    expect read_file_bytes("map") == still_map

    expect run_command("{command} --threshold 2")
      == CommandResult { stdout: "2x2, threshold 2: 1 pixel estimated because of movement\n" }
    expect read_file("photo") == "P6\n2 2\n255\nacdabdacdacd"
    expect read_file_bytes("map") == moved_map
  })
}

test "a set with its own pattern and threshold is combined, in any order of shots" with scenarios {
  with_tool(() => {
    write_file("a", `P5 7 5 255 P0P0P0PxPxPxPxP0P0P0PxPxPxPxP0P0P0P`)
    write_file("b", `P5 7 5 255 Q1Q1Q1QyQyQyQyQ1Q1Q1QyQyQyQyQ1Q1Q1Q`)
    write_file("c", `P5 7 5 255 R2R2R2RzRzRzRzR2R2R2RzRzRzRzR2R2R2R`)
    write_file("d", `P5 7 5 255 S3S3S3S{S{S{S{S3S3S3S{S{S{Z{S3S3S3S`)
    shuffled = "--shot 1,1 d --shot 0,1 c --shot 0,0 a --shot 1,0 b"
    expect run_command("{shuffled} -p gbrg -t 3 -o new.ppm -m new.pgm")
      == CommandResult { stdout: "7x5, threshold 3: 4 pixels estimated because of movement\n" }
    expect read_file_bytes("new.ppm") is not none and read_file_bytes("new.pgm") is not none
  })
}

test "the summary has the default threshold rounded down, and commas in thousands" with scenarios {
  with_tool(() => {
    for (name, sample) in [("a", "A"), ("b", "J"), ("c", "S"), ("d", "b")] {
      write_file(name, "P5\n# shot {name}\n41 26\n149\n{sample.repeat(41 * 26)}")
    }

    summary = "41x26, threshold 2: 1,000 pixels estimated because of movement\n"
    expect run_command("{shots} -o new.ppm -m new.pgm") == CommandResult { stdout: summary }
    expect read_file_bytes("new.ppm") is not none and read_file_bytes("new.pgm") is not none
  })
}

type SmallSide = Int where 2 <= it <= 6

table Depth   | max_value: u16 {
  one_bit     | 1
  eight_bits  | 255
  just_wide   | 256
  twelve_bits | 4095
  full        | 65_535
}

// Four different shots of noise. Tiny ones can be alike by chance, and are then taken again.
fn noise(width: Size, height: Size, pattern: Str, max_value: u16, edit rng: random.Rng) -> Shoot {
  loop {
    shoot = model.shoot(width, height, pattern, (_, _, _, _) => u16(rng.below(Int(max_value) + 1)))
    if Set.of(shoot.shots).size == 4 { return shoot }
  }
}

test "the files match the model, with the shots in any order" (
  width: SmallSide,
  height: SmallSide,
  depth: Depth,
  pattern: weave.Pattern,
  percent: u8,
  seed: u32,
) with scenarios {
  var rng = random.new(seed)
  max_value = depth.max_value
  threshold = Int(max_value) * (percent % 101) / 100
  shoot = noise(width, height, pattern.name, max_value, edit rng)
  expected = shoot.combined(threshold)

  var options = shots.split_text("--shot ").list()[1..].map(shot => "--shot {shot.trim()}")
  rng.shuffle(edit options)
  with_tool(() => {
    write_shots(shoot, max_value)
    result = run_command("{options.join(" ")} -o photo -m map -p {pattern.name} -t {threshold}")
    expect result.exit_code == 0
    expect result.stdout.contains(": {expected.map.count(gray => gray == 255)} pixel")
    expect read_file_bytes("photo") == image_file("P6", width, height, max_value, expected.photo)
    expect read_file_bytes("map") == concat(["P5\n{width} {height}\n255\n", expected.map])
  })
}

test "a maximum of 65534 has a default threshold" with scenarios {
  with_tool(() => {
    write_twelve_bit_shots(65_534)
    expect run_command(command)
      == CommandResult { stdout: "2x2, threshold 1310: 0 pixels estimated because of movement\n" }
  })
}

test "a maximum of 65535 needs a threshold" with scenarios {
  with_tool(() => {
    write_twelve_bit_shots(65_535)
    expect_refusal(command, 2, needs_threshold)
    expect_refusal("{shots} -o new.ppm -m new.pgm", 2, needs_threshold)
    expect read_file("new.ppm") is none and read_file("new.pgm") is none

    expect run_command("{command} --threshold 81")
      == CommandResult { stdout: "2x2, threshold 81: 1 pixel estimated because of movement\n" }
  })
}

test "a threshold is asked for after the headers are checked, and ahead of a copy" with scenarios {
  with_tool(() => {
    write_twelve_bit_shots(65_535)
    write_file("c", "P5 2 2 65535 \u{7}A\u{7}B\u{7}C\u{7}D")
    expect_refusal(command, 2, needs_threshold)

    expect_refusal(command.replace("1,1 d", "1,1 e"), 1, `"e": no such file or folder`)
    write_file("d", "P5 2 2 255 mnop")
    reason = "it's 2x2 with a maximum of 255, but shot 0,0 is 2x2 with a maximum of 65535"
    expect_refusal(command, 1, "\"d\": {reason}")
  })
}

test "a curve is a given threshold, and is taken at the smaller green" with scenarios {
  with_tool(() => {
    write_twelve_bit_shots(65_535)
    expect run_command("{command} --threshold 500:1100,701:1300")
      == CommandResult { stdout: "2x2, threshold curve: 1 pixel estimated because of movement\n" }
    expect run_command("{command} --threshold 500:1100,700:1300")
      == CommandResult { stdout: "2x2, threshold curve: 0 pixels estimated because of movement\n" }
  })
}

test "a curve applies to points below, along and above its pairs" with scenarios {
  with_tool(() => {
    write_file("a", `P5 21 2 255 aaaaaaaaaaaaaaaaaaaaaaaFa$aFaFa^aFaFa{aFaF`)
    write_file("b", `P5 21 2 255 bbbbbbbbbbbbbbbbbbbbb!bFbFbPbFbFbfbFbFb5bb`)
    write_file("c", `P5 21 2 255 c#cFcFc\cFcFczcFcFc2cccccccccccccccccccccc`)
    write_file("d", `P5 21 2 255 dFd!dFdFdQdFdFdfdFdFdddddddddddddddddddddd`)
    expect run_command("{command} --threshold 40:2,60:4,100:20")
      == CommandResult { stdout: "21x2, threshold curve: 9 pixels estimated because of movement\n" }
  })
}
