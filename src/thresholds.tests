import random
import ./model

fn limits_at(text: Str, levels: [u16]) -> List<u16> {
  some(:curve(curve)) = Threshold.read(text) else panic("not a curve")
  levels.map(level => curve.limit_at(level))
}

test "a curve is flat beyond its ends, and a line that's rounded down between its pairs" {
  expect limits_at("40:2,60:4,100:20", [0, 40, 49, 50, 59, 60, 62, 63, 99, 100, 65_535])
    == [2, 2, 2, 3, 3, 4, 4, 5, 19, 20, 20]
  expect limits_at("9:7", [0, 9, 65_535]) == [7, 7, 7]
  expect limits_at("0:0,65535:65535", [0, 1, 65_534, 65_535]) == [0, 1, 65_534, 65_535]
  expect limits_at("65534:0,65535:65535", [65_534, 65_535]) == [0, 65_535]
}

test "any curve reads back from its text, and has the model's values" (seed: u32, level: u16) {
  var rng = random.new(seed)
  pairs = model.random_curve(65_535, edit rng)
  text = model.curve_text(pairs)
  expect Threshold.read(text).map(threshold => "{threshold}") == text
  expect limits_at(text, [level]) == [u16(model.value_at(pairs, level))]
}

test "a plain number may have a sign or leading zeros" {
  expect Threshold.read(each("5", "+5", "005")) == :plain(5)
}

const not_thresholds: List<Text> = [
  "", "-1", "65536", "1.5", "1,2", ":", "1:", ":1", "1:2:3", "1:2,", ",1:2", "1:2,,3:4", "1:2,3",
  "1:2, 3:4", " 1:2", "1:2\n", "1:2;3:4", "+1:2", "1:-0", "1:2.0", "0x1:2", "65536:1", "1:65536",
  "1:99999999999999999999", "5:1,5:1", "5:1,5:2", "5:1,4:2", "4:2,5:1", "1:1,3:3,2:4",
]

test "text that's neither a number nor a curve isn't a threshold" {
  expect Threshold.read(each(not_thresholds)) is none
}
