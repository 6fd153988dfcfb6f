expect parse("0,0") == :home
expect parse("1,0") == :right
expect parse("0,1") == :down
expect parse("1,1") == :diagonal

test "only the four shifts are read" {
  expect parse(each("", "0", "2,0", "-1,0", "0,0,0", "0, 1", "home")) is none
}

expect arrange([:down, :home, :diagonal, :right]) == [1, 3, 0, 2]
expect arrange([]) fails BadSet.missing(:home)
expect arrange([:home, :right, :diagonal]) fails BadSet.missing(:down)
expect arrange([:home, :right, :diagonal, :diagonal]) fails BadSet.repeated(:diagonal)
expect arrange([:home, :right, :down, :diagonal, :right]) fails BadSet.repeated(:right)
