// Mistakes in the command line, and the help.
import server/scenarios { run_command }
import ../main { command, expect_refusal, has_old_outputs, measuring, outputs, shots, with_tool }

test "a set with a missing, repeated or unknown shift is refused" with scenarios {
  with_tool(() => {
    three = "--out photo --map map --shot 0,0 a --shot 1,0 b --shot 1,1 d"
    expect_refusal(three, 2, "shift 0,1 is missing")
    expect_refusal("{three} --shot 1,0 c", 2, "shift 1,0 is repeated")
    expect_refusal("{command} --shot 1,1 d", 2, "shift 1,1 is repeated")
    expect_refusal("{three} --shot 0,2 c", 2, `"0,2" isn't a shift: use 0,0 or 1,0 or 0,1 or 1,1`)
  })
}

test "a bad option exits with 2" with scenarios {
  option = each("-t -1", "-t 65536", "-t 1.5", "-p rgbg", "extra")
  with_tool(() => { expect run_command("{command} {option}").exit_code == 2 })
}

test "combining requires both outputs" with scenarios {
  with_tool(() => {
    expect_refusal("{shots} --map map", 2, "--out is needed (see --help)")
    expect_refusal("{shots} --out photo", 2, "--map is needed (see --help)")
  })
}

test "measuring and combining refuse each other's options" with scenarios {
  with_tool(() => {
    for (option, value) in [("--out", "photo"), ("--map", "map"), ("--threshold", "5")] {
      message = "{option} can't be used with --measure (see --help)"
      expect_refusal("{measuring} {option} {value}", 2, message)
    }

    for option in ["--black", "--flicker"] {
      expect_refusal("{command} {option} 0", 2, "{option} needs --measure (see --help)")
      expect_refusal("{shots} {option} 5", 2, "{option} needs --measure (see --help)")
    }
  })
}

test "black is from 0 to 65535, and flicker from 0 to 100" with scenarios {
  with_tool(() => {
    expect run_command("{measuring} --black 65535").stdout == "103:32\n"
    expect run_command("{measuring} --flicker 100").stdout == "103:135\n"
    for bad in ["--black 65536", "--black -1", "--flicker 101", "--flicker -1", "--flicker 1.5"] {
      result = run_command("{measuring} {bad}")
      expect result.exit_code == 2 and result.stderr.contains(bad.cut(' ').0)
    }
  })
}

test "a bad curve exits with 2, and the option is named" with scenarios {
  with_tool(() => {
    result = run_command("{command} --threshold {each("100:9,110:8", "9:1,9:2", "1:65536", "1:")}")
    expect result.exit_code == 2 and result.stdout == "" and result.stderr.contains("--threshold")
    expect has_old_outputs()
  })
}

test "a bad limit on movement exits with 2, as does one with --measure" with scenarios {
  with_tool(() => {
    for bad in ["101", "-1", "1.5", "5%", "1e1", "half", "", "99999999999999999999"] {
      result = run_command("{command} --max-moved={bad}")
      expect result.exit_code == 2 and result.stdout == "" and result.stderr.contains("--max-moved")
    }

    message = "--max-moved can't be used with --measure (see --help)"
    for limit in [0, 50, 100] {
      expect_refusal("{measuring} --max-moved {limit}", 2, message)
    }
  })
}

test "the help says when a threshold is required" with scenarios {
  with_tool(() => {
    expect run_command("--help").stdout.contains("2% of the maximum, but required if that's 65535")
  })
}

test "the help has curves and the options for measuring" with scenarios {
  with_tool(() => {
    help = run_command("--help").stdout
    for words in ["LEVEL:N", "--measure", "--black B", "--flicker P"] {
      expect help.contains(words)
    }
  })
}

test "the help has the limit on movement and its exit code" with scenarios {
  with_tool(() => {
    help = run_command("--help").stdout
    expect help.contains("--max-moved P") and help.contains("exit with 3")
  })
}
