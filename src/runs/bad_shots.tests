// Refusing a shot that's damaged, is a copy or changes during the run.
import sim
import server/scenarios { CommandResult, read_file_bytes, run_command, write_file }
import ../main {
  Damage, Rewrite, command, expect_refusal, has_old_outputs, measuring, most_operations, outputs,
  shots, with_tool,
}

test "a bad shot leaves the old photo and map" with scenarios {
  damage = each(Damage.all)
  name = each("b", "c", "d")
  with_tool(() => {
    write_file(name, damage.file)
    expect_refusal(command, 1, "\"{name}\": {damage.reason}")
  })
}

test "a file that can't be opened is named" with scenarios {
  with_tool(() => {
    expect_refusal(command.replace("1,1 d", "1,1 e"), 1, `"e": no such file or folder`)
    expect_refusal("{shots} -o no/photo -m map", 1, `"no/photo": no such file or folder`)
    expect_refusal("{shots} -o photo -m no/map", 1, `"no/map": no such file or folder`)
  })
}

test "a bad shot is reported ahead of a later one that can't be opened" with scenarios {
  with_tool(() => {
    write_file("b", "P5 2 2 255 e")
    arguments = each(command, measuring).replace("1,1 d", "1,1 e")
    expect_refusal(arguments, 1, `"b": it ends before its last row`)
  })
}

test "one file can't be two shots" with scenarios {
  with_tool(() => {
    twice = command.replace("1,1 d", "1,1 ./b")
    expect_refusal(twice, 1, "shot 1,0 and shot 1,1 are the same file")
  })
}

test "a copy of a shot is refused, whatever its header's comments and spacing" with scenarios {
  with_tool(() => {
    write_file("d", "P5\n# exported again\n2 2\n255\nefgh")
    expect_refusal(command, 1, "shot 1,0 and shot 1,1 have the same samples")
  })
}

test "of two copies, the first shot's is named, whatever the order given" with scenarios {
  with_tool(() => {
    write_file("c", "P5 2 2 255 efgh")
    write_file("d", "P5 2 2 255 abcd")
    shuffled = "--shot 0,1 c --shot 1,0 b --shot 1,1 d --shot 0,0 a -o photo -m map"
    expect_refusal(shuffled, 1, "shot 0,0 and shot 1,1 have the same samples")
  })
}

test "a sample that the photo doesn't use makes two shots different" with scenarios {
  with_tool(() => {
    write_file("d", "P5 2 2 255 ijkm")
    expect run_command("{command} --threshold 2")
      == CommandResult { stdout: "2x2, threshold 2: 1 pixel estimated because of movement\n" }
  })
}

test "a bad shot is reported ahead of a copy" with scenarios {
  damage = each(Damage.all)
  with_tool(() => {
    write_file("b", "P5 2 2 255 abcd")
    write_file("d", damage.file)
    expect_refusal(command, 1, "\"d\": {damage.reason}")
  })
}

test "a sample above the maximum is reported ahead of a copy" with scenarios {
  with_tool(() => {
    for (name, samples) in [("a", "abcd"), ("b", "abcd"), ("c", "ijkz"), ("d", "mnop")] {
      write_file(name, "P5 2 2 120 {samples}")
    }

    expect_refusal(command, 1, `"c": it has a sample of 122, above its maximum of 120`)
  })
}

test "whenever a shot is overwritten, a run uses one version of it or is refused" with scenarios {
  (name, rewrite, operation) = (each("a", "d"), each(Rewrite.all), each(1..=most_operations))
  with_tool(() => {
    expect run_command("{shots} -o first.ppm -m first.pgm").exit_code == 0
    first = (read_file_bytes("first.ppm"), read_file_bytes("first.pgm"))
    scenarios.wait(1s)

    (result, rewritten) = sim.pause_at_file_operation(
      operation,
      1m,
      () => run_command(command),
      _ => write_file(name, rewrite.file),
    )

    if operation == most_operations { expect rewritten is none }
    if result.exit_code != 0 {
      expect result.exit_code == 1 and rewritten is not none
      expect has_old_outputs()
      expect result.stderr.contains("\"{name}\": ") or result == run_command(command)
    } else if outputs() != first {
      during = outputs()
      expect run_command(command) == result and outputs() == during
    }
  })
}
