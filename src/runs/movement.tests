// Refusing a set in which too much moved, with --max-moved.
import server/scenarios {
  CommandResult, main_host, read_file, read_file_bytes, run_command, write_file,
}
import ../main {
  Damage, command, expect_refusal, map_not_saved, map_warning, needs_threshold, outputs, over_limit,
  photo_warning, shots, with_tool, write_checked_cloth, write_set, write_twelve_bit_shots,
}

// With the default threshold, 9 of its 25 covered points are estimated.
fn write_swaying_set() {
  write_set(6, [
    "FeHgJifqhsjuJiLkNdjulnepNdGfIhepgrit",
    "GfIhKjgritkvKjMlFekvdofqFeHgJifqhsju",
    "HgJiLkhsjulnLkNpGflnepgrGfIhKjgritkv",
    "IhKjMlitkvdoMlFeHgdofqhsHgJiLkhsjuln",
  ])
}

test "a set that's exactly at its limit is combined as it is without one" with scenarios {
  with_tool(() => {
    write_swaying_set()
    result = run_command("{command} --max-moved 36")
    expect result
      == CommandResult { stdout: "6x6, threshold 5: 9 pixels estimated because of movement\n" }
    expect run_command("{shots} -o usual.ppm -m usual.pgm") == result
    expect outputs() == (read_file_bytes("usual.ppm"), read_file_bytes("usual.pgm"))
  })
}

test "a set that's over its limit exits with 3, and gets its map but no photo" with scenarios {
  photo = each("photo", "new.ppm")
  with_tool(() => {
    write_swaying_set()
    expect_refusal("{shots} -o {photo} -m new.pgm --max-moved 35", 3, "too much moved: 9 of 25")
    expect read_file("new.ppm") is none
    expect run_command(command).exit_code == 0
    expect read_file_bytes("new.pgm") == read_file_bytes("map")
  })
}

test "a set that's over its limit leaves an earlier map, and says so" with scenarios {
  photo = each("photo", "new.ppm")
  with_tool(() => {
    write_swaying_set()
    message = "too much moved: 9 of 25 {map_not_saved}"
    expect_refusal("{shots} -o {photo} -m map --max-moved 35", 3, message)
    expect read_file("new.ppm") is none
  })
}

test "the limit on movement works with a curve" with scenarios {
  with_tool(() => {
    write_set(4, ["FeHgfqhsJiLkjuln", "GfIhgritKjMlkvdo", "HgJihsjuLkNplnep", "IhKjitkvMlFedofq"])
    arguments = "{shots} -o new.ppm -m new.pgm --threshold 90:4,130:12"
    expect_refusal("{arguments} --max-moved 44", 3, "too much moved: 4 of 9")
    expect run_command("{arguments} --max-moved 45").exit_code == 0
  })
}

test "a limit of 0 accepts a still set, and one of 100 a set that all moved" with scenarios {
  with_tool(() => {
    write_set(4, ["FeHgfqhsJiLkjuln", "GfIhgritKjMlkvdo", "HgJihsjuLkNdlnep", "IhKjitkvMlFedofq"])
    expect run_command("{command} --threshold 0 --max-moved 0")
      == CommandResult { stdout: "4x4, threshold 0: 0 pixels estimated because of movement\n" }

    write_file("c", "P5 4 4 255 HgJihsvuLkNdlnep")
    expect run_command("{command} --threshold 2 --max-moved 100")
      == CommandResult { stdout: "4x4, threshold 2: 9 pixels estimated because of movement\n" }
  })
}

test "in the order that README.md advises, a slip is seen whichever shot it follows"
    with scenarios {
  with_tool(() => {
    write_checked_cloth([1, 2, 3][each(0..3)..])
    result = run_command("{command} --max-moved 0")
    expect result.exit_code == 3 and result.stderr.contains("too much moved")
  })
}

test "a copy is refused ahead of movement, and gets no map" with scenarios {
  with_tool(() => {
    write_set(4, ["FeHgfqhsJiLkjuln", "GfIhgritKjMlkvdo", "HgJihsjuLkNdlnep", "GfIhgritKjMlkvdo"])
    arguments = "{shots} -o new.ppm -m new.pgm --threshold 0 --max-moved 10"
    expect_refusal(arguments, 1, "shot 1,0 and shot 1,1 have the same samples")
    expect read_file("new.ppm") is none and read_file("new.pgm") is none
  })
}

test "a bad shot, a bad output or a missing threshold is refused ahead of movement" with scenarios {
  damage = each(Damage.all)
  arguments = "{shots} -m new.pgm --max-moved 0"
  with_tool(() => {
    expect_refusal("{arguments} -t 0 -o no/photo", 1, `"no/photo": no such file or folder`)
    expect_refusal("{arguments} -t 0 -o a", 1, "shot 0,0 and the photo are the same file")
    write_file("d", damage.file)
    expect_refusal("{arguments} -t 0 -o photo", 1, "\"d\": {damage.reason}")
    write_twelve_bit_shots(65_535)
    expect_refusal("{arguments} -o photo", 2, needs_threshold)
    expect read_file("new.pgm") is none
  })
}

test "outputs that only the disk knows to have one name are refused ahead of movement"
    with scenarios {
  (photo, map) = each(("new", "NEW"), ("é", "É"), ("é", "e\u{301}"))
  var results = List<CommandResult>()
  for limit in ["", "--max-moved 0"] {
    with_tool(() => {
      main_host().edit_disk((edit disk) => { disk.ignores_case = true })
      results.push(run_command("{shots} -o {photo} -m {map} -t 0 {limit}"))
    })
  }

  // Unless the run was refused as busy, it has saved one output, and says which.
  expect results[0].exit_code == 1
  stderr = results[0].stderr.replace(photo_warning, map_warning)
  expect results[1] == CommandResult { ..results[0], stderr }
}

test "a run that's over its limit never replaces the map of one that runs beside it"
    with scenarios {
  accepted = "{shots} -o {each("photo", "other")} -m new.pgm"
  refused = "{shots} -o photo -m new.pgm {over_limit}"
  (first, second) = if each(true, false) { (accepted, refused) } else { (refused, accepted) }
  with_tool(() => scenarios.check_concurrent(first, second, busy: ["busy"]))
}
