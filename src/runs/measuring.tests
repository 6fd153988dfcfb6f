// Measuring a set with --measure.
import sim
import server/scenarios { CommandResult, main_host, run_command, write_file }
import ../main {
  Damage, Rewrite, command, draft_of_p, expect_refusal, map_not_saved, measuring, most_operations,
  shots, with_tool, write_checked_cloth, write_set, write_twelve_bit_shots,
}
import ../model { not_still }

test "measuring prints a curve that combining accepts, and changes no file" with scenarios {
  with_tool(() => {
    write_file("a", "P5 11 2 255 aaaaaaaaaaaa#a7a8a<aha")
    write_file("b", "P5 11 2 255 bbbbbbbbbbbb)b2bKbHb~b")
    write_file("c", "P5 11 2 255 cc(c-cGcIcwccccccccccc")
    write_file("d", "P5 11 2 255 #d9d;dEdnddddddddddddd")
    var before = Map<Text, List<u8>>()
    main_host().edit_disk((edit disk) => { before = disk.files })

    result = run_command("{measuring} --pattern grbg --black 40 --flicker 10")
    expect result == CommandResult { stdout: "55:17,71:43,72:43,119:63\n" }
    main_host().edit_disk((edit disk) => { expect disk.files == before })
    expect run_command("{command} --pattern grbg --threshold {result.stdout.trim()}")
      == CommandResult { stdout: "11x2, threshold curve: 0 pixels estimated because of movement\n" }
  })
}

test "measuring needs no threshold at a maximum of 65535" with scenarios {
  with_tool(() => {
    write_twelve_bit_shots(65_535)
    expect run_command(measuring) == CommandResult { stdout: "600:9608\n" }
  })
}

test "one stray point in 1,001 doesn't shape the curve" with scenarios {
  with_tool(() => {
    write_file("a", "P5 1002 2 255 {"a".repeat(1002)}{"da".repeat(501)}")
    write_file("b", "P5 1002 2 255 {"b".repeat(1002)}(b{"db".repeat(500)}")
    write_file("c", "P5 1002 2 255 cZ{"ce".repeat(500)}{"c".repeat(1002)}")
    write_file("d", "P5 1002 2 255 {"de".repeat(501)}{"d".repeat(1002)}")
    expect run_command(measuring) == CommandResult { stdout: "100:16\n" }
  })
}

test "one wide difference doesn't make a group noisy" with scenarios {
  with_tool(() => {
    for (name, samples) in [
      ("a", "aaaaaada"),
      ("b", "bbbbAbdb"),
      ("c", "c~cfcccc"),
      ("d", "dedddddd"),
    ] {
      write_file(name, "P5 4 2 255 {samples}")
    }

    expect run_command(measuring) == CommandResult { stdout: "100:24\n" }
  })
}

test "noise of exactly half the maximum is measured, whatever the flicker" with scenarios {
  with_tool(() => {
    samples = ["abcd", "efgh", "iukl", "mnop"]
    write_set(2, samples, 240)
    expect run_command(measuring) == CommandResult { stdout: "103:120\n" }
    expect run_command("{measuring} --flicker 100") == CommandResult { stdout: "103:223\n" }

    write_set(2, samples, 239)
    expect_refusal(measuring, 3, not_still(239))
  })
}

test "a cloth that slipped isn't measured" with scenarios {
  with_tool(() => {
    write_checked_cloth([2, 3])
    expect_refusal(measuring, 3, not_still(4095))
  })
}

test "a curve that's too loose to be measured can still be given" with scenarios {
  with_tool(() => {
    write_set(2, ["abcd", "efAh", "i~kl", "mnop"])
    expect_refusal(measuring, 3, not_still(255))
    expect_refusal("{command} --max-moved 0", 3, "too much moved: 1 of 1 {map_not_saved}")
    expect run_command("{command} --threshold 65:496 --max-moved 0")
      == CommandResult { stdout: "2x2, threshold curve: 0 pixels estimated because of movement\n" }
  })
}

test "measuring names a repeated shift, and a shot of another size" with scenarios {
  with_tool(() => {
    repeated = "--shot 0,0 a --shot 1,0 b --shot 1,1 d --shot 1,0 c --measure"
    expect_refusal(repeated, 2, "shift 1,0 is repeated")
    write_file("c", "P5 3 2 255 ijklmn")
    expect_refusal(measuring, 1, "\"c\": {Damage.other_size.reason}")
  })
}

test "measuring refuses the shifts and shots that combining does" with scenarios {
  last_shot = each(
    "",
    "--shot 1,0 d",
    "--shot 2,2 d",
    "--shot 1,1 ./b",
    "--shot 1,1 e",
    "--shot 1,1 {draft_of_p}",
  )
  with_tool(() => {
    write_file(draft_of_p, "P5 2 2 255 mnop")
    arguments = shots.replace("--shot 1,1 d", last_shot)
    refusal = run_command("{arguments} -o photo -m map")
    expect refusal.exit_code != 0 and run_command("{arguments} --measure") == refusal
  })
}

test "measuring refuses a copy, and a bad shot ahead of it" with scenarios {
  damage = each(Damage.all)
  with_tool(() => {
    write_file("d", "P5 2 2 255 efgh")
    expect_refusal(measuring, 1, "shot 1,0 and shot 1,1 have the same samples")
    write_file("c", damage.file)
    expect_refusal(measuring, 1, "\"c\": {damage.reason}")
  })
}

test "a copy is refused ahead of a set that's not still enough" with scenarios {
  with_tool(() => {
    write_set(2, ["abcd", "efAh", "i~kl", "abcd"])
    expect_refusal(measuring, 1, "shot 0,0 and shot 1,1 have the same samples")
  })
}

test "whenever a shot is overwritten, one version of it is measured, or none" with scenarios {
  (rewrite, operation) = (each(Rewrite.all), each(1..=most_operations))
  with_tool(() => {
    first = run_command(measuring)
    scenarios.wait(1s)

    (result, rewritten) = sim.pause_at_file_operation(
      operation,
      1m,
      () => run_command(measuring),
      _ => write_file("b", rewrite.file),
    )

    if operation == most_operations { expect rewritten is none }
    if result != first and result != run_command(measuring) {
      expect result.exit_code == 1 and result.stdout == "" and result.stderr.contains(`"b": `)
    }
  })
}
