// What a run leaves and says after a crash, or on a disk that's full or failing.
import server/scenarios { CommandResult, main_host, read_file, read_file_bytes, run_command }
import ../main {
  command, first_shot, has_old_outputs, map_not_saved, map_warning, most_operations, moved_map,
  outputs, over_limit, photo_warning, shots, still_map, still_photo, with_tool,
}

test "a disk with no room for both outputs replaces neither" with scenarios {
  room = each(0..38)  // The photo takes 23 bytes, and the map 15.
  with_tool(() => {
    main_host().edit_disk((edit disk) => { disk.free_bytes = room })
    expect run_command(command).exit_code == 1
    expect has_old_outputs()
  })
}

test "a kill, a power cut or a failing disk leaves each output whole" with scenarios {
  with_tool(() => {
    simulate(() => { _ = run_command(command) })

    is_new = read_file("photo") != "old photo"
    expect not is_new or read_file("photo") == still_photo
    expect read_file("map") == "old map" or (is_new and read_file_bytes("map") == still_map)
    expect read_file("a") == first_shot
  })
}

test "after a crash or a failing disk, a second run mends both outputs and leaves no draft"
    with scenarios {
  with_tool(() => {
    simulate(() => { _ = run_command(command) })

    expect run_command(command).exit_code == 0
    expect read_file("photo") == still_photo
    expect read_file_bytes("map") == still_map
    main_host().edit_disk((edit disk) => {
      expect disk.files.keys().sorted() == ["a", "b", "c", "d", "map", "photo"]
    })
  })
}

test "if the map's rename or the last sync fails, the message says what may have been saved"
    with scenarios {
  (fault, reason) = each(
    ("error(Disk.publish, 2, failed(full))", "the disk is full"),
    ("error(Disk.sync_yielding, 2, failed(other))", "the system reported an error"),
  )
  with_tool(() => {
    result = simulate(replay: fault, () => run_command(command))
    stderr = "sensor-shift: \"map\": {reason} ({photo_warning}, and {map_warning})\n"
    expect result == CommandResult { exit_code: 1, stderr }

    // A simulation cuts the power after a failed sync, which undoes the map's rename.
    expect read_file("photo") != "old photo" and read_file("map") == "old map"
  })
}

// The ways in which a run puts files in place. The last is on a disk that ignores case.
table Ending | photo: Str | map: Str  | options: Str {
  replacing  | "photo"    | "map"     | ""
  making     | "new.ppm"  | "new.pgm" | ""
  moved      | "photo"    | "new.pgm" | "--threshold 2 --max-moved 99"
  one_name   | "é"        | "É"       | ""
}

// If the run exits with 1, it has to warn of each output that changed, and of none if it never
// tried to put one in place.
fn expect_true_warnings(ending: Ending, run: fn(Str) -> CommandResult) {
  main_host().edit_disk((edit disk) => { disk.ignores_case = ending == :one_name })
  (old_photo, old_map) = (read_file_bytes(ending.photo), read_file_bytes(ending.map))
  result = run("{shots} -o {ending.photo} -m {ending.map} {ending.options}")
  if Stderr.write.calls.any(call => call.result is some(:failed(_))) { return }

  (of_photo, of_map) = (result.stderr.contains(photo_warning), result.stderr.contains(map_warning))
  if result.exit_code != 1 or Disk.publish.calls.is_empty() {
    expect not of_photo and not of_map
  } else {
    expect of_photo or read_file_bytes(ending.photo) == old_photo
    expect of_map or read_file_bytes(ending.map) == old_map or ending == :one_name
    expect not of_photo or ending != :moved
  }
}

test "whatever fails, a run that exits with 1 says which outputs may have changed" with scenarios {
  ending = each(Ending.all)
  with_tool(() => expect_true_warnings(ending, arguments => simulate(() => run_command(arguments))))
}

test "whichever one call to the disk fails, the run says which outputs may have changed"
    with scenarios {
  (ending, passing) = (each(Ending.all), each(0..=most_operations))
  with_tool(() => expect_true_warnings(ending, arguments => {
    main_host().edit_disk((edit disk) => { disk.failing_calls = [passing] })
    result = run_command(arguments)
    main_host().edit_disk((edit disk) => {
      if passing == most_operations { expect not disk.failing_calls.is_empty() }
      disk.failing_calls = []
    })

    result
  }))
}

test "whatever fails, a set that's over its limit replaces nothing, and its message is true"
    with scenarios {
  map = each("map", "new.pgm")
  with_tool(() => {
    var result = CommandResult {}
    simulate(() => {
      result = run_command("{shots} -o photo -m {map} {over_limit}")
    })

    expect has_old_outputs()
    is_saved = read_file_bytes("new.pgm") == moved_map
    expect is_saved or read_file_bytes("new.pgm") is none
    expect result.exit_code != 0 and result.stdout == ""
    if result.exit_code == 3 {
      expect is_saved == (map == "new.pgm")
      if Stderr.write.calls.any(call => call.result is some(:failed(_))) {
        expect result.stderr == ""
      } else {
        expect result.stderr.contains(map_not_saved) == not is_saved
      }
    }
  })
}
