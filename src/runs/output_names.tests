// Outputs whose names lead to a shot, a draft, each other or another run's.
import server/scenarios { main_host, read_file, read_file_bytes, run_command, write_file }
import ../main {
  command, draft_of_p, expect_refusal, first_shot, make_link, shots, still_map, still_photo,
  with_tool,
}

test "an output can't replace a shot or the other output" with scenarios {
  with_tool(() => {
    expect_refusal("{shots} -o a -m map", 1, "shot 0,0 and the photo are the same file")
    expect_refusal("{shots} -o photo -m ./d", 1, "shot 1,1 and the map are the same file")
    expect_refusal("{shots} -o photo -m photo", 1, "the photo and the map are the same file")
    expect_refusal("{shots} -o new -m ./new", 1, "the photo and the map are the same file")
    expect read_file("a") == first_shot and read_file("d") == "P5 2 2 255 mnop"
    expect read_file("new") is none
  })
}

test "a shot that's named like a leftover draft isn't removed" with scenarios {
  name = each(draft_of_p, "link")
  with_tool(() => {
    write_file(draft_of_p, "P5 2 2 255 mnop")
    make_link(draft_of_p, "link")

    arguments = "{shots.replace("1,1 d", "1,1 {name}")} -o p -m map"
    expect_refusal(arguments, 1, "\"{name}\": it's named like an unfinished save, so rename it")
    expect read_file(draft_of_p) == "P5 2 2 255 mnop"
  })
}

test "an old map that's named like a leftover draft isn't removed" with scenarios {
  with_tool(() => {
    write_file(draft_of_p, "old map")
    write_file("d", "P5 2 2 255 mno")
    expect run_command("{shots} -o p -m {draft_of_p}").exit_code == 1
    expect read_file(draft_of_p) == "old map"
  })
}

test "a map that's a link to the new photo is refused before either is made" with scenarios {
  with_tool(() => {
    make_link("new", "link")
    expect_refusal("{shots} -o new -m link", 1, "the photo and the map are the same file")
    expect read_file("new") is none
  })
}

test "a map that's the new photo's name in another case is refused" with scenarios {
  with_tool(() => {
    main_host().edit_disk((edit disk) => { disk.ignores_case = true })
    expect_refusal("{shots} -o new -m NEW", 1, `"new": it's busy`)  // They share one draft.
    expect read_file("new") is none and read_file("NEW") is none
  })
}

// Names to give an output, and the files that they lead to.
const output_names: List<(Text, Text)> = [
  ("a", "a"),
  ("to_a", "a"),
  ("photo", "photo"),
  ("to_photo", "photo"),
  ("p", "p"),
  ("./p", "p"),
  ("to_p", "p"),
  ("to_to_p", "p"),
  (draft_of_p, draft_of_p),
  ("to_draft", draft_of_p),
]

fn make_links() {
  make_link("a", "to_a")
  make_link("photo", "to_photo")
  make_link("p", "to_p")
  make_link("to_p", "to_to_p")
  make_link(draft_of_p, "to_draft")
}

test "whatever the outputs are named, both are saved or no file changes" with scenarios {
  (photo, photo_file) = each(output_names)
  (map, map_file) = each(output_names)
  has_draft = each(false, true)
  with_tool(() => {
    make_links()
    if has_draft { write_file(draft_of_p, "old") }
    earlier = output_names.map(((_, file)) => read_file_bytes(file))

    result = run_command("{shots} -o {photo} -m {map}")
    if result.exit_code == 0 {
      expect read_file(photo_file) == still_photo
      expect read_file_bytes(map_file) == still_map
      expect read_file("a") == first_shot
    } else {
      expect result.exit_code == 1
      expect output_names.map(((_, file)) => read_file_bytes(file)) == earlier
      expect (photo_file, map_file) is not ("p", "photo") | ("photo", "p")
    }
  })
}

test "two runs that share an output end as if one had followed the other" with scenarios {
  names = each("-o photo -m map", "-o photo -m other", "-o other -m map", "-o map -m photo")
  with_tool(() => scenarios.check_concurrent(command, "{shots} {names} --threshold 2", busy: [
    "busy",
  ]))
}
