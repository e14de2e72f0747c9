// Tests which files the command writes with --svg, and which it keeps.
import file_details
import server/scenarios {
  CommandResult, main_host, read_file, read_file_bytes, run_command, write_file,
}
import ../main { refused, triangle, with_tool }
import ../samples { Sample }

const not_a_picture = "--svg would overwrite a file that isn't a picture"

test "--svg saves a picture, and leaves the report as it is" with scenarios {
  with_tool(() => {
    expect run_command("triangle --svg out.svg") == run_command("triangle")
    expect read_file("out.svg") is some(picture) and picture.starts_with("<svg ")
    expect run_command("triangle --svg nowhere/out.svg").exit_code == 3
  })
}

test "--svg replaces an old picture" with scenarios {
  with_tool(() => {
    write_file("old.svg", "<svg xmlns=\"http://www.w3.org/2000/svg\"></svg>\n")
    expect run_command("--svg old.svg", input: triangle) == run_command("triangle --svg new.svg")
    expect read_file("old.svg") == read_file("new.svg")
  })
}

test "--svg fills an empty file, for joints that are very nearly in line" with scenarios {
  frame = """
    joint A 0 0\njoint B 300000000000000000000 700000000000000000001
    joint C 600000000000000000000 1400000000000000000000\nbar A B\nbar B C\npin A\npin C
    """
  report = """
    Rigid: no joint can move.
    3 joints, 2 bars, 2 supports

    Rigid clusters:
      held still: A, B, C

    Critical bars (losing any one would loosen the frame):
      A-B, B-C

    Redundant bars: none\n
    """
  with_tool(() => {
    write_file("empty.svg", "")
    expect run_command("--svg empty.svg", input: frame)
      == CommandResult { exit_code: 0, stdout: report }
    expect read_file("empty.svg") is some(picture)
      and picture.starts_with("<svg ")
      and picture.ends_with("</svg>\n")
  })
}

test "a picture that can't be saved gives exit code 3, and no report" with scenarios {
  beam = "joint A 0 0\njoint B 4 0\nbar A B\npin A\nroller B 1 0\n"
  with_tool(() => {
    expect run_command("--svg nowhere/out.svg", input: beam) == CommandResult {
      exit_code: 3,
      stderr: "wobble: \"nowhere/out.svg\": no such file or folder\n",
    }
  })
}

test "the picture never replaces the frame" with scenarios {
  with_tool(() => {
    expect run_command("triangle --svg ./triangle") == refused(not_a_picture)
    expect read_file("triangle") == triangle
  })
}

test "--svg keeps the first of two frames, as in `wobble --svg *.frame`" with scenarios {
  with_tool(() => {
    write_file("flat", triangle.replace("C 2 3", "C 2 0"))
    expect run_command("--svg triangle flat") == refused(not_a_picture)
    expect read_file("triangle") == triangle
    expect read_file("flat") == triangle.replace("C 2 3", "C 2 0")
  })
}

test "--svg keeps a frame that's added to on its way through a pipe" with scenarios {
  with_tool(() => {
    report = run_command("triangle")
    expect run_command("--svg triangle", input: "{triangle}\njoint D 2 5\nbar C D\n")
      == refused(not_a_picture)
    expect read_file("triangle") == triangle and run_command("triangle") == report
  })
}

test "--svg keeps a frame with a mistake in it, even if it's named like a picture" with scenarios {
  with_tool(() => {
    write_file("draft.svg", "joint A 0\nbar A\n")
    expect run_command("--svg draft.svg", input: triangle) == refused(not_a_picture)
    expect read_file("draft.svg") == "joint A 0\nbar A\n"
  })
}

// How a file begins, and whether the picture may replace it, with nothing after that or with more.
table Opening | text: Str       | alone: Bool | with_more: Bool {
  nothing     | ""              | true        | false
  picture     | "<svg"          | true        | true
  cut_short   | "<sv"           | false       | false
  capitals    | "<SVG"          | false       | false
  indented    | " <svg"         | false       | false
  marked      | "\u{feff}<svg"  | false       | false
  declared    | "<?xml?><svg"   | false       | false
  commented   | "# <svg\n"      | false       | false
  statement   | "joint A 0 0\n" | false       | false
}

test "only an empty file or a picture is replaced, whatever its name" (rest: List<u8>)
    with scenarios {
  opening = each(Opening.all)
  name = each("old.svg", "old.frame")
  more = concat([each("\n", "x"), rest])
  with_tool(() => {
    expected = run_command("triangle --svg new.svg")
    for (contents, is_replaced) in [
      (concat([opening.text]), opening.alone),
      (concat([opening.text, more]), opening.with_more),
    ] {
      write_file(name, contents)
      outcome = run_command("triangle --svg {name}")
      if is_replaced {
        expect outcome == expected and read_file(name) == read_file("new.svg")
      } else {
        expect outcome == refused(not_a_picture) and read_file_bytes(name) == contents
      }
    }
  })
}

test "however a frame is given, its file is kept, and so is any other" (sample: Sample)
    with scenarios {
  text = sample.text(:tiny)
  source = each("frame", "copy", "-", "")
  with_tool(() => {
    write_file("frame", text)
    write_file("copy", text)
    write_file("other", "x".repeat(text.size))

    expect run_command("{source} --svg frame", input: text) == refused(not_a_picture)
    expect read_file("frame") == text

    expect run_command("{source} --svg other", input: text) == refused(not_a_picture)
    expect read_file("other") == "x".repeat(text.size)
  })
}

test "a mistake in the frame is reported before a file that isn't a picture" with scenarios {
  with_tool(() => {
    expect run_command("--svg triangle", input: "pin A")
      == refused("line 1: there's no joint named A")
    expect read_file("triangle") == triangle
  })
}

test "a joint's second support is refused, and the file that --svg names is kept" with scenarios {
  beam = "joint A 0 0\njoint B 4 0\nbar A B\npin A\nroller A 1 0\n"
  with_tool(() => {
    write_file("notes.txt", "Check the bearings.\n")
    expect run_command("--svg notes.txt", input: beam)
      == refused("line 5: joint A already has a support")
    expect read_file("notes.txt") == "Check the bearings.\n"
  })
}

const read_only = 0x100
const write_only = 0x80

test "a read-only file that isn't a picture gives exit code 2" with scenarios {
  with_tool(() => {
    main_host().edit_disk(disk => {
      with Fs, Disk, FileInfo, FileControl = edit disk { file_details.chmod("triangle", read_only) }
    })

    expect run_command("--svg triangle", input: triangle) == refused(not_a_picture)
    expect read_file("triangle") == triangle
  })
}

test "a file that can't be read to tell is left alone, with exit code 3" with scenarios {
  contents = each("<svg/>", "joint A 0 0")
  with_tool(() => {
    write_file("sealed", contents)
    main_host().edit_disk(disk => {
      with Fs, Disk, FileInfo, FileControl = edit disk { file_details.chmod("sealed", write_only) }
    })

    expect run_command("triangle --svg sealed")
      == CommandResult { exit_code: 3, stderr: "wobble: \"sealed\": access is denied\n" }
    expect read_file("sealed") == contents
  })
}
