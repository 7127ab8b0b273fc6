import server/scenarios { main_host, read_file_bytes, write_file }
import ./command { closing_lines, with_tool }

test "a machine file that an earlier run left in the folder is named" with scenarios {
  with_tool(() => {
    write_file("rose.txt", "line 0,0 20,0\n")
    write_file("tulip.txt", "line 0,0 0,30\n")
    for name in ["m.dst", "b.dst", "Z.DST", "a.dst.txt", "done/c.dst"] {
      write_file("out/{name}", "LA:old\n")
    }

    expect closing_lines("rose.txt out --dst out/m.dst --hoop 100x100") == [
      "Machine file: 20.0 x 0.0 mm, stitches 17, left out 0",
      "Not from this run: Z.DST",
      "Not from this run: b.dst",
    ]

    expect closing_lines("tulip.txt out")
      == ["Not from this run: Z.DST", "Not from this run: b.dst", "Not from this run: m.dst"]
  })
}

// These are in the order of their bytes, and `is_named` says which a summary has to account for.
table Neighbor | path: Str           | is_named: Bool {
  bare         | "out/.dst"          | true
  capital      | "out/Z.DST"         | true
  spaced       | "out/a b.Dst"       | true
  longer       | "out/a.dst.txt"     | false
  plain        | "out/m.dst"         | true
  no_dot       | "out/mdst"          | false
  below        | "out/old.dst/m.dst" | false
  accented     | "out/é.dsT"         | true
  elsewhere    | "m.dst"             | false
}

// Each is a run's FILE, if it has one.
type Runs = List<Neighbor?> where it.size <= 5

test "after any runs, each machine file in the folder is the last run's or is named" (
  runs: Runs,
  found: List<Neighbor>,
) with scenarios {
  with_tool(() => {
    for neighbor in found + [Neighbor.below] { write_file(neighbor.path, "LA:old") }
    for written in runs {
      others = Neighbor.all.filter(neighbor => written != neighbor)
      held = others.map(other => read_file_bytes(other.path))
      options = if written is some(file) { "--dst './{file.path}' --hoop 100x100" } else { "" }
      lines = closing_lines("design out {options}")

      stale = others
        .filter(other => other.is_named and read_file_bytes(other.path) is not none)
        .map(other => "Not from this run: {other.path.trim_prefix("out/")}")
      expect lines[Int(written is not none)..] == stale
      expect others.map(other => read_file_bytes(other.path)) == held
    }
  })
}

test "this run's machine file isn't named, on a disk that ignores case" with scenarios {
  with_tool(() => {
    main_host().edit_disk(disk => { disk.ignores_case = true })
    write_file("out/m.dst", "LA:old")
    expect closing_lines("design out --dst OUT/M.DST --hoop 100x100").size == 1
  })
}
