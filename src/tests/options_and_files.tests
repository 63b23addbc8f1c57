// The command's options, and files that can't be read or written.
import server/scenarios { check_all_or_nothing, read_file, run_command, start_command, write_file }
import ../main { moves_header, refused, sample_docket, with_tool }
import ./wordings { memorial_day }

const out_is_rules = "--out: can't end in .rules, since that names a rules file (see --help)"

test "bad options, and files that can't be read or written" with scenarios {
  with_tool(() => {
    expect run_command("in north west -o out") == refused(2, `"west": no such file or folder`)
    expect run_command("in north south -o ./in") == refused(2, "--out is one of the inputs")
    expect run_command("in north south -o south") == refused(2, "--out is one of the inputs")
    for size in ["599", "lots"] {
      expect run_command("in north south -o out --cache {size}")
        == refused(2, "--cache has to be a size such as 16M, of at least 600 bytes")
    }

    expect run_command("in north south -o no/out") == refused(3, `"no/out": no such file or folder`)
    expect run_command("in -o out").exit_code == 2
    expect run_command("--help").stdout.contains("usage")
  })
}

test "a rules file isn't lost if the output's name is forgotten" with scenarios {
  with_tool(() => {
    write_file("in", "id,court,event_date,rule,deadline\n1,B,2027-05-28,1 court day,2027-05-28\n")
    write_file("a.rules", memorial_day)
    write_file("b.rules", "[B]\n")
    expect run_command("in --out a.rules b.rules") == refused(2, out_is_rules)

    write_file(
      "in",
      "id,court,event_date,rule,deadline\n1,A,2027-05-28,1 court day,2027-05-31\n"
        + "2,B,2027-05-28,1 court day,2027-05-31\n",
    )
    ran = run_command("in a.rules b.rules --out new.csv")
    expect (ran.exit_code, ran.stdout) == (0, moves_header + "2,1,A,2027-05-31,2027-06-01,1\n")
  })
}

test "however --out is given, a name that ends in .rules is never written" with scenarios {
  name = each("x.rules", "X.RULES", "./x.csv.Rules", "é.rUleS", ".rules")
  earlier: Text? = each(none, "[West]\n")
  with_tool(() => {
    if earlier is some(text) { write_file(name, text) }
    for option in ["--out {name}", "--out={name}", "-o {name}", "-o{name}"] {
      for place in 0..=3 {
        var args: List<Text> = ["in", "north", "south"]
        args.insert(place, option)
        expect run_command(args.join(" ")) == refused(2, out_is_rules)
        expect read_file(name) == earlier
      }
    }
  })
}

test "--out may have any other name" with scenarios {
  name = each("rules", "new_rules", "x.rules.csv", "x.rule")
  with_tool(() => {
    expect run_command("in north south --out {name}").exit_code == 0
    expect read_file(name) == sample_docket("2027-12-06", "2028-01-03")
  })
}

// Excel's plain CSV, on Windows, saves a non-breaking space as this one byte.
test "a rule that isn't UTF-8 is rejected with its line" with scenarios {
  with_tool(() => {
    write_file("in", concat([
      sample_docket("", ""),
      "c,South,2027-01-01,14",
      [0xa0],
      "court days,",
    ]))
    expect run_command("in north south -o out") == refused(2, "in:4: this line isn't UTF-8 text")
  })
}

test "wherever a file stops being UTF-8, that line is named" with scenarios {
  lines = ["\u{feff}é\r\n", "\n", "\"a\n", "b\"\n", "c"]
  (name, bad_line) = (each("in", "south"), each(0..lines.size))
  with_tool(() => {
    // A byte that begins no character, and characters that are cut short.
    for bad in [concat([[0xa0]]), concat([[0xc3]]), concat([[0xe2, 0x80]])] {
      (before, after) = (lines[..bad_line].join(""), lines[bad_line..].join(""))
      write_file(name, concat([before, bad, after, bad]))
      expect run_command("in north south -o out")
        == refused(2, "{name}:{bad_line + 1}: this line isn't UTF-8 text")
      expect read_file("out") is none
    }
  })
}

test "a list of moves that's lost is an error" with scenarios {
  with_tool(() => {
    process = start_command("in north south -o out")
    process.close_output()
    expect process.wait_for_exit(1m) == 3
  })
}

test "whatever fails, the output file is the old one or the new one" with scenarios {
  with_tool(() => {
    write_file("out", "earlier")
    check_all_or_nothing("in north south -o out")
  })
}
