// These tests run the real main on a simulated machine.
import server/scenarios { CommandResult, run_command, start_command, write_file }
import ./samples { catalog_json, csv_of }

const adjuster_csv: [u8] = embed "../example/adjuster.csv"
const contractor_csv: [u8] = embed "../example/contractor.csv"
const example_sheet: [u8] = embed "../example/sheet.txt"
const compare = "a.csv c.csv --catalog catalog.json"

fn with_example(scene: fn()) {
  scenarios.run(
    main,
    autostart: false,
    files: [("a.csv", adjuster_csv), ("c.csv", contractor_csv), ("catalog.json", catalog_json)],
    scene,
  )
}

test "the example prints its sheet" with scenarios {
  with_example(() => {
    expect run_command(compare) == CommandResult { stdout: example_sheet.utf8_lossy() }
  })
}

test "two empty estimates have no gap" with scenarios {
  with_example(() => {
    write_file("empty.csv", csv_of([]))
    printed = run_command("empty.csv empty.csv -c catalog.json").stdout
    expect printed.contains("Gap                    $0.00") and not printed.contains("DIFFERENCES")
  })
}

test "--pair joins two rooms" with scenarios {
  with_example(() => {
    write_file("a.csv", csv_of(["Den,Paint,10,SF,1,"]))
    write_file("c.csv", csv_of(["Study,Paint,10,SF,2,"]))
    printed = run_command("{compare} --pair den=study").stdout
    expect printed.contains("1. +$10.00  Unit price  Den: Paint")
    expect printed.ends_with("Den       Study       paired by --pair\n")
  })
}

test "a guess is marked, and --no-guess turns it off" with scenarios {
  with_example(() => {
    write_file("a.csv", csv_of(["Den,Prime and paint,10,SF,1,"]))
    write_file("c.csv", csv_of(["Study,Prime and paint,10,SF,2,"]))
    expect run_command(compare).stdout.ends_with("Den       Study       guessed from the work\n")
    expect run_command("{compare} --no-guess").stdout.contains("1. +$20.00  To clarify  Study:")
  })
}

test "an estimate's text can't control the terminal" with scenarios {
  with_example(() => {
    write_file("a.csv", csv_of(["D\u{1b}en,Ta\u{1b}rp,10,SF,1,"]))
    write_file("c.csv", csv_of(["D\u{1b}en,Ta\u{1b}rp,20,SF,1,"]))
    printed = run_command(compare).stdout
    expect printed.contains("Measurement  D") and not printed.contains("\u{1b}")
  })
}

test "a mistake in an input ends with 1, and says where it is" with scenarios {
  with_example(() => {
    write_file("c.csv", csv_of(["Den,Paint,10,SF,,"]))
    expect run_command(compare) == CommandResult {
      exit_code: 1,
      stderr: "reconcile: c.csv: row 2: it needs a unit price or an amount\n",
    }

    write_file("catalog.json", `{"tasks": [{"name": "Paint"}]}`)
    expect run_command(compare) == CommandResult {
      exit_code: 1,
      stderr: "reconcile: catalog.json: \"tasks[0].unit\": is needed\n",
    }
  })
}

test "a mistake on the command line ends with 2" with scenarios {
  with_example(() => {
    expect run_command("a.csv x -c catalog.json")
      == CommandResult { exit_code: 2, stderr: "reconcile: \"x\": no such file or folder\n" }
    expect run_command("{compare} --pair Roof=Attic") == CommandResult {
      exit_code: 2,
      stderr: "reconcile: --pair: neither estimate has a room \"Attic\"\n",
    }

    expect run_command("{compare} --pair Roof").exit_code == 2
    expect run_command("a.csv c.csv").exit_code == 2
    expect run_command("--help").stdout.contains("usage")
  })
}

test "a reader that goes away ends the tool with 141" with scenarios {
  with_example(() => {
    process = start_command(compare)
    process.close_output()
    expect process.wait_for_exit(1m) == 141
  })
}
