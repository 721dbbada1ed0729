// Runs the real main on a simulated machine, and tests its command line and exit codes. The files
// in command/ use these helpers to test its rules, a subject to a file.
import server/scenarios { CommandResult, run_command, start_command, write_file }
import ./samples { agreed_csv, csv_of, example_json, house_catalog }

const adjuster_csv: [u8] = embed "../example/adjuster.csv"
const contractor_csv: [u8] = embed "../example/contractor.csv"
pub const example_sheet: [u8] = embed "../example/sheet.txt"
pub const compare = "a.csv c.csv --catalog catalog.json"

pub fn with_files(adjuster: [u8], contractor: [u8], catalog: [u8], scene: fn()) {
  scenarios.run(
    main,
    autostart: false,
    files: [("a.csv", adjuster), ("c.csv", contractor), ("catalog.json", catalog)],
    scene,
  )
}

pub fn with_example(scene: fn()) {
  with_files(adjuster_csv, contractor_csv, example_json, scene)
}

pub fn with_estimates(
  adjuster: [Str],
  contractor: [Str],
  catalog: [u8] = house_catalog(),
  scene: fn(),
) {
  with_files(csv_of(adjuster), csv_of(contractor), catalog, scene)
}

pub fn expect_sheet(printed: Str) { expect_sheet_with("", printed) }

pub fn expect_sheet_with(options: Str, printed: Str) {
  expect run_command("{compare} {options}") == CommandResult { stdout: "{printed}\n" }
}

pub fn next_round(agreed: Str) -> CommandResult {
  write_file("agreed.csv", agreed)
  run_command("{compare} --agreed agreed.csv")
}

pub fn expect_next_sheet(agreed: Str, printed: Str) {
  expect next_round(agreed) == CommandResult { stdout: "{printed}\n" }
}

pub fn expect_refusal(agreed: [Str], message: Str) {
  expect next_round(agreed_csv(agreed))
    == CommandResult { exit_code: 1, stderr: "reconcile: agreed.csv: {message}\n" }
}

test "the example prints its sheet" with scenarios {
  with_example(() => {
    expect run_command(compare) == CommandResult { stdout: example_sheet.utf8_lossy() }
  })
}

test "two empty estimates have no gap" with scenarios {
  with_example(() => {
    write_file("empty.csv", csv_of([]))
    printed = run_command("empty.csv empty.csv -c catalog.json").stdout
    expect printed.contains("Gap                    $0.00") and not printed.contains("DIFFERENCES")
  })
}

test "an estimate's text can't control the terminal" with scenarios {
  with_example(() => {
    write_file("a.csv", csv_of(["D\u{1b}en,Ta\u{1b}rp,10,SF,1,"]))
    write_file("c.csv", csv_of(["D\u{1b}en,Ta\u{1b}rp,20,SF,1,"]))
    printed = run_command(compare).stdout
    expect printed.contains("Measurement  D") and not printed.contains("\u{1b}")
  })
}

test "a mistake in an input ends with 1, and says where it is" with scenarios {
  with_example(() => {
    write_file("c.csv", csv_of(["Den,Paint,10,SF,,"]))
    expect run_command(compare) == CommandResult {
      exit_code: 1,
      stderr: "reconcile: c.csv: row 2: it needs a unit price or an amount\n",
    }

    write_file("catalog.json", `{"tasks": [{"name": "Paint"}]}`)
    expect run_command(compare) == CommandResult {
      exit_code: 1,
      stderr: "reconcile: catalog.json: \"tasks[0].unit\": is needed\n",
    }
  })
}

test "a difference that's too large to work out ends with 1" with scenarios {
  with_estimates(["Den,Paint,1,SF,9000000000000,"], ["Den,Paint,9000000000000,SF,1,"], () => {
    expect run_command(compare) == CommandResult {
      exit_code: 1,
      stderr: "reconcile: the adjuster's row 2: the difference is too large to work out\n",
    }
  })
}

test "a mistake on the command line ends with 2" with scenarios {
  with_example(() => {
    expect run_command("a.csv x -c catalog.json")
      == CommandResult { exit_code: 2, stderr: "reconcile: \"x\": no such file or folder\n" }
    expect run_command("{compare} --pair Roof=Attic") == CommandResult {
      exit_code: 2,
      stderr: "reconcile: --pair: neither estimate has a room \"Attic\"\n",
    }

    expect run_command("{compare} --pair Roof").exit_code == 2
    expect run_command("a.csv c.csv").exit_code == 2
    expect run_command("--help").stdout.contains("usage")
  })
}

test "a second --agreed or --catalog is refused, but other options may be repeated" with scenarios {
  with_example(() => {
    write_file("call1.csv", agreed_csv(["Adjuster row 2,contractor"]))
    write_file("call2.csv", agreed_csv(["Adjuster row 3,adjuster"]))
    for (more, option) in [
      ("--agreed call1.csv --agreed call2.csv", "--agreed"),
      ("--agreed=call1.csv --agreed call1.csv", "--agreed"),
      ("--catalog catalog.json", "--catalog"),
      ("-c catalog.json", "--catalog"),
    ] {
      run = run_command("{compare} {more}")
      expect run.exit_code == 2 and run.stdout == ""
      expect run.stderr.contains("{option} was given twice")
    }

    expect run_command("{compare} --no-guess --no-guess") == run_command("{compare} --no-guess")
  })
}

test "a reader that goes away ends the tool with 141" with scenarios {
  with_example(() => {
    process = start_command(compare)
    process.close_output()
    expect process.wait_for_exit(1m) == 141
  })
}

test "a file of agreements that can't be read ends with 2" with scenarios {
  with_example(() => {
    expect run_command("{compare} --agreed x")
      == CommandResult { exit_code: 2, stderr: "reconcile: \"x\": no such file or folder\n" }

    write_file("x", [u8(0xff)])
    run = run_command("{compare} --agreed x")
    expect run.exit_code == 2 and run.stdout == ""
  })
}
