// Which rooms are one room.
import server/scenarios { run_command, write_file }
import ../main { compare, with_example }
import ../samples { csv_of }

test "--pair joins two rooms" with scenarios {
  with_example(() => {
    write_file("a.csv", csv_of(["Den,Paint,10,SF,1,"]))
    write_file("c.csv", csv_of(["Study,Paint,10,SF,2,"]))
    printed = run_command("{compare} --pair den=study").stdout
    expect printed.contains("1. +$10.00  Unit price  Den: Paint")
    expect printed.ends_with("Den       Study       paired by --pair\n")
  })
}

test "a guess is marked, and --no-guess turns it off" with scenarios {
  with_example(() => {
    write_file("a.csv", csv_of(["Den,Prime and paint,10,SF,1,"]))
    write_file("c.csv", csv_of(["Study,Prime and paint,10,SF,2,"]))
    expect run_command(compare).stdout.ends_with("Den       Study       guessed from the work\n")
    expect run_command("{compare} --no-guess").stdout.contains("1. +$20.00  To clarify  Study:")
  })
}
