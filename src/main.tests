// These tests run the real main on a simulated machine.
import server/scenarios { CommandResult, run_command, start_command }
import ./samples { cheddar_file, cheddar_file_with }

fn with_tool(scene: fn()) {
  scenarios.run(main, autostart: false, files: [("cheddar.batch", cheddar_file)], scene)
}

const cheddar_report = """
  Milk:   1000.000 kg, protein/fat 0.8421
  Target: protein/fat 0.9500, give or take 0.0050

  Removing cream: remove 11.389 kg of cream.
             Weight kg  Fat kg  Protein kg    Fat %  Protein %  Protein/fat
      Milk    1000.000  38.000      32.000   3.8000     3.2000       0.8421
    - Cream     11.389   4.556       0.228  40.0000     2.0000       0.0500
    = Vat      988.611  33.444      31.772   3.3830     3.2138       0.9500

  Adding skim: add 122.297 kg of skim.
            Weight kg  Fat kg  Protein kg   Fat %  Protein %  Protein/fat
      Milk   1000.000  38.000      32.000  3.8000     3.2000       0.8421
    + Skim    122.297   0.061       4.158  0.0500     3.4000      68.0000
    = Vat    1122.297  38.061      36.158  3.3914     3.2218       0.9500

  """

test "prints both plans, from a file or from standard input" with scenarios {
  with_tool(() => {
    expect run_command("cheddar.batch") == CommandResult { stdout: cheddar_report }
    expect run_command("-", input: cheddar_file) == CommandResult { stdout: cheddar_report }
  })
}

test "exits with 1 if neither method can reach the target" with scenarios {
  expected = """
    Milk:   1000.000 kg, protein/fat 0.8421
    Target: protein/fat 0.7000, give or take 0.0050

    Removing cream: not possible.
      It would move the ratio away from the target.

    Adding skim: not possible.
      It would move the ratio away from the target.

    Neither method can reach the target.

    """
  with_tool(() => {
    expect run_command("-", input: cheddar_file_with([("target_ratio", "0.7")]))
      == CommandResult { exit_code: 1, stdout: expected }
  })
}

test "exits with 2 for a bad file or command line" with scenarios {
  with_tool(() => {
    expect run_command("x")
      == CommandResult { exit_code: 2, stderr: "standardize: \"x\": no such file or folder\n" }
    expect run_command("-", input: cheddar_file + "milk_fat = 4")
      == CommandResult { exit_code: 2, stderr: "standardize: line 12: milk_fat is given twice\n" }
    expect run_command("").exit_code == 2
  })
}

test "the help names every field" with scenarios {
  with_tool(() => {
    help = run_command("--help").stdout
    for field in batch_file.Field.all { expect help.contains(field.name) }
  })
}

// Changes one byte of a valid file, or truncates the file there.
test "a damaged file gets a report or a complaint" (position: u16, new_byte: u8?) with scenarios {
  var damaged = copy cheddar_file.bytes
  index = Int(position) % damaged.size
  if new_byte is some(byte) { damaged[index] = byte } else { damaged.truncate(index) }
  with_tool(() => {
    scenarios.write_file("damaged", damaged)
    run = run_command("damaged")
    expect run.exit_code <= 2
    expect run.stdout.is_empty() == (run.exit_code == 2)
    expect run.stderr.is_empty() == (run.exit_code != 2)
  })
}

test "a reader that goes away ends the tool with 141" with scenarios {
  with_tool(() => {
    process = start_command("cheddar.batch")
    process.close_output()
    expect process.wait_for_exit(1m) == 141
  })
}

fn expect_report(file: Str, exit_code: u8, stdout: Str) {
  with_tool(() => {
    expect run_command("-", input: file) == CommandResult { exit_code, stdout }
  })
}

test "lean milk gets a plan if there's cream on hand" with scenarios {
  file = cheddar_file_with([("target_ratio", "0.79")]) + "cream_on_hand = 20\n"
  expect_report(file, 0, """
    Milk:   1000.000 kg, protein/fat 0.8421
    Target: protein/fat 0.7900, give or take 0.0050

    Removing cream: not possible.
      It would move the ratio away from the target.

    Adding skim: not possible.
      It would move the ratio away from the target.

    Adding cream: add 6.689 kg of cream.
               Weight kg  Fat kg  Protein kg    Fat %  Protein %  Protein/fat
        Milk    1000.000  38.000      32.000   3.8000     3.2000       0.8421
      + Cream      6.689   2.676       0.134  40.0000     2.0000       0.0500
      = Vat     1006.689  40.676      32.134   4.0405     3.1920       0.7900

    """)
}
