// These tests run the real main on a simulated machine.
import server/scenarios { CommandResult, run_command, start_command }
import ./samples { cheddar_file, cheddar_file_with }

fn with_tool(scene: fn()) {
  scenarios.run(main, autostart: false, files: [("cheddar.batch", cheddar_file)], scene)
}

fn expect_report(file: Str, exit_code: u8, stdout: Str) {
  with_tool(() => {
    expect run_command("-", input: file) == CommandResult { exit_code, stdout }
  })
}

fn expect_mistake(file: Str, message: Str) {
  with_tool(() => {
    expect run_command("-", input: file)
      == CommandResult { exit_code: 2, stderr: "standardize: {message}\n" }
  })
}

// The command line, the input and the output

const cheddar_report = """
  Milk:   1000.000 kg, protein/fat 0.8421
  Target: protein/fat 0.9500, give or take 0.0050

  Removing cream: remove 11.389 kg of cream.
             Weight kg  Fat kg  Protein kg    Fat %  Protein %  Protein/fat
      Milk    1000.000  38.000      32.000   3.8000     3.2000       0.8421
    - Cream     11.389   4.556       0.228  40.0000     2.0000       0.0500
    = Vat      988.611  33.444      31.772   3.3830     3.2138       0.9500

  Adding skim: add 122.297 kg of skim.
            Weight kg  Fat kg  Protein kg   Fat %  Protein %  Protein/fat
      Milk   1000.000  38.000      32.000  3.8000     3.2000       0.8421
    + Skim    122.297   0.061       4.158  0.0500     3.4000      68.0000
    = Vat    1122.297  38.061      36.158  3.3914     3.2218       0.9500

  """

test "prints both plans, from a file or from standard input" with scenarios {
  with_tool(() => {
    expect run_command("cheddar.batch") == CommandResult { stdout: cheddar_report }
  })

  expect_report(cheddar_file, 0, cheddar_report)
}

test "exits with 2 for a missing file or a bad command line" with scenarios {
  with_tool(() => {
    expect run_command("x")
      == CommandResult { exit_code: 2, stderr: "standardize: \"x\": no such file or folder\n" }
    expect run_command("").exit_code == 2
  })
}

test "the help names every field" with scenarios {
  with_tool(() => {
    help = run_command("--help").stdout
    for field in batch_file.Field.all { expect help.contains(field.name) }
  })
}

test "a reader that goes away ends the tool with 141" with scenarios {
  with_tool(() => {
    process = start_command("cheddar.batch")
    process.close_output()
    expect process.wait_for_exit(1m) == 141
  })
}

test "a file may be in any order and unit, with comments, exponents and CR LF" with scenarios {
  file = [
    "# This morning's vat",
    "target_ratio=0.95 # protein to fat",
    "",
    "milk_weight = 1e3",
    "milk_fat = 3.8%",
    "milk_protein = 3.20 %",
    "cream_fat = 40",
    "cream_protein = 2",
    "skim_fat = 0.05",
    "skim_protein = 3.4",
    "skim_on_hand = 200",
    "vat_capacity = 1200",
    "unit = oz",
  ].join("\r\n")
  expect_report(file, 0, cheddar_report.replace("kg", "oz"))
}

// Mistakes in the batch file

test "a setting that's given twice is a mistake" with scenarios {
  expect_mistake(cheddar_file + "milk_fat = 4", "line 12: milk_fat is given twice")
}

test "a scale step of 0 is a mistake" with scenarios {
  expect_mistake(
    cheddar_file_with([("scale_step", "0")]),
    `line 12: scale_step must be a weight above 0, with at most 3 decimal places, not "0"`,
  )
}

test "cream that's leaner than the milk is a mistake" with scenarios {
  file = cheddar_file_with([("cream_fat", "0.4"), ("target_ratio", "0.8")])
  expect_mistake(file, "cream_fat (0.4%) is below milk_fat (3.8%)")
}

test "skim that's richer than the milk is a mistake" with scenarios {
  file = cheddar_file_with([("milk_fat", "0.038"), ("milk_protein", "0.032")])
  expect_mistake(file, "skim_fat (0.05%) is above milk_fat (0.038%)")
}

// Changes one byte of a valid file, or truncates the file there.
test "a damaged file gets a report or a complaint" (position: u16, new_byte: u8?) with scenarios {
  var damaged = copy cheddar_file.bytes
  index = Int(position) % damaged.size
  if new_byte is some(byte) { damaged[index] = byte } else { damaged.truncate(index) }
  with_tool(() => {
    scenarios.write_file("damaged", damaged)
    run = run_command("damaged")
    expect run.exit_code <= 2
    expect run.stdout.is_empty() == (run.exit_code == 2)
    expect run.stderr.is_empty() == (run.exit_code != 2)
  })
}

test "a bad unit comes before cream that's too lean" with scenarios {
  file = cheddar_file_with([("cream_fat", "0.4"), ("unit", "gal")])
  expect_mistake(file, `line 12: unit must be kg, g, lb or oz, not "gal"`)
}

// Plans and refusals

test "lean milk gets a plan if there's cream on hand" with scenarios {
  file = cheddar_file_with([("target_ratio", "0.79"), ("cream_on_hand", "20")])
  expect_report(file, 0, """
    Milk:   1000.000 kg, protein/fat 0.8421
    Target: protein/fat 0.7900, give or take 0.0050

    Removing cream: not possible.
      It would move the ratio away from the target.

    Adding skim: not possible.
      It would move the ratio away from the target.

    Adding cream: add 6.689 kg of cream.
               Weight kg  Fat kg  Protein kg    Fat %  Protein %  Protein/fat
        Milk    1000.000  38.000      32.000   3.8000     3.2000       0.8421
      + Cream      6.689   2.676       0.134  40.0000     2.0000       0.0500
      = Vat     1006.689  40.676      32.134   4.0405     3.1920       0.7900

    """)
}

test "exits with 1 if neither method can reach the target" with scenarios {
  file = cheddar_file_with([("target_ratio", "0.7")])
  expect_report(file, 1, """
    Milk:   1000.000 kg, protein/fat 0.8421
    Target: protein/fat 0.7000, give or take 0.0050

    Removing cream: not possible.
      It would move the ratio away from the target.

    Adding skim: not possible.
      It would move the ratio away from the target.

    Neither method can reach the target.

    """)
}

test "I'm not sent for skim when only the vat is in the way" with scenarios {
  file = cheddar_file_with([("skim_on_hand", "120"), ("vat_capacity", "1050")])
  expect_report(file, 0, """
    Milk:   1000.000 kg, protein/fat 0.8421
    Target: protein/fat 0.9500, give or take 0.0050

    Removing cream: remove 11.389 kg of cream.
               Weight kg  Fat kg  Protein kg    Fat %  Protein %  Protein/fat
        Milk    1000.000  38.000      32.000   3.8000     3.2000       0.8421
      - Cream     11.389   4.556       0.228  40.0000     2.0000       0.0500
      = Vat      988.611  33.444      31.772   3.3830     3.2138       0.9500

    Adding skim: refused.
      It would take 122.297 kg of skim and make 1122.297 kg, which overflows the vat's capacity (1050.000 kg).

    """)
}

test "two limits may hold a plan back" with scenarios {
  file = cheddar_file_with([("skim_on_hand", "120"), ("vat_capacity", "1121")])
  expect_report(file, 0, """
    Milk:   1000.000 kg, protein/fat 0.8421
    Target: protein/fat 0.9500, give or take 0.0050

    Removing cream: remove 11.389 kg of cream.
               Weight kg  Fat kg  Protein kg    Fat %  Protein %  Protein/fat
        Milk    1000.000  38.000      32.000   3.8000     3.2000       0.8421
      - Cream     11.389   4.556       0.228  40.0000     2.0000       0.0500
      = Vat      988.611  33.444      31.772   3.3830     3.2138       0.9500

    Adding skim: add 120.000 kg of skim.
      This is as close as you can get with the skim on hand (120.000 kg) and the vat's capacity (1121.000 kg).
              Weight kg  Fat kg  Protein kg   Fat %  Protein %  Protein/fat
        Milk   1000.000  38.000      32.000  3.8000     3.2000       0.8421
      + Skim    120.000   0.060       4.080  0.0500     3.4000      68.0000
      = Vat    1120.000  38.060      36.080  3.3982     3.2214       0.9480

    """)
}

test "milk that's on target but doesn't fit is refused over the vat" with scenarios {
  file = cheddar_file_with([("vat_capacity", "900"), ("target_ratio", "0.84")])
  expect_report(file, 1, """
    Milk:   1000.000 kg, protein/fat 0.8421
    Target: protein/fat 0.8400, give or take 0.0050

    Removing cream: refused.
      The milk alone weighs 1000.000 kg, which overflows the vat's capacity (900.000 kg).

    Adding skim: refused.
      The milk alone weighs 1000.000 kg, which overflows the vat's capacity (900.000 kg).

    Neither method can reach the target within the limits.

    """)
}

test "no plan removes more cream than the milk holds" with scenarios {
  file = cheddar_file_with([("cream_fat", "3.8"), ("cream_protein", "0"), ("target_ratio", "70")])
  expect_report(file, 1, """
    Milk:   1000.000 kg, protein/fat 0.8421
    Target: protein/fat 70.0000, give or take 0.0050

    Removing cream: refused.
      It would take 987.970 kg of cream, more than the cream that the milk holds (966.735 kg).

    Adding skim: not possible.
      No amount of this skim gives the target ratio.

    Neither method can reach the target within the limits.

    """)
}

// Fills

test "with a fill, each plan says how much milk to use" with scenarios {
  file = cheddar_file_with([("milk_weight", "1300"), ("fill_weight", "1200")])
  expect_report(file, 0, """
    Milk:   1300.000 kg, protein/fat 0.8421
    Target: protein/fat 0.9500, give or take 0.0050
    Fill:   1200.000 kg

    Removing cream: remove 13.824 kg of cream.
      Use 1213.824 kg of milk, leaving 86.176 kg.
               Weight kg  Fat kg  Protein kg    Fat %  Protein %  Protein/fat
        Milk    1213.824  46.125      38.842   3.8000     3.2000       0.8421
      - Cream     13.824   5.529       0.276  40.0000     2.0000       0.0500
      = Vat     1200.000  40.596      38.566   3.3830     3.2138       0.9500

    Adding skim: add 130.764 kg of skim.
      Use 1069.236 kg of milk, leaving 230.764 kg.
              Weight kg  Fat kg  Protein kg   Fat %  Protein %  Protein/fat
        Milk   1069.236  40.631      34.216  3.8000     3.2000       0.8421
      + Skim    130.764   0.065       4.446  0.0500     3.4000      68.0000
      = Vat    1200.000  40.696      38.662  3.3914     3.2218       0.9500

    """)
}

test "a fill and cream on hand work together" with scenarios {
  file = cheddar_file_with([
    ("milk_weight", "2700"),
    ("vat_capacity", "2600"),
    ("target_ratio", "0.79"),
    ("fill_weight", "2500"),
    ("cream_on_hand", "15"),
    ("unit", "lb"),
  ])
  expect_report(file, 0, """
    Milk:   2700.000 lb, protein/fat 0.8421
    Target: protein/fat 0.7900, give or take 0.0050
    Fill:   2500.000 lb

    Removing cream: not possible.
      It would move the ratio away from the target.

    Adding skim: not possible.
      It would move the ratio away from the target.

    Adding cream: add 15.000 lb of cream.
      Use 2485.000 lb of milk, leaving 215.000 lb.
      This is as close as you can get with the cream on hand (15.000 lb).
               Weight lb   Fat lb  Protein lb    Fat %  Protein %  Protein/fat
        Milk    2485.000   94.430      79.520   3.8000     3.2000       0.8421
      + Cream     15.000    6.000       0.300  40.0000     2.0000       0.0500
      = Vat     2500.000  100.430      79.820   4.0172     3.1928       0.7948

    """)
}

test "milk that's short refuses one plan, and holds back another" with scenarios {
  file = cheddar_file_with([("milk_weight", "1066"), ("fill_weight", "1200")])
  expect_report(file, 0, """
    Milk:   1066.000 kg, protein/fat 0.8421
    Target: protein/fat 0.9500, give or take 0.0050
    Fill:   1200.000 kg

    Removing cream: refused.
      It would take 1213.824 kg of milk, more than the milk on hand (1066.000 kg).

    Adding skim: add 134.000 kg of skim.
      Use 1066.000 kg of milk, leaving 0.000 kg.
      This is as close as you can get with the milk on hand (1066.000 kg).
              Weight kg  Fat kg  Protein kg   Fat %  Protein %  Protein/fat
        Milk   1066.000  40.508      34.112  3.8000     3.2000       0.8421
      + Skim    134.000   0.067       4.556  0.0500     3.4000      68.0000
      = Vat    1200.000  40.575      38.668  3.3813     3.2223       0.9530

    """)
}

test "the milk on hand is named first, and three methods can all fail" with scenarios {
  file =
    cheddar_file_with([("skim_on_hand", "60"), ("fill_weight", "1200"), ("cream_on_hand", "20")])
  expect_report(file, 1, """
    Milk:   1000.000 kg, protein/fat 0.8421
    Target: protein/fat 0.9500, give or take 0.0050
    Fill:   1200.000 kg

    Removing cream: refused.
      It would take 1213.824 kg of milk, more than the milk on hand (1000.000 kg).

    Adding skim: refused.
      It would take 1069.236 kg of milk, more than the milk on hand (1000.000 kg).
      It would take 130.764 kg of skim, more than the skim on hand (60.000 kg).

    Adding cream: not possible.
      It would move the ratio away from the target.

    No method can reach the target within the limits.

    """)
}

test "the milk and the skim are both named if more of either would do" with scenarios {
  file =
    cheddar_file_with([("milk_weight", "1067"), ("skim_on_hand", "128"), ("fill_weight", "1200")])
  expect_report(file, 1, """
    Milk:   1067.000 kg, protein/fat 0.8421
    Target: protein/fat 0.9500, give or take 0.0050
    Fill:   1200.000 kg

    Removing cream: refused.
      It would take 1213.824 kg of milk, more than the milk on hand (1067.000 kg).

    Adding skim: refused.
      It would take 1069.236 kg of milk, more than the milk on hand (1067.000 kg).
      It would take 130.764 kg of skim, more than the skim on hand (128.000 kg).

    Neither method can reach the target within the limits.

    """)
}

test "a plan isn't called the closest when more cream would be closer" with scenarios {
  file = cheddar_file_with([
    ("milk_weight", "5"),
    ("target_ratio", "0.05"),
    ("fill_weight", "100"),
    ("cream_on_hand", "100"),
  ])
  expect_report(file, 0, """
    Milk:   5.000 kg, protein/fat 0.8421
    Target: protein/fat 0.0500, give or take 0.0050
    Fill:   100.000 kg

    Removing cream: not possible.
      It would move the ratio away from the target.

    Adding skim: not possible.
      It would move the ratio away from the target.

    Adding cream: add 95.000 kg of cream.
      Use 5.000 kg of milk, leaving 0.000 kg.
               Weight kg  Fat kg  Protein kg    Fat %  Protein %  Protein/fat
        Milk       5.000   0.190       0.160   3.8000     3.2000       0.8421
      + Cream     95.000  38.000       1.900  40.0000     2.0000       0.0500
      = Vat      100.000  38.190       2.060  38.1900     2.0600       0.0539

    """)
}

test "milk that's on target makes up the fill as it is" with scenarios {
  file =
    cheddar_file_with([("vat_capacity", "900"), ("target_ratio", "0.84"), ("fill_weight", "900")])
  expect_report(file, 0, """
    Milk:   1000.000 kg, protein/fat 0.8421
    Target: protein/fat 0.8400, give or take 0.0050
    Fill:   900.000 kg

    The milk is already on target, so there's nothing to remove or add.
      Use 900.000 kg of milk, leaving 100.000 kg.
           Weight kg  Fat kg  Protein kg   Fat %  Protein %  Protein/fat
      Vat    900.000  34.200      28.800  3.8000     3.2000       0.8421

    """)
}

test "milk that's on target but short may be made up" with scenarios {
  file = cheddar_file_with([
    ("milk_weight", "1198"),
    ("target_ratio", "0.84"),
    ("fill_weight", "1200"),
    ("cream_on_hand", "0"),
  ])
  expect_report(file, 0, """
    Milk:   1198.000 kg, protein/fat 0.8421
    Target: protein/fat 0.8400, give or take 0.0050
    Fill:   1200.000 kg

    Removing cream: refused.
      It would take 1200.000 kg of milk, more than the milk on hand (1198.000 kg).

    Adding skim: add 2.000 kg of skim.
      Use 1198.000 kg of milk, leaving 0.000 kg.
      This is as close as you can get with the milk on hand (1198.000 kg).
              Weight kg  Fat kg  Protein kg   Fat %  Protein %  Protein/fat
        Milk   1198.000  45.524      38.336  3.8000     3.2000       0.8421
      + Skim      2.000   0.001       0.068  0.0500     3.4000      68.0000
      = Vat    1200.000  45.525      38.404  3.7938     3.2003       0.8436

    Adding cream: refused.
      It would take 1200.000 kg of milk, more than the milk on hand (1198.000 kg).

    """)
}

test "a fill that overflows the vat gets no plan" with scenarios {
  file = cheddar_file_with([("milk_weight", "1500"), ("fill_weight", "1200.001")])
  expect_report(file, 1, """
    Milk:   1500.000 kg, protein/fat 0.8421
    Target: protein/fat 0.9500, give or take 0.0050
    Fill:   1200.001 kg

    The fill overflows the vat's capacity (1200.000 kg).

    """)
}

test "a fill that overflows is reported alone, even if no vat would help" with scenarios {
  file = cheddar_file_with([("target_ratio", "0.7"), ("fill_weight", "1300")])
  expect_report(file, 1, """
    Milk:   1000.000 kg, protein/fat 0.8421
    Target: protein/fat 0.7000, give or take 0.0050
    Fill:   1300.000 kg

    The fill overflows the vat's capacity (1200.000 kg).

    """)
}

// Scale steps

test "amounts are rounded to the scale's step" with scenarios {
  file = cheddar_file_with([("scale_step", "0.5")])
  expect_report(file, 0, """
    Milk:   1000.000 kg, protein/fat 0.8421
    Target: protein/fat 0.9500, give or take 0.0050
    Scale:  steps of 0.500 kg

    Removing cream: remove 11.500 kg of cream.
               Weight kg  Fat kg  Protein kg    Fat %  Protein %  Protein/fat
        Milk    1000.000  38.000      32.000   3.8000     3.2000       0.8421
      - Cream     11.500   4.600       0.230  40.0000     2.0000       0.0500
      = Vat      988.500  33.400      31.770   3.3789     3.2140       0.9512

    Adding skim: add 122.500 kg of skim.
              Weight kg  Fat kg  Protein kg   Fat %  Protein %  Protein/fat
        Milk   1000.000  38.000      32.000  3.8000     3.2000       0.8421
      + Skim    122.500   0.061       4.165  0.0500     3.4000      68.0000
      = Vat    1122.500  38.061      36.165  3.3908     3.2218       0.9502

    """)
}

test "with a fill, only the cream or skim is a whole number of steps" with scenarios {
  file = cheddar_file_with([
    ("milk_weight", "1300.4"),
    ("fill_weight", "1150.3"),
    ("scale_step", "0.25"),
  ])
  expect_report(file, 0, """
    Milk:   1300.400 kg, protein/fat 0.8421
    Target: protein/fat 0.9500, give or take 0.0050
    Fill:   1150.300 kg
    Scale:  steps of 0.250 kg

    Removing cream: remove 13.250 kg of cream.
      Use 1163.550 kg of milk, leaving 136.850 kg.
               Weight kg  Fat kg  Protein kg    Fat %  Protein %  Protein/fat
        Milk    1163.550  44.215      37.234   3.8000     3.2000       0.8421
      - Cream     13.250   5.300       0.265  40.0000     2.0000       0.0500
      = Vat     1150.300  38.915      36.969   3.3830     3.2138       0.9500

    Adding skim: add 125.250 kg of skim.
      Use 1025.050 kg of milk, leaving 275.350 kg.
              Weight kg  Fat kg  Protein kg   Fat %  Protein %  Protein/fat
        Milk   1025.050  38.952      32.802  3.8000     3.2000       0.8421
      + Skim    125.250   0.063       4.258  0.0500     3.4000      68.0000
      = Vat    1150.300  39.015      37.060  3.3917     3.2218       0.9499

    """)
}

test "cream is added in whole steps too" with scenarios {
  file = cheddar_file_with([
    ("milk_weight", "9000"),
    ("milk_fat", "3.1"),
    ("vat_capacity", "10000"),
    ("cream_on_hand", "120"),
    ("unit", "lb"),
    ("scale_step", "2"),
  ])
  expect_report(file, 0, """
    Milk:   9000.000 lb, protein/fat 1.0323
    Target: protein/fat 0.9500, give or take 0.0050
    Scale:  steps of 2.000 lb

    Removing cream: not possible.
      It would move the ratio away from the target.

    Adding skim: not possible.
      It would move the ratio away from the target.

    Adding cream: add 64.000 lb of cream.
               Weight lb   Fat lb  Protein lb    Fat %  Protein %  Protein/fat
        Milk    9000.000  279.000     288.000   3.1000     3.2000       1.0323
      + Cream     64.000   25.600       1.280  40.0000     2.0000       0.0500
      = Vat     9064.000  304.600     289.280   3.3605     3.1915       0.9497

    """)
}

test "an amount that's just halfway goes to the even number of steps" with scenarios {
  file = cheddar_file_with([
    ("milk_fat", "4"),
    ("milk_protein", "3.5"),
    ("cream_fat", "38"),
    ("skim_fat", "0"),
    ("skim_protein", "4"),
    ("target_ratio", "1"),
    ("scale_step", "2"),
  ])
  expect_report(file, 0, """
    Milk:   1000.000 kg, protein/fat 0.8750
    Target: protein/fat 1.0000, give or take 0.0050
    Scale:  steps of 2.000 kg

    Removing cream: remove 14.000 kg of cream.
               Weight kg  Fat kg  Protein kg    Fat %  Protein %  Protein/fat
        Milk    1000.000  40.000      35.000   4.0000     3.5000       0.8750
      - Cream     14.000   5.320       0.280  38.0000     2.0000       0.0526
      = Vat      986.000  34.680      34.720   3.5172     3.5213       1.0012

    Adding skim: add 124.000 kg of skim.
              Weight kg  Fat kg  Protein kg   Fat %  Protein %  Protein/fat
        Milk   1000.000  40.000      35.000  4.0000     3.5000       0.8750
      + Skim    124.000   0.000       4.960  0.0000     4.0000     (no fat)
      = Vat    1124.000  40.000      39.960  3.5587     3.5552       0.9990

    """)
}

test "a refusal goes by the rounded amount" with scenarios {
  file =
    cheddar_file_with([("skim_on_hand", "50"), ("vat_capacity", "1050"), ("scale_step", "0.2")])
  expect_report(file, 0, """
    Milk:   1000.000 kg, protein/fat 0.8421
    Target: protein/fat 0.9500, give or take 0.0050
    Scale:  steps of 0.200 kg

    Removing cream: remove 11.400 kg of cream.
               Weight kg  Fat kg  Protein kg    Fat %  Protein %  Protein/fat
        Milk    1000.000  38.000      32.000   3.8000     3.2000       0.8421
      - Cream     11.400   4.560       0.228  40.0000     2.0000       0.0500
      = Vat      988.600  33.440      31.772   3.3826     3.2138       0.9501

    Adding skim: refused.
      It would take 122.200 kg of skim, more than the skim on hand (50.000 kg).
      It would take 122.200 kg of skim and make 1122.200 kg, which overflows the vat's capacity (1050.000 kg).

    """)
}

test "milk that's on target is left alone, whatever the scale" with scenarios {
  file = cheddar_file_with([("target_ratio", "0.84"), ("scale_step", "5")])
  expect_report(file, 0, """
    Milk:   1000.000 kg, protein/fat 0.8421
    Target: protein/fat 0.8400, give or take 0.0050
    Scale:  steps of 5.000 kg

    The milk is already on target, so there's nothing to remove or add.
           Weight kg  Fat kg  Protein kg   Fat %  Protein %  Protein/fat
      Vat   1000.000  38.000      32.000  3.8000     3.2000       0.8421

    """)
}

// Steps that are too coarse

test "a small vat on a coarse scale is told the nearest amount" with scenarios {
  file = cheddar_file_with([("milk_weight", "200"), ("skim_on_hand", "0"), ("scale_step", "0.5")])
  expect_report(file, 1, """
    Milk:   200.000 kg, protein/fat 0.8421
    Target: protein/fat 0.9500, give or take 0.0050
    Scale:  steps of 0.500 kg

    Removing cream: not possible.
      Steps of 0.500 kg are too coarse to land on the target.
      The nearest is 2.500 kg of cream, which would give 0.9621.

    Adding skim: refused.
      It would take 24.500 kg of skim, more than the skim on hand (0.000 kg).

    Neither method can reach the target within the limits.

    """)
}

test "a scale that's too coarse gets no plan that's off target" with scenarios {
  file = cheddar_file_with([("skim_on_hand", "100"), ("scale_step", "50")])
  expect_report(file, 1, """
    Milk:   1000.000 kg, protein/fat 0.8421
    Target: protein/fat 0.9500, give or take 0.0050
    Scale:  steps of 50.000 kg

    Removing cream: not possible.
      Steps of 50.000 kg are too coarse to land on the target.

    Adding skim: refused.
      Steps of 50.000 kg are too coarse to land on the target.
      Landing on it would also take more than the skim on hand (100.000 kg).
      The nearest is 100.000 kg of skim, which would give 0.9304.

    Neither method can reach the target within the limits.

    """)
}

test "a coarse scale isn't blamed on skim that a finer one wouldn't need" with scenarios {
  file = cheddar_file_with([("skim_on_hand", "120"), ("scale_step", "50")])
  expect_report(file, 1, """
    Milk:   1000.000 kg, protein/fat 0.8421
    Target: protein/fat 0.9500, give or take 0.0050
    Scale:  steps of 50.000 kg

    Removing cream: not possible.
      Steps of 50.000 kg are too coarse to land on the target.

    Adding skim: not possible.
      Steps of 50.000 kg are too coarse to land on the target.
      The nearest is 100.000 kg of skim, which would give 0.9304.

    Neither method can reach the target.

    """)
}

test "a coarse scale is named with just the limit that a finer one would meet" with scenarios {
  file =
    cheddar_file_with([("skim_on_hand", "110"), ("vat_capacity", "1120"), ("scale_step", "50")])
  expect_report(file, 1, """
    Milk:   1000.000 kg, protein/fat 0.8421
    Target: protein/fat 0.9500, give or take 0.0050
    Scale:  steps of 50.000 kg

    Removing cream: not possible.
      Steps of 50.000 kg are too coarse to land on the target.

    Adding skim: refused.
      Steps of 50.000 kg are too coarse to land on the target.
      Landing on it would also take more than the skim on hand (110.000 kg).
      The nearest is 100.000 kg of skim, which would give 0.9304.

    Neither method can reach the target within the limits.

    """)
}

test "a refusal doesn't speak of an exact amount when there's none" with scenarios {
  file = cheddar_file_with([
    ("skim_fat", "3.4"),
    ("target_ratio", "1.003"),
    ("fill_weight", "1000"),
    ("scale_step", "300"),
  ])
  expect_report(file, 1, """
    Milk:   1000.000 kg, protein/fat 0.8421
    Target: protein/fat 1.0030, give or take 0.0050
    Fill:   1000.000 kg
    Scale:  steps of 300.000 kg

    Removing cream: refused.
      Steps of 300.000 kg are too coarse to land on the target.
      Landing on it would also take more than the milk on hand (1000.000 kg).

    Adding skim: refused.
      Steps of 300.000 kg are too coarse to land on the target.
      Landing on it would also take more than the skim on hand (200.000 kg).

    Neither method can reach the target within the limits.

    """)
}

test "steps of 0.001 may be too coarse, with no limit to blame" with scenarios {
  file = cheddar_file_with([
    ("milk_weight", "10"),
    ("cream_fat", "3.8"),
    ("cream_protein", "0"),
    ("target_ratio", "25.32"),
  ])
  expect_report(file, 1, """
    Milk:   10.000 kg, protein/fat 0.8421
    Target: protein/fat 25.3200, give or take 0.0050

    Removing cream: not possible.
      Steps of 0.001 kg are too coarse to land on the target.
      The nearest is 9.667 kg of cream, which would give 25.2884.

    Adding skim: refused.
      It would take 435.876 kg of skim, more than the skim on hand (200.000 kg).

    Neither method can reach the target within the limits.

    """)
}
