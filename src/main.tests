// These tests run the real main on a simulated machine.
import csv
import server/scenarios { run_command }
import ./fixtures { number_in }

fn with_tool(scene: fn()) { scenarios.run(main, autostart: false, scene) }

// Runs a short experiment that has to succeed.
fn output(arguments: Str) -> Text {
  ran = run_command("--sizes 4 --warmup 5 --sweeps 20 {arguments}")
  expect (ran.exit_code, ran.stderr) == (0, "")
  ran.stdout
}

// The words of each line that starts with a digit.
fn rows(text: Str) -> List<List<Text>> {
  text.lines()
    .filter(line => line.trim().get(0) is some('0'..='9'))
    .map(line => line.words().map(word => "{word}"))
}

fn rounds_to(cell: Str?, shown: Str) -> Bool {
  decimals = shown.cut('.').1?.size else 0
  number_in(number_in(cell).to_fixed(decimals)) == number_in(shown)
}

test "a cold magnet stays in its ground state" with scenarios {
  with_tool(() => {
    expect rows(output("--shape triangular --couplings 1,2,0.5 T=0.01,h=0.25"))
        .map(row => row.join(" "))
      == ["0.01 0.25 1.000 1.000±0.000 -3.7500 0.000±0.000 0.00 0.667±0.000 1.0 100% 10.0 *1"]
  })
}

test "each step starts from the arrows that the last one left" with scenarios {
  with_tool(() => {
    steps = rows(output("T=0.1 h=-5 h=0 h=5 h=0").cut_text("Memory of past fields").0)
    expect steps.map(row => "{row[1]}:{row[2]}")
      == ["0:1.000", "-5:-1.000", "0:-1.000", "5:1.000", "0:1.000"]
  })
}

test "a seed repeats its report, and another size doesn't disturb it" with scenarios {
  with_tool(() => {
    command = "--vacancies 0.2 --start random T=3..2/0.5"
    first = output(command)
    expect output(command) == first
    expect rows(output("{command} --seed 2")) != rows(first)
    expect rows(output("{command} --sizes 4,3"))[3..6] == rows(first)
    expect first.contains("13 arrows")
  })
}

test "the report says what was run, with each option as it was given" with scenarios {
  with_tool(() => {
    lattice = "--shape cubic --edges open --couplings 1,0.5,-2 --vacancies 0.25"
    text = output("{lattice} --start random --seed -7 --min-samples 3 --picture T=2")
    expect text.lines()[..4] == [
      "Ising model: cubic lattice, open edges, couplings 1,0.5,-2, vacancies 0.25",
      "Start random, seed -7. Each step discards 5 sweeps and measures 20.",
      "",
      "Size 4, 48 arrows, Metropolis",
    ]
    expect text.contains("* marks fewer than 3 samples")
    expect text.contains("Last state, size 4, first layer, Metropolis")
  })
}

test "the report owns up to the sweeps that Wolff discards with no warm-up" with scenarios {
  with_tool(() => {
    expect output("--method both --warmup 0 T=2").lines()[1]
      == "Start up, seed 1. Each step discards 0 sweeps and measures 20. Wolff discards 32 more."
  })
}

test "a bad command line is refused with its reason" with scenarios {
  with_tool(() => {
    for (arguments, reason) in [
      ("", "SCHEDULE"),
      ("T=0", "T=0: temperatures have to be above 0"),
      ("T=1 --shape round", "--shape has to be one of"),
      ("T=1 --sizes 1", "at least 2"),
      ("T=1 --sizes 4,", "whole numbers"),
      ("T=1 --sizes 4,4", "given twice"),
      ("T=1 --sizes 65536", "more than 4,294,967,295 sites"),
      ("T=1 --vacancies 1", "below 1"),
      ("T=1 --vacancies -0.1", "at least 0"),
      ("T=1 --couplings 1,1,1", "has 2 axes"),
      ("T=1 --couplings nan", "expected a number"),
      ("T=1 --csv --picture", "can't be used with --csv"),
      ("T=1 --sweeps 0", "at least 1"),
      ("T=1 --warmup -1", "can't be negative"),
      ("T=1 --vacancies 0.1 --placings 0", "--placings: has to be at least 1"),
      ("T=1 --vacancies 0.1 --placings -1", "--placings: has to be at least 1"),
      ("T=1 --vacancies 0.1 --placings 2.5", "--placings"),
      ("T=2 --placings 5", "--vacancies"),
      ("T=1 --vacancies 0.0 --placings 2", "--vacancies"),
      ("T=1 --vacancies 0.1 --placings 2 --seed 9223372036854774808", "seed would be out of range"),
      ("T=1 --vacancies 0.1 --placings 9223372036854775807", "seed would be out of range"),
    ] {
      // As in a shell, a command that began with T=0 would set a variable.
      ran = run_command("--seed 1 {arguments}")
      expect (ran.exit_code, ran.stdout) == (2, "")
      expect ran.stderr.contains(reason)
    }
  })
}

test "cluster flips are refused in a field or with a negative coupling" with scenarios {
  with_tool(() => {
    for (arguments, why) in [
      ("T=3..2/0.5 h=0.1", "in a field, and the schedule has h=0.1"),
      ("--couplings 1,-0.5 T=2", "with a negative coupling, such as -0.5"),
    ] {
      for method in ["wolff", "both"] {
        ran = run_command("--method {method} {arguments}")
        expect (ran.exit_code, ran.stdout) == (2, "")
        expect ran.stderr == "magnet: cluster flips are invalid {why}. Use --method metropolis\n"
      }

      expect not rows(output(arguments)).is_empty()
    }

    expect rows(output("--method wolff --couplings 1,0 T=2,h=0")).size == 1
  })
}

test "each method gives the same results alone as beside the other" with scenarios {
  with_tool(() => {
    command = "--vacancies 0.3 T=3..2/0.5 --method"
    expect rows(output("{command} both"))[..6]
      == rows(output("{command} metropolis")) + rows(output("{command} wolff"))
  })
}

test "the temperatures that are left out are those marked in any table, with no field"
    with scenarios {
  with_tool(() => {
    text = output("--sizes 3,5 --sweeps 200 --min-samples 30 T=0.1,h=1 h=0,T=0.2 T=2..10/2")
    marked = rows(text).filter(row => row[1] == "0" and row[row.size - 1].starts_with("*"))
    listed = Set.of(marked.map(row => row[0])).keys().sorted_by(word => word.to_float() else 0.0)
    expect listed.has("0.2") and not listed.has("10")
    expect text.contains("fewer than 30 independent samples: T = {listed.join(", ")}\n")
  })
}

// At h = -2J a chain has many ground states, and a cold magnet wanders among them.
test "a magnet whose energy never changes has as many samples in any units" with scenarios {
  with_tool(() => {
    ring = "--shape chain --sizes 8 --warmup 50 --sweeps 1000"
    in_ones = rows(output("{ring} --couplings -1 T=0.1,h=2"))[0][11]
    in_tenths = rows(output("{ring} --couplings -0.1 T=0.01,h=0.2"))[0][11]
    expect number_in(in_ones) > 500.0
    expect in_tenths == in_ones
  })
}

test "where there's no transition estimate, the report says why" with scenarios {
  with_tool(() => {
    expect output("--min-samples 1 T=2..3/1").contains("has no clear peak\nNo estimate.")
    expect output("T=2..3/1").contains("samples: T = 2, 3\nNo estimate.")
    expect output("--couplings -1 T=1..4/1").contains("Metropolis\nNo estimate: with a negative")
    expect output("--shape chain T=1..4/1").contains("Metropolis\nNo estimate: a large magnet")
    expect not output("T=2 T=2 h=1,T=1..4/1").contains("Transition")
    expect output("--sizes 4,6 --couplings -1 T=2..3/1").contains("No estimate: with a negative")
    expect output("--sizes 4,6 T=2..3/1").contains("samples: T = 2, 3\nNo estimate.")
    expect not output("--sizes 4,6 h=1,T=2..3/1").contains("Transition")
  })
}

test "a chain has no transition, even if its vacancies make two sizes cross" with scenarios {
  with_tool(() => {
    chain = "--shape chain --sizes 16,20 --vacancies 0.2 --seed 8"
    text = output("{chain} --method wolff --sweeps 5000 T=0.4..2/0.4")
    expect text.contains("No estimate") and not text.contains("Tc")
    expect text.contains("only lines or islands")
  })
}

test "a cold magnet remembers its field until that outweighs its four neighbors" with scenarios {
  with_tool(() => {
    text = output("T=0.01,h=5..1..0..-1..-5..-1..0..1..5/2")
    (_, some(memory)) = text.cut_text("Memory of past fields") else panic("no table")
    expect rows(memory).map(row => row.join(" "))
      == ["0.01 5 -5 1.000 -4.000 -", "0.01 -5 5 -1.000 4.000 16.000"]
    expect not text.contains("stepped over")
    expect not output("T=1..2/1").contains("Memory")
  })
}

test "each memory table says once that a stride stepped over zero" with scenarios {
  with_tool(() => {
    tables = output("--sizes 4,5 T=0.01,h=5..-5..5/2").split_text("Memory of past fields").list()
    expect tables.size == 3
    for memory in tables[1..] {
      expect rows(memory).map(row => row.join(" "))
        == ["0.01 5 -5 - -4.000 -", "0.01 -5 5 - 4.000 16.000"]
      expect memory.trim().ends_with("Stop there, as in h=1..0..-1/0.3.")
      expect memory.count("stepped over") == 1
    }
  })
}

test "near the transition, cluster flips agree with single flips and give more samples"
    with scenarios {
  with_tool(() => {
    text = output("--sizes 8 --method both --warmup 50 --sweeps 1500 T=2.3 T=0.01")
    (tables, some(comparison)) = text.cut_text("Single flips against") else panic("no table")
    [row, frozen] = rows(comparison) else panic("expected a row for each step")
    expect row[1..3] == [rows(tables)[0][3], rows(tables)[2][3]]
    expect row[3].to_float() is some(apart) and apart < 3.0
    expect row[6].trim_suffix("x").to_float() is some(gain) and gain > 2.0
    expect frozen[3] == "-"
  })
}

test "the CSV has the report's numbers under the right names" with scenarios {
  with_tool(() => {
    command = "--sizes 3,4 --method both T=3..2/1"
    shown = rows(output(command))
    text = output("--csv {command}")
    var reader = csv.named_reader(text, ','), runs = List<Text>()
    while reader.next() {
      row = shown[runs.size]
      cell =
        ["size", "method", "arrows", "temperature", "field"].map(name => reader.get(name) else "")
      runs.push(cell.join(" "))
      for (name, column) in [
        ("m", 2),
        ("abs_m", 3),
        ("energy", 4),
        ("heat_capacity", 5),
        ("susceptibility", 6),
        ("binder", 7),
      ] {
        (value, error) = row[column].cut_text("±")
        expect rounds_to(reader.get(name), value)
        if error is some(digits) { expect rounds_to(reader.get("{name}_error"), digits) }
      }

      expect rounds_to(reader.get("domains"), row[8])
      expect "{(100.0 * number_in(reader.get("largest_domain"))).to_fixed(0)}%" == row[9]
      expect rounds_to(reader.get("tau"), row[10])
      expect reader.get("samples") == row[11].trim_prefix("*")
    }

    expect runs.size == 8
    expect runs[1..5]
      == ["3 metropolis 9 2 0", "3 wolff 9 3 0", "3 wolff 9 2 0", "4 metropolis 16 3 0"]
  })
}

test "a magnet with no magnetization has no Binder cumulant" with scenarios {
  with_tool(() => {
    command = "--shape chain --sizes 2 --couplings -1 T=0.01"
    expect rows(output(command))[0][7] == "-"
    expect output("--csv {command}").ends_with(",0,0,,,2,0.5,10,1\n")
  })
}

test "the picture shows the arrows after the last step" with scenarios {
  with_tool(() => {
    expect output("--picture --sizes 2 T=0.1 h=-9").contains("down\n░░░░\n░░░░\n")
    expect not output("T=0.1").contains("██")
  })
}

test "the most extreme numbers that are accepted give a report with no NaN or infinity"
    with scenarios {
  huge = "999999999999.999999"
  (temperature, coupling) = (each("0.000001", huge), each("0", "0.000001", huge))
  with_tool(() => {
    for arguments in [
      "--method both --couplings {coupling} T={temperature} T=1",
      "--couplings -{coupling} T={temperature},h={huge}..-{huge}..{huge}/{huge}",
    ] {
      for options in [
        "--sizes 2,3 --start random --min-samples 1",
        "--sizes 3 --start random --min-samples 1",
        "--vacancies 0.999999 --sweeps 1 --csv",
        "--sizes 2,3 --start random --min-samples 1 --vacancies 0.2 --placings 2",
        "--vacancies 0.999999 --sweeps 1 --csv --placings 2",
      ] {
        text = output("{options} {arguments}").lower_ascii()
        expect not text.contains("inf") and not text.contains("nan")
      }
    }
  })
}

test "one placing is the default, and the last seed can be the highest that there is"
    with scenarios {
  with_tool(() => {
    expect output("--placings 1 T=2") == output("T=2")
    expect output("--vacancies 0.1 --placings 2 --seed 9223372036854774807 T=2")
      .contains("with seeds 9223372036854774807 to 9223372036854775807 in")
  })
}

fn csv_rows(arguments: Str) -> List<List<Text>> {
  output("--csv {arguments}").lines()[1..].map(line => line.split(',').map(cell => "{cell}"))
}

// What a student would work out by hand.
test "each row of the CSV averages the rows that the placings' seeds give alone" with scenarios {
  with_tool(() => {
    command = "--sizes 3,4 --method both --vacancies 0.3 --start random T=3..2..3/1"
    alone = [-5, 995, 1995].map(seed => csv_rows("{command} --seed {seed}"))
    averaged = csv_rows("{command} --seed -5 --placings 3")
    expect averaged.size == 12

    for at, row in averaged {
      expect row.size == 21 and row[..5] == alone[0][at][..5]
      columns = List.filled_by(16, column => alone.map(own => number_in(own[at][5 + column])))
      found = row[5..].map(cell => number_in(cell))

      // Six values and their errors come first, then the domains, and then tau and the samples.
      for column in [0, 2, 4, 6, 8, 10, 12, 13] {
        mean = columns[column].sum() / 3.0
        expect found[column].is_near(mean, 1e-12)
        if column >= 12 { continue }

        scatter = (columns[column].sum(value => (value - mean).powi(2)) / 2.0 / 3.0).sqrt()
        noise = columns[column + 1].sum(error => error * error).sqrt() / 3.0
        expect found[column + 1].is_near(max(scatter, noise), 1e-12)
      }

      expect found[14] == columns[14].max() and found[15] == columns[15].min()
    }
  })
}
