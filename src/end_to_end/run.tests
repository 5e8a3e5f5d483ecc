// Tests `holdup run`: its report, its verdicts, and the improvements that it tries or refuses.
import server/scenarios { run_command }
import ../main { misuse, printout, printout_in, sample, with_program }

const small: [u8] = embed "../golden/small.s"
const small_hundredth: [u8] = embed "../golden/small.hundredth.txt"
const small_trifle: [u8] = embed "../golden/small.trifle.txt"
const small_halved: [u8] = embed "../golden/small.halved.txt"
const gather: [u8] = embed "../golden/gather.s"
const gather_bigger: [u8] = embed "../golden/gather.bigger.txt"
const clash: [u8] = embed "../golden/clash.s"
const clash_losses: [u8] = embed "../golden/clash.losses.txt"
const clash_slowest: [u8] = embed "../golden/clash.slowest.txt"
const plain: [u8] = embed "../golden/plain.s"
const plain_report: [u8] = embed "../golden/plain.run.txt"
const mix: [u8] = embed "../golden/mix.s"
const mix_report: [u8] = embed "../golden/mix.run.txt"

test "run reports what held the program up, and what would help" with scenarios {
  with_program(sample, () => {
    expect run_command("run program.bin --faster memory=20 --faster multiply=3") == printout("""
      Printed 42
      5 instructions took 117 cycles, in a graph of 15 events.

      The critical chain has 117 cycles, in 8 links.
        link              count  cycles  share
        cache miss            1     104  88.9%
        multiplication        1      10   8.5%
        simple operation      2       2   1.7%
        decoding              1       1   0.9%
        operand               3       0   0.0%

      Why instructions waited. Waits overlap, so they can add up to more than the run.
        cause        waits  cycles
        operand          3     324
        fetch width      1       1

      Each instruction's share of the chain, and its slack and waits in cycles.
        address  instruction     runs  chain  least slack  mean slack  mean wait  mostly for
              0  load r1, r0, 0     1  89.7%            0         0.0        0.0
              1  add r1, r1, 6      1   0.9%            0         0.0      104.0  operand
              2  mul r2, r1, 7      1   8.5%            0         0.0      105.0  operand
              3  print r2           1   0.9%            0         0.0      115.0  operand
              4  halt               1   0.0%          114       114.0        1.0  fetch width

      What faster parts would save. Each row is measured on the graph, with those links shortened.
        faster                         cycles  saved  share
        memory, from 100 to 20 cycles      37     80  68.4%
        multiply, from 10 to 3 cycles     110      7   6.0%
        memory + multiply                  30     87  74.4%

      How the pairs interact, in cycles saved.
        pair               first  second  both  verdict
        memory + multiply     80       7    87  independent
      """)
  })
}

test "run halves every latency, unless it's told what to try" with scenarios {
  with_program(sample, () => {
    report = run_command("run program.bin --multiply 7").stdout
    expect report.contains("  multiply, from 7 to 3 cycles           110      4   3.5%\n")
    expect report.contains("  memory + multiply + cache + branch      58     56  49.1%\n")
    expect run_command("run program.bin --faster cache=0").stdout
      .ends_with("share\n  cache, from 4 to 0 cycles     113      4   3.4%\n")
  })
}

test "asking for all four halves gives the default report" with scenarios {
  with_program(sample, () => {
    halves = "--faster memory=50 --faster multiply=5 --faster cache=2 --faster branch=6"
    expect run_command("run program.bin {halves}") == run_command("run program.bin")
  })
}

test "run names the improvement that uncovers the other" with scenarios {
  with_program("load r1, r0, 0\nmul r2, r0, 3\nhalt", () => {
    for (options, verdict) in [
      ("--multiply 104", "HELP ONLY TOGETHER"),
      ("--multiply 50", "multiply helps only after memory"),
      ("--multiply 200", "memory helps only after multiply"),
    ] {
      result = run_command("run program.bin --faster memory=0 --faster multiply=0 {options}")
      expect result.stdout.ends_with("  {verdict}\n")
    }
  })
}

test "run prints each of the other verdicts" with scenarios {
  // The load and the first multiplication are in a row. Beside them are 100 additions in a row.
  row = "load r1, r0, 0\nmul r2, r1, 3\n" + "add r3, r3, 1\n".repeat(100) + "halt"

  // The load and the first multiplication are side by side, and each is followed by the other.
  cross = "load r1, r0, 0\nmul r2, r0, 3\nmul r3, r1, r2\nload r4, r3, 8\nhalt"
  (source, options, last_row) = each(
    (
      row[..],
      "--window 128 --faster memory=90 --faster multiply=0",
      "10      10    14  overlapping",
    ),
    (
      cross,
      "--multiply 104 --faster memory=50 --faster multiply=54",
      "50      50   150  better together",
    ),
    (sample, "--faster memory=100 --faster branch=0", "0       0     0  no help"),
  )

  with_program(source, () => {
    expect run_command("run program.bin {options}").stdout.ends_with("  {last_row}\n")
  })
}

test "2 cycles of 201 are too little to matter, and 2 of 200 aren't" with scenarios {
  with_program(small, () => {
    for (options, text) in [
      ("--multiply 104 --faster memory=98 --faster multiply=102", small_hundredth),
      ("--cache 5 --multiply 105 --faster memory=98 --faster multiply=103", small_trifle),
      ("--memory 1200 --cache 0", small_halved),
    ] {
      expect run_command("run program.bin {options}") == printout_in(text)
    }
  })
}

test "run tries the faster parts and then the bigger ones, alone and together" with scenarios {
  with_program(gather, () => {
    expect run_command(
      "run program.bin --bigger window=128 --faster memory=50 --bigger memory-slots=8"
    ) == printout_in(gather_bigger)
    expect run_command("run program.bin --window 128 --bigger window=100")
      == misuse("--bigger would make window smaller")
  })
}

test "run reports on a CR LF source that wraps, and skips an instruction" with scenarios {
  with_program(mix, () => {
    options = "--bigger multipliers=2 --faster memory=10 --faster multiply=4"
    expect run_command("run program.bin --multiply 40 --window 8 {options}")
      == printout_in(mix_report)
  })
}

test "run shows what a bigger part loses" with scenarios {
  with_program(clash, () => {
    options = "--faster multiply=5 --bigger cache-lines=513 --bigger memory-slots=8"
    expect run_command("run program.bin {options}") == printout_in(clash_losses)
  })
}

test "one bigger part is tried alone, in a run of billions of cycles" with scenarios {
  with_program(clash, () => {
    slowest = "--memory 65535 --cache 65535 --memory-slots 1 --cache-lines 513"
    expect run_command("run program.bin {slowest} --bigger cache-lines=1024")
      == printout_in(clash_slowest)
  })
}

test "a tiny loss keeps its minus signs" with scenarios {
  source = "load r1, r0, 0\nload r1, r1, 4104\nload r1, r1, 0\nmul r1, r1, 3\nhalt"
  with_program(source, () => {
    expect run_command("run program.bin --memory 1 --multiply 9000 --bigger cache-lines=513").stdout
      .ends_with("  cache-lines, from 512 to 513   9,016     -1  -0.0%\n")
  })
}

test "the largest cache can be tried with no memory at all" with scenarios {
  with_program(plain, () => {
    options = "--first 100000 --bigger cache-lines=16777216 --bigger multipliers=2"
    expect run_command("run program.bin --memory-words 0 {options}") == printout_in(plain_report)
  })
}

test "an improvement that's slower or repeated is refused" with scenarios {
  with_program(sample, () => {
    expect run_command("run program.bin --memory 30 --faster memory=31")
      == misuse("--faster would make memory slower")
    expect run_command("run program.bin --faster cache=1 --faster cache=2")
      == misuse("--faster names cache twice")
  })
}

test "a part is named twice even if another option comes between" with scenarios {
  with_program(mix, () => {
    expect run_command("run program.bin --faster cache=1 --bigger window=128 --faster cache=2")
      == misuse("--faster names cache twice")
  })
}

test "a size can be anything from the machine's to its option's limit" with scenarios {
  (part, limit) = each(
    ("width", 1024),
    ("window", 1024),
    ("multipliers", 1024),
    ("memory-slots", 1024),
    ("cache-lines", 16_777_216),
  )

  with_program(sample, () => {
    command = "run program.bin --{part} 8 --bigger {part}"
    expect run_command("{command}=8").stdout
      .ends_with("share\n  {part}, from 8 to 8     117      0   0.0%\n")
    expect run_command("{command}={limit}").stdout.contains("  {part}, from 8 to {limit}  ")

    for size in [7, 0, -1] {
      expect run_command("{command}={size}") == misuse("--bigger would make {part} smaller")
    }

    expect run_command("{command}={limit + 1}")
      == misuse("--bigger would make {part} bigger than its limit of {limit}")
    expect run_command("{command}=9 --faster cache=1 --bigger {part}=9")
      == misuse("--bigger names {part} twice")
  })
}

test "--bigger takes only the five sizes, and --faster takes none of them" with scenarios {
  with_program(sample, () => {
    for part in ["memory", "memory-words", "memory_slots", "Window"] {
      expect run_command("run program.bin --bigger {part}=128")
        == misuse("--bigger has to be one of width, window, multipliers, memory-slots, cache-lines")
    }

    expect run_command("run program.bin --bigger window=wide")
      == misuse("--bigger has to be an integer")
    expect run_command("run program.bin --faster window=1")
      == misuse("--faster has to be one of memory, multiply, cache, branch")
  })
}
