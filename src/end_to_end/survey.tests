// Tests `holdup survey`.
import server/scenarios { run_command }
import ../main { printout_in, sample, with_program }

const gather: [u8] = embed "../golden/gather.s"
const gather_survey: [u8] = embed "../golden/gather.survey.txt"
const clash: [u8] = embed "../golden/clash.s"
const clash_survey: [u8] = embed "../golden/clash.survey.txt"

test "a survey finds the pair that helps only together" with scenarios {
  with_program(gather, () => {
    expect run_command("survey program.bin") == printout_in(gather_survey)
  })
}

test "a survey stops doubling at a limit, and says if no pair does better together" with scenarios {
  with_program(clash, () => {
    expect run_command("survey program.bin --window 1024") == printout_in(clash_survey)
  })
}

test "a survey leaves out what the program printed, and takes no improvements" with scenarios {
  with_program(sample, () => {
    expect run_command("survey program.bin").stdout.starts_with("5 instructions took 117 cycles")
    for option in ["--faster memory=50", "--bigger window=128", "--window 1025"] {
      result = run_command("survey program.bin {option}")
      expect result.exit_code == 2 and result.stdout == ""
      expect result.stderr.contains(option.cut(' ').0)
    }
  })
}
