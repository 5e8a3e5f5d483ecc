// Tests `holdup assemble`.
import server/scenarios { CommandResult, read_file, read_file_bytes, run_command, write_file }
import ../code
import ../main { misuse, refusal, sample, with_program }

test "assemble writes the program's bytes" with scenarios {
  with_program(sample, () => {
    bytes = read_file_bytes("program.bin") else panic("it was just assembled")
    expect code.decode(bytes).map(instruction => instruction.assembly()).join("\n") == sample
  })
}

test "assemble writes nothing if it fails" with scenarios {
  with_program(sample, () => {
    write_file("bad.s", "halt\nstop\n")
    expect run_command("assemble bad.s -o bad.bin")
      == refusal("bad.s: line 2: there's no operation 'stop'")
    expect run_command("assemble missing.s -o bad.bin")
      == CommandResult { exit_code: 2, stderr: "holdup: \"missing.s\": no such file or folder\n" }
    expect read_file("bad.bin") is none
  })
}

test "assemble names a label that's missing, and its line" with scenarios {
  with_program(sample, () => {
    write_file("lost.s", "set r1, 1\n\njump nowhere\nhalt\n")
    expect run_command("assemble lost.s -o lost.bin")
      == refusal("lost.s: line 3: there's no label 'nowhere'")
  })
}

test "assemble won't overwrite its source" with scenarios {
  with_program(sample, () => {
    expect run_command("assemble program.s -o ./program.s") == misuse("--out is the source file")
    expect read_file("program.s") == sample
  })
}
