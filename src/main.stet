// The command `holdup`. It reads the arguments and files, and leaves the work to the other modules.
import cli
import io
import system
import ./assembler
import ./code
import ./listings { Span }
import ./machine { Latencies, Shape }
import ./pipeline { Run }
import ./processor { Limits }
import ./report

// Runs a program on an invented processor, and explains what held it up.
type Command =
  // turn assembly language into a byte program
  | assemble(source: cli.File, AssembleOptions)
  // run a byte program, and report what held it up
  | run(program: cli.File, Latencies, Shape, Limits)
  // list each instruction's timing, slack and waits
  | trace(program: cli.File, Span, Latencies, Shape, Limits)
  // list the links of the critical chain
  | chain(program: cli.File, Span, Latencies, Shape, Limits)

data AssembleOptions {
  out: cli.File,  // where to write the byte program
}

Command is cli.Cli
AssembleOptions is cli.Cli { out as "-o --out FILE" }

// The program that the user gave is at fault, and not the command line or a file system.
type BadProgram { message: Text }

type WouldOverwriteSource {}

fn assemble(source: cli.File, out: cli.File) {
  text = io.read_text(source.path())
  if io.is_same_file(source.path(), out.path()) { fail WouldOverwriteSource {} }
  program = assembler.assemble(text) catch e { fail BadProgram { message: "{source.text()}: {e}" } }
  io.save_or_print(out.path(), add => add(code.encode(program)))
}

fn emulate(file: cli.File, latencies: Latencies, shape: Shape, limits: Limits) -> Run {
  bytes = io.read(file.path())
  pipeline.emulate(code.decode(bytes), limits, shape, latencies) catch e {
    fail BadProgram { message: "{file.text()}: {e}" }
  }
}

fn perform(command: Command) {
  match command {
    :assemble(source, options) => assemble(source, options.out)
    :run(file, latencies, shape, limits) => {
      run = emulate(file, latencies, shape, limits)
      io.with_stdout(write => write(report.describe_run(run)))
    }
    :trace(file, span, latencies, shape, limits) => {
      run = emulate(file, latencies, shape, limits)
      io.with_stdout(write => listings.trace(run, span, write))
    }
    :chain(file, span, latencies, shape, limits) => {
      run = emulate(file, latencies, shape, limits)
      io.with_stdout(write => listings.chain(run, span, write))
    }
  }
}

fn main() -> u8 {
  command = cli.read<Command>("holdup") catch e { return cli.report(e) }
  perform(command) catch failure {
    return match failure {
      BadProgram(e) => io.report(1, "holdup: {system.unquoted_line(e.message)}")
      WouldOverwriteSource(_) => cli.report(cli.invalid("holdup", "--out is the source file"))
      io.Error(e) => io.report(2, "holdup: {e}")
    }
  }

  0
}
