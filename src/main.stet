// The command `holdup`. It reads the arguments and files, and leaves the work to the other modules.
import cli
import io
import system
import ./assembler
import ./code { Instruction }
import ./listings { Span }
import ./machine { Latencies, Shape }
import ./pipeline { Run }
import ./processor { Limits }
import ./schedule { Schedule }

// Runs a program on an invented processor, and explains what held it up.
type Command =
  | assemble(source: cli.File, AssembleOptions)       // turn assembly language into a byte program
  | run(program: cli.File, Latencies, Shape, Limits)  // run a byte program
  // list each instruction's timing, slack and waits
  | trace(program: cli.File, Span, Latencies, Shape, Limits)

data AssembleOptions {
  out: cli.File,  // where to write the byte program
}

Command is cli.Cli
AssembleOptions is cli.Cli { out as "-o --out FILE" }

// The program that the user gave is at fault, and not the command line or a file system.
type BadProgram { message: Text }

type WouldOverwriteSource {}

fn assemble(source: cli.File, out: cli.File) {
  text = io.read_text(source.path())
  if io.is_same_file(source.path(), out.path()) { fail WouldOverwriteSource {} }
  program = assembler.assemble(text) catch e { fail BadProgram { message: "{source.text()}: {e}" } }
  io.save_or_print(out.path(), add => add(code.encode(program)))
}

// Emulates the program in a file, and has `show` write something about the run.
fn with_run(
  file: cli.File,
  latencies: Latencies,
  shape: Shape,
  limits: Limits,
  show: fn([Instruction], Run, Schedule) fails io.Error,
) {
  bytes = io.read(file.path())
  program = code.decode(bytes) catch e { fail BadProgram { message: "{file.text()}: {e}" } }
  run = pipeline.emulate(program, limits, shape, latencies) catch e {
    fail BadProgram { message: "{file.text()}: {e}" }
  }

  show(program, run, Schedule(run.graph, latencies.costs()))
}

fn perform(command: Command) {
  match command {
    :assemble(source, options) => assemble(source, options.out)
    :run(file, latencies, shape, limits) => with_run(
      file,
      latencies,
      shape,
      limits,
      (_, run, _) => {
        for number in run.printed { Console.print("{number}") }
        Console.print("{run.cycles} cycles")
      },
    )
    :trace(file, span, latencies, shape, limits) => with_run(
      file,
      latencies,
      shape,
      limits,
      (program, run, schedule) => {
        io.with_stdout(write => listings.trace(program, run, schedule, span, write))
      },
    )
  }
}

fn main() -> u8 {
  command = cli.read<Command>("holdup") catch e { return cli.report(e) }
  perform(command) catch failure {
    return match failure {
      BadProgram(e) => io.report(1, "holdup: {system.unquoted_line(e.message)}")
      WouldOverwriteSource(_) => cli.report(cli.invalid("holdup", "--out is the source file"))
      io.Error(e) => io.report(2, "holdup: {e}")
    }
  }

  0
}
