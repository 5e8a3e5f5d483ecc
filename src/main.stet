// The command `holdup`. It reads the arguments and files, and leaves the work to the other modules.
import cli
import io
import system
import ./assembler
import ./code
import ./gains { BadRequest, Improvement, Part, names_each_part_once, none_is_slower }
import ./listings { Span }
import ./machine { Latencies, Latency, Shape }
import ./pipeline { Run }
import ./processor { Limits }
import ./report

// Runs a program on an invented processor, and explains what held it up.
type Command =
  // turn assembly language into a byte program
  | assemble(source: cli.File, AssembleOptions)
  // run a byte program, and report what held it up and what would help
  | run(program: cli.File, RunOptions, Latencies, Shape, Limits)
  // list each instruction's timing, slack and waits
  | trace(program: cli.File, Span, Latencies, Shape, Limits)
  // list the links of the critical chain
  | chain(program: cli.File, Span, Latencies, Shape, Limits)

data AssembleOptions {
  out: cli.File,  // where to write the byte program
}

data RunOptions {
  // try memory, multiply, cache or branch at this latency, in place of halving all four
  faster: List<(Part, Latency)>,
}

Command is cli.Cli
RunOptions is cli.Cli { faster as "--faster PART=CYCLES" }
AssembleOptions is cli.Cli { out as "-o --out FILE" }

// The program that the user gave is at fault, and not the command line or a file system.
type BadProgram { message: Text }

type WouldOverwriteSource {}

fn assemble(source: cli.File, out: cli.File) {
  text = io.read_text(source.path())
  if io.is_same_file(source.path(), out.path()) { fail WouldOverwriteSource {} }
  program = assembler.assemble(text) catch e { fail BadProgram { message: "{source.text()}: {e}" } }
  io.save_or_print(out.path(), add => add(code.encode(program)))
}

fn RunOptions.improvements(self, base: Latencies) -> List<Improvement> {
  claim if succeeds {
    none_is_slower(base, result) and names_each_part_once(result)
  }

  // What's asked for is what's tried, and nothing is refused for any other reason.
  spec asked = @faster.map(((part, latency)) => Improvement { part, latency })
  claim succeeds == (none_is_slower(base, asked) and names_each_part_once(asked))
  claim if succeeds and not asked.is_empty() { result == asked }

  if @faster.is_empty() { return gains.halved(base) }
  requested = @faster.map(((part, latency)) => Improvement { part, latency })
  gains.check_requests(base, requested)
  requested
}

fn emulate(file: cli.File, latencies: Latencies, shape: Shape, limits: Limits) -> Run {
  bytes = io.read(file.path())
  pipeline.emulate(code.decode(bytes), limits, shape, latencies) catch e {
    fail BadProgram { message: "{file.text()}: {e}" }
  }
}

fn perform(command: Command) {
  match command {
    :assemble(source, options) => assemble(source, options.out)
    :run(file, options, latencies, shape, limits) => {
      improvements = options.improvements(latencies)
      run = emulate(file, latencies, shape, limits)
      io.with_stdout(write => {
        write(report.describe_run(run))
        write("\n" + report.describe_gains(run, improvements))
      })
    }
    :trace(file, span, latencies, shape, limits) => {
      run = emulate(file, latencies, shape, limits)
      io.with_stdout(write => listings.trace(run, span, write))
    }
    :chain(file, span, latencies, shape, limits) => {
      run = emulate(file, latencies, shape, limits)
      io.with_stdout(write => listings.chain(run, span, write))
    }
  }
}

fn usage_error(message: LogLine) -> u8 { cli.report(cli.invalid("holdup", message)) }

fn main() -> u8 {
  command = cli.read<Command>("holdup") catch e { return cli.report(e) }
  perform(command) catch failure {
    return match failure {
      BadProgram(e) => io.report(1, "holdup: {system.unquoted_line(e.message)}")
      WouldOverwriteSource(_) => usage_error("--out is the source file")
      BadRequest(:repeated(part)) => usage_error("--faster names {part.name} twice")
      BadRequest(:slower(part)) => usage_error("--faster would make {part.name} slower")
      io.Error(e) => io.report(2, "holdup: {e}")
    }
  }

  0
}
