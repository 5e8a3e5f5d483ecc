// The command `holdup`. It reads the arguments and files, and leaves the work to the other modules.
import cli
import io
import system
import ./assembler
import ./code
import ./commands { Question }
import ./listings { Span }
import ./machine { Latencies, Latency, Shape }
import ./parts { BadRequest, Improvement, LatencyPart, SizePart, are_allowed, names_each_part_once }
import ./pipeline { Recording }
import ./processor { Fault, Limits }

// Runs a program on an invented processor, and explains what held it up.
type Command =
  // turn assembly language into a byte program
  | assemble(source: cli.File, AssembleOptions)
  // run a byte program, and report what held it up and what would help
  | run(program: cli.File, RunOptions, Latencies, Shape, Limits)
  // try every part faster or bigger, alone and in pairs, and list what would help most
  | survey(program: cli.File, Latencies, Shape, Limits)
  // list each instruction's timing, slack and waits
  | trace(program: cli.File, Span, Latencies, Shape, Limits)
  // list the links of the critical chain
  | chain(program: cli.File, Span, Latencies, Shape, Limits)

data AssembleOptions {
  out: cli.File,  // where to write the byte program
}

data RunOptions {
  // try memory, multiply, cache or branch at this latency, in place of halving all four
  faster: List<(LatencyPart, Latency)>,
  // try width, window, multipliers, memory-slots or cache-lines at this size, in place of halving
  bigger: List<(SizePart, Int)>,
}

Command is cli.Cli

RunOptions is cli.Cli {
  faster as "--faster PART=CYCLES", bigger as "--bigger PART=N"
}

AssembleOptions is cli.Cli { out as "-o --out FILE" }

// The program that the user gave is at fault, and not the command line or a file system.
type BadProgram { message: Text }

fn bad_program(file: cli.File, problem: Str) -> BadProgram {
  BadProgram { message: "{file.text()}: {problem}" }
}

type WouldOverwriteSource {}

fn assemble(source: cli.File, out: cli.File) {
  text = io.read_text(source.path())
  if io.is_same_file(source.path(), out.path()) { fail WouldOverwriteSource {} }
  program = assembler.assemble(text) catch e { fail bad_program(source, "{e}") }
  io.save_or_print(out.path(), add => add(code.encode(program)))
}

fn RunOptions.improvements(self, base: Latencies, shape: Shape) -> List<Improvement> {
  claim if succeeds {
    are_allowed(base, shape, result) and names_each_part_once(result)
  }

  // What's asked for is what's tried, and nothing is refused for any other reason.
  spec asked = @faster.map(((part, latency)) => Improvement.faster(part, latency))
    + @bigger.map(((part, size)) => Improvement.bigger(part, size))
  claim succeeds == (are_allowed(base, shape, asked) and names_each_part_once(asked))
  claim if succeeds and not asked.is_empty() { result == asked }

  requested = @faster.map(((part, latency)) => Improvement.faster(part, latency))
    + @bigger.map(((part, size)) => Improvement.bigger(part, size))
  if requested.is_empty() { return parts.halved(base) }
  parts.check_requests(base, shape, requested)
  requested
}

// Returns the file's bytes, or only enough of them to show that it's no program. The wrong file may
// be huge, or a pipe that never ends.
fn read_program(path: Path) -> List<u8> {
  file = io.open(path)
  is_regular = file.stat().kind is :file
  var bytes = List<u8>()
  while file.read_more(bytes.size, edit bytes) and code.may_start_program(bytes) {
    // This starts again if the file is rewritten meanwhile. A pipe can only go on from where it is.
    if is_regular { return file.read_all() }
  }

  bytes
}

// The file's bytes are dropped as this returns, which leaves their memory for the answer.
fn emulate(file: cli.File, latencies: Latencies, shape: Shape, limits: Limits) -> Recording {
  bytes = read_program(file.path())
  pipeline.emulate(code.decode(bytes), limits, shape, latencies) catch e {
    fail bad_program(file, "{e}")
  }
}

fn ask(
  question: Question,
  file: cli.File,
  latencies: Latencies,
  shape: Shape,
  limits: Limits,
  write: fn([u8]) fails io.Error,
) {
  proved require question.is_allowed(latencies, shape)

  recording = emulate(file, latencies, shape, limits)
  commands.answer(question, recording, write) catch Fault(e) { fail bad_program(file, "{e}") }
}

fn perform(command: Command, write: fn([u8]) fails io.Error) {
  match command {
    :assemble(source, options) => assemble(source, options.out)
    :run(file, options, latencies, shape, limits) =>
      ask(:run(options.improvements(latencies, shape)), file, latencies, shape, limits, write)
    :survey(file, latencies, shape, limits) => ask(:survey, file, latencies, shape, limits, write)
    :trace(file, span, latencies, shape, limits) =>
      ask(:trace(span), file, latencies, shape, limits, write)
    :chain(file, span, latencies, shape, limits) =>
      ask(:chain(span), file, latencies, shape, limits, write)
  }
}

fn usage_error(message: LogLine) -> u8 { cli.report(cli.invalid("holdup", message)) }

fn main() -> u8 {
  command = cli.read<Command>("holdup") catch e { return cli.report(e) }
  io.with_stdout(write => perform(command, write)) catch failure {
    return match failure {
      BadProgram(e) => io.report(1, "holdup: {system.unquoted_line(e.message)}")
      WouldOverwriteSource(_) => usage_error("--out is the source file")
      BadRequest(:repeated(:latency(part))) => usage_error("--faster names {part.name} twice")
      BadRequest(:repeated(:size(part))) => usage_error("--bigger names {part} twice")
      BadRequest(:slower(part)) => usage_error("--faster would make {part.name} slower")
      BadRequest(:smaller(part)) => usage_error("--bigger would make {part} smaller")
      BadRequest(:too_big(part)) =>
        usage_error("--bigger would make {part} bigger than its limit of {part.limit}")
      io.Error(e) => io.report(2, "holdup: {e}")
    }
  }

  0
}
