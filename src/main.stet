// The command: reads a design, runs the trials and prints the report.
import cli
import io
import system
import tasks
import ./advice
import ./blame
import ./design/parser { Mistake }
import ./design/typos
import ./report
import ./trial/bench { Bench }
import ./trial/variation { Lot }

// The limit keeps counts, in millionths, well inside an Int.
type Copies = Int where 1 <= it <= 10_000_000_000

// Estimates a circuit's yield, and looks for cheaper tolerance grades that still meet its target.
data Options {
  design: cli.FileOrDash,
  copies: Copies = 20_000,  // how many random copies to build for each trial
  seed: u64 = 1,            // which random copies to build
  plain: Bool,              // solve one copy at a time, which is slower and gives the same report
}

Options is cli.Cli { design as "DESIGN", copies as "-n --copies" }

table Exit      | code: u8 {
  meets_target  | 0
  misses_target | 1
  bad_input     | 2
  lost_output   | 3
}

fn load(options: Options) -> Bench {
  claim if succeeds { (result.solver is :plain) == options.plain }
  claim if succeeds {
    not result.circuit.has_loose_end() and not result.circuit.has_case_clash()
  }

  bytes = io.reader_or_stdin(options.design.path()).read_all()
  text = bytes.utf8() else fail Mistake { line_number: none, message: "the design isn't UTF-8" }
  rig = Bench(parser.parse(text), if options.plain { :plain } else { :vector })
  typos.check(rig.circuit)  // Every other reason to refuse a design comes first.
  rig
}

// Returns the report, and how the listed grades did.
fn study(rig: Bench, lot: Lot) -> (Text, Exit) {
  spec found = blame.assign(rig, lot)
  spec reached = found.0.overall.passed * 1_000_000 >= rig.circuit.target.units * lot.size
  claim result.1.code == if lot.size > 0 and reached { 0 } else { 1 }
  claim result.0
    == report.test_points(rig)
      + "\n"
      + report.yield_section("Yield with the listed grades", rig.circuit, found.0)
      + "\n"
      + report.culprits(rig.circuit, found.1)
      + "\n"
      + report.cheaper_mix(rig.circuit, advice.advise(rig, lot, found.0.overall))

  (counts, culprits) = blame.assign(rig, lot)
  sections = [
    report.test_points(rig),
    report.listed_yield(rig.circuit, counts),
    report.culprits(rig.circuit, culprits),
    report.cheaper_mix(rig.circuit, advice.advise(rig, lot, counts.overall)),
  ]
  is_met = counts.overall.meets(rig.circuit.target)
  (sections.join("\n"), if is_met { :meets_target } else { :misses_target })
}

fn stop(exit: Exit, message: Str) -> u8 {
  io.report(exit.code, "yield: {system.unquoted_line(message)}")
}

fn print_help(lines: [LogLine]) -> u8 {
  io.with_stdout(print => for line in lines { print("{line}\n") }) catch e {
    return stop(:lost_output, "the help is incomplete: {e}")
  }

  0
}

fn main() -> u8 {
  claim before study(rig, lot) {
    (any load(_) returned loaded { identical(loaded, rig) })
      and any cli.read<Options>(_, _, _, _, _) returned options {
        lot == Lot { seed: options.seed, first: 0, size: options.copies }
      }
  }

  // A design that shows signs of a mistyped node never gets a report.
  claim before study(rig, _) { not rig.circuit.has_loose_end() }
  claim before study(rig, _) { not rig.circuit.has_case_clash() }

  // Apart from --help, it exits with 0 or 1 only after printing the study's report.
  claim if result <= 1 {
    cli.read<Options> failed _
      or any study(_, _) returned found { io.printed() == found.0.bytes and result == found.1.code }
  }

  // No library exits or prints by itself, and the exit code is 3 exactly when output was lost.
  claim tasks.Exit.quit never called
  claim Console.print never called and Console.line never called
  claim never uses Stdout except [io.with_stdout, cli.read, cli.report]
  claim result <= 3 and (result == 3) == (io.with_stdout failed _)

  options = cli.read<Options>("yield", prints_help: false) catch e {
    return if e.reason is :help { print_help(e.help) } else { cli.report(e) }
  }

  rig = load(options) catch e {
    return stop(:bad_input, match e {
      io.Error(reason) => "{reason}"
      Mistake(mistake) => mistake.explain()
    })
  }

  (text, exit) = study(rig, Lot { seed: options.seed, first: 0, size: options.copies })
  io.with_stdout(print => print(text)) catch e {
    return stop(:lost_output, "the report is incomplete: {e}")
  }

  exit.code
}
