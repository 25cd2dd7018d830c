// transients [--csv] FILE
//
// Reads a parts list, checks its wiring, simulates it and prints what happened.
import cli
import io
import system
import unix { Stderr }
import ./analysis { Findings }
import ./initial
import ./parts_list { Job }
import ./report
import ./simulation
import ./units
import ./waveform
import ./wiring { Solvable }

// Simulates a circuit from its parts list.
data Options {
  file: cli.FileOrDash,  // the parts list, or - for standard input
  csv: Bool,             // print every step as CSV, and the summary on standard error
}

Options is cli.Cli { file as "FILE" }

table Exit   | code: u8 {
  fine       | 0
  overloaded | 1
  refused    | 2
  unfinished | 3
}

fn read_text(file: cli.FileOrDash) -> Text {
  reader = io.reader_or_stdin(file.path())
  reader.read_all().into_text()
    else fail parts_list.Invalid { messages: ["the parts list isn't UTF-8"] }
}

fn print_table(job: Job, solvable: Solvable, print: fn(Str) fails io.Error) -> Findings {
  print(waveform.heading(job))
  var rows = waveform.Table(job)
  analysis.run(job, solvable, (time, values) => rows.add(job, time, values, print))
}

fn print_csv(job: Job, solvable: Solvable, print: fn(Str) fails io.Error) -> Findings {
  print(waveform.csv_heading(job))
  analysis.run(job, solvable, (time, values) => print(waveform.csv_row(time, values)))
}

fn run(options: Options) -> Exit {
  text = read_text(options.file) catch io.Error(e) { return complain(:refused, ["{e}"]) }
  job = parts_list.parse(text)
  solvable = wiring.check(job.circuit)
  initial.check(job.circuit)

  var exit = Exit.fine, summary = ""
  io.with_stdout(add => {
    findings = if options.csv {
      print_csv(job, solvable, line => add("{line}\n"))
    } else {
      print_table(job, solvable, line => add("{line}\n"))
    }

    summary = report.summary(job, findings)
    exit = verdict(findings)
  })

  if not options.csv {
    io.write_stdout("\n" + summary)
  } else if Stderr.write(summary) is not :done {
    return :unfinished
  }

  exit
}

fn verdict(findings: Findings) -> Exit {
  claim (result is :overloaded) == findings.has_overload()
  claim (result is :fine)
    == (findings.first_blur is none
      and not findings.has_overload()
      and not findings.has_unjudged_rating())

  if findings.has_overload() { return :overloaded }
  if findings.has_unjudged_rating() { return :unfinished }
  if findings.first_blur is none { :fine } else { :unfinished }
}

fn complain(exit: Exit, messages: [Text]) -> Exit {
  for message in messages {
    _ = io.report(exit.code, "transients: {system.unquoted_line(message)}")
  }

  exit
}

fn main() -> u8 {
  // A run that wasn't followed to its end never says that all is well.
  claim every analysis.run returned findings { findings.first_blur is none or result != 0 }

  // Nor does one that left a rating with no cycle to judge it by.
  claim every analysis.run returned findings {
    result != 0 or every stress in findings.cycle_stresses { stress.size is not none }
  }

  // After a whole run, any code but 3 says whether a part was over.
  claim every analysis.run returned findings {
    result == 3 or result == if findings.has_overload() { 1 } else { 0 }
  }

  options = cli.read<Options>("transients") catch e { return cli.report(e) }
  exit = run(options) catch e {
    match e {
      parts_list.Invalid(invalid) => complain(:refused, invalid.messages)
      wiring.Unsolvable(unsolvable) => complain(:refused, unsolvable.messages)
      simulation.Stuck(stuck) => complain(:unfinished, [explain_stuck(stuck)])
      io.Error(lost) => complain(:unfinished, ["the output is incomplete: {lost}"])
    }
  }

  exit.code
}

fn explain_stuck(stuck: simulation.Stuck) -> Text {
  "no solution was found after {units.show_exact_time(stuck.time)}, even with a step of 1 ps. "
    + "Look for values that are far too large or too small"
}
