// joinery [--positions] [--fix-into NEW] [SHEET]
import cli
import io
import system
import ./fixing
import ./page
import ./report
import ./sheet { Mistake }

// Checks the joinery on a table's shop sheet, and prints a page of corrections.
data Options {
  file: cli.File?,  // the shop sheet, or standard input if it's left out
  positions: Bool,  // also list where each part was placed
  // make the routine corrections, write the corrected sheet to NEW, and check that
  fix_into: cli.File?,
}

Options is cli.Cli { file as "SHEET", fix_into as "--fix-into NEW" }

table Exit          | code: u8 {
  passed            | 0
  needs_corrections | 1
  not_checked       | 2
  output_lost       | 3
}

fn report_error(exit: Exit, message: Str) -> u8 {
  io.report(exit.code, "joinery: {system.unquoted_line(message)}")
}

fn report_mistake(mistake: Mistake) -> u8 {
  place = if mistake.line is some(number) { "line {number}: " } else { "" }
  report_error(:not_checked, place + mistake.message)
}

fn print_help(lines: [LogLine]) -> u8 {
  io.write_stdout(lines.map(line => "{line}\n").join("")) catch e {
    return report_error(:output_lost, "the help is incomplete: {e}")
  }

  Exit.passed.code
}

fn main() -> u8 {
  // The sheet that's checked is the one that was read, or else its corrected copy.
  claim before fixing.fix(given) { last io.Reader.read_all returned bytes and bytes == given }
  claim before report.check(checked) {
    if fixing.fix called {
      last fixing.fix returned fixed and fixed.text == checked
    } else {
      last io.Reader.read_all returned bytes and bytes == checked
    }
  }

  // Apart from `--help`, it only exits with 0 or 1 once the page is written. 0 means no
  // corrections.
  claim if result <= 1 and cli.read never failed {
    io.write_stdout returned _
      and last report.check returned checked
      and (result == 0) == (checked.correction_count() == 0)
  }

  claim (result <= 1) == io.write_stdout returned _
  claim after report.check(_) returned _ { io.write_stdout called or io.save failed _ }

  // Whatever is printed, it's written in the one way that reports a failure, and that exits with 3.
  claim Console.print never called and Console.line never called and Stdout.write never called
  claim (result == 3) == (io.write_stdout failed _ or io.save failed _)

  // Unless it's the help, what's written is a page with every correction on it.
  claim before io.write_stdout(written) {
    cli.read failed cli.Error { reason: :help, .. }
      or (last report.check returned checked and page.lists_all(written, checked.sections))
  }

  // A sheet that can't be understood gets no page, and never passes.
  claim if report.check failed _ { result == 2 and io.write_stdout never called }

  // The only file that's written is NEW, once, and it holds the very sheet that the page is about.
  claim never uses files except [io.reader_or_stdin, io.Reader.read_all, io.save]
  claim io.save.calls.size <= 1
  claim before io.save(_, saved) {
    (any cli.read<Options>(_, _, _, _, _) returned options { options.fix_into is not none })
      and last fixing.fix returned fixed
      and fixed.text == saved
      and last report.check(checked) returned _
      and checked == saved
  }

  // A refused sheet writes nothing, and nothing is printed about NEW unless it was written.
  claim if fixing.fix failed _ { result == 2 and io.save never called }
  claim before io.write_stdout(_) { fixing.fix never called or io.save returned _ }

  options = cli.read<Options>("joinery", prints_help: false) catch e {
    return if e.reason is :help { print_help(e.help) } else { cli.report(e) }
  }

  var input = io.reader_or_stdin(options.file?.path()).read_all() catch e {
    return report_error(:not_checked, "{e}")
  }

  var output = ""
  if options.fix_into is not none {
    fixed = fixing.fix(input) catch mistake { return report_mistake(mistake) }
    output = page.changes_made(fixed.made) + "\n"
    input = fixed.text
  }

  findings = report.check(input) catch mistake { return report_mistake(mistake) }
  if options.fix_into is some(file) {
    io.save(file.path(), input) catch e {
      return report_error(:output_lost, "the corrected sheet couldn't be written: {e}")
    }
  }

  output += page.corrections(findings)
  if options.positions { output += "\n" + page.positions(findings.layout) }
  io.write_stdout(output) catch e {
    return report_error(:output_lost, "the page is incomplete: {e}")
  }

  if findings.correction_count() == 0 { Exit.passed.code } else { Exit.needs_corrections.code }
}
