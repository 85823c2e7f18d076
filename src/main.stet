// joinery [SHEET]
import cli
import io
import system
import ./layout
import ./page
import ./reader
import ./sheet { Mistake }

// Places the parts on a table's shop sheet, and lists where they lie.
data Options { file: cli.File? }

Options is cli.Cli { file as "SHEET" }

table Exit    | code: u8 {
  passed      | 0
  not_checked | 2
  output_lost | 3
}

fn report_error(exit: Exit, message: Str) -> u8 {
  io.report(exit.code, "joinery: {system.unquoted_line(message)}")
}

fn report_mistake(mistake: Mistake) -> u8 {
  place = if mistake.line is some(number) { "line {number}: " } else { "" }
  report_error(:not_checked, place + mistake.message)
}

fn main() -> u8 {
  options = cli.read<Options>("joinery") catch e { return cli.report(e) }
  input = io.reader_or_stdin(options.file?.path()).read_all() catch e {
    return report_error(:not_checked, "{e}")
  }

  placed = layout.place(reader.read(input)) catch mistake { return report_mistake(mistake) }
  io.write_stdout(page.positions(placed)) catch e {
    return report_error(:output_lost, "the page is incomplete: {e}")
  }

  Exit.passed.code
}
