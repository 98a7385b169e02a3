// march [--bend] [CHART]
//
// Reads a chart of formations, and prints who goes where in each march from one to the next.
import cli
import io
import system
import ./chart
import ./plan
import ./report
import ./rules
import ./show
import ./trouble

// Assigns band members to their next spots, so that the longest stride is as short as possible.
// Exits with 1 if anyone still passes too close or is over their stride limit.
data Options {
  chart: cli.File?,  // the sections and pictures, or standard input if it's left out
  bend: Bool,        // bend paths around the near collisions that exchanges leave
}

Options is cli.Cli { chart as "CHART" }

fn read_chart(file: cli.File?) -> chart.Chart {
  bytes = io.reader_or_stdin(file?.path()).read_all()
  chart.parse(bytes)
}

// Prints the message on standard error, with any control characters escaped, and returns the code.
fn report_error(exit_code: u8, message: Str) -> u8 {
  io.report(exit_code, "march: {system.unquoted_line(message)}")
}

fn main() -> u8 {
  claim before show.plan_show(planned, _) {
    any chart.parse(_) returned parsed { parsed == planned }
  }

  // A chart is either planned or refused, so 0 and 1 are never given for one that wasn't checked.
  claim after chart.parse(_) returned _ { show.plan_show called }
  claim if chart.parse failed _ { result == 2 and io.printed() == "".bytes }

  // Once a show is planned, the exit code says whether every march is safe, unless output was lost.
  claim every show.plan_show(_, _) returned marches {
    is_safe = marches.all(march => {
      rules.is_safe(march.outcome.marched.plan.transition, march.outcome.marched.moves)
    })

    result == if io.with_stdout failed _ { 3 } else if is_safe { 0 } else { 1 }
  }

  // The sheets for that show are all that's printed. If a check failed, nothing is.
  claim every show.plan_show(_, _) returned marches {
    if result != 3 { io.printed() == report.sheets(marches).bytes }
  }

  claim if show.plan_show failed _ { result == 4 and io.printed() == "".bytes }

  options = cli.read<Options>("march") catch e { return cli.report(e) }
  marches = show.plan_show(read_chart(options.chart), options.bend) catch e {
    return match e {
      io.Error(error) => report_error(2, "{error}")
      chart.InvalidChart(invalid) => report_error(2, "line {invalid.line}: {invalid.message}")
      plan.FailedCheck(check) => report_error(4, "internal error: {check.message}")
    }
  }

  sheets = report.sheets(marches)
  io.with_stdout(print => print(sheets.bytes)) catch e {
    return report_error(3, "the output is incomplete: {e}")
  }

  if marches.all(march => trouble.is_safe(march.outcome.marched)) { 0 } else { 1 }
}
