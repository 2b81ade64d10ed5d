// cheapest-way [SHEET]
//
// Reads a sheet of holdings, bills and quotes, and prints the cheapest conversions that cover the
// bills. Only this module reads or prints anything.
import cli
import io
import system
import ./crumbs
import ./far_rates
import ./loops
import ./next_dollar
import ./quotes { Quote }
import ./reach
import ./reader
import ./report
import ./search
import ./sheet { Sheet }
import ./shortfall
import ./work { Limits }

// Prints the currency conversions that cover a company's bills and keep the most value.
// Reads the sheet from standard input if none is named.
data Options {
  sheet: cli.File?,
  trust_quotes: Bool,                    // make a plan even if some quotes are suspect
  effort: Effort = work.usual_branches,  // the most branches that a search may try
}

type Effort = Int where it >= 1

Options is cli.Cli { sheet as "SHEET", effort as "--effort N" }

table Ending  | code: u8 {
  planned     | 0
  not_covered | 1
  bad_input   | 2
  output_lost | 3
  suspect     | 4
  undecided   | 5
}

fn read_sheet(file: cli.File?) -> Sheet {
  bytes = io.reader_or_stdin(file?.path()).read_all()
  reader.read(bytes.utf8()
    else fail reader.BadSheet { line: none, message: "the sheet isn't UTF-8" })
}

fn flag(sheet: Sheet, suspects: [loops.Loop], far: [Quote]) {
  claim if succeeds { io.write_stdout returned _ }

  io.write_stdout(report.suspects(sheet, suspects, far) + "\n")
}

// So that nothing gets round `advise`'s claim.
claim never uses search.cheapest_among except [advise]

// It can't read a clock, so the same sheet and effort get the same answer on a busy machine.
fn advise(sheet: Sheet, options: Options) -> Ending uses Stdout {
  // No search starts until the loops have been looked for. If there are any, they've been printed,
  // and the user has chosen to go on.
  claim before search.cheapest_among(_, _, _, _) {
    any loops.suspects(examined) returned found {
      identical(examined, sheet)
        and (found.is_empty()
          or (options.trust_quotes and any flag(_, flagged, _) returned _ { flagged == found }))
    }
  }

  // The same goes for rates that are far from the worths.
  claim before search.cheapest_among(_, _, _, _) {
    any far_rates.suspects(examined) returned found {
      identical(examined, sheet)
        and (found.is_empty()
          or (options.trust_quotes and any flag(_, _, flagged) returned _ { flagged == found }))
    }
  }

  (suspects, far) = (loops.suspects(sheet), far_rates.suspects(sheet))
  if not suspects.is_empty() or not far.is_empty() {
    flag(sheet, suspects, far)
    if not options.trust_quotes {
      io.write_stdout("No plan was made. Correct or remove these quotes, or pass --trust-quotes.\n")
      return :suspect
    }
  }

  // This comes after the suspects, since a mistyped rate is the likeliest cause.
  if reach.too_plentiful(sheet) is some(currency) {
    fail reader.BadSheet { line: none, message: report.too_plentiful(sheet.currencies[currency]) }
  }

  limits = Limits { branches: options.effort }
  match search.cheapest(sheet, limits) {
    :found(cheapest) => {
      found = crumbs.sweep(sheet, cheapest, limits)
      io.write_stdout(report.plan_text(sheet, found, next_dollar.cost(sheet, found, limits)))
      :planned
    }
    :impossible => {
      io.write_stdout(report.not_covered(sheet, shortfall.find(sheet, limits)))
      :not_covered
    }
    :undecided(_) => {
      io.write_stdout("The search stopped before it found a plan or ruled one out. ")
      io.write_stdout("A higher --effort searches longer.\n")
      :undecided
    }
  }
}

fn complain(ending: Ending, message: Str) -> u8 {
  io.report(ending.code, "cheapest-way: {system.unquoted_line(message)}")
}

fn refuse(bad: reader.BadSheet) -> u8 {
  complain(
    :bad_input,
    if bad.line is some(line) { "line {line}: {bad.message}" } else { bad.message },
  )
}

fn main() -> u8 {
  options = cli.read<Options>("cheapest-way") catch e { return cli.report(e) }
  sheet = read_sheet(options.sheet) catch e {
    return match e {
      reader.BadSheet(bad) => refuse(bad)
      io.Error(reason) => complain(:bad_input, "{reason}")
    }
  }

  ending = advise(sheet, options) catch e {
    return match e {
      reader.BadSheet(bad) => refuse(bad)
      io.Error(reason) => complain(:output_lost, "the output is incomplete: {reason.text()}")
    }
  }

  ending.code
}
