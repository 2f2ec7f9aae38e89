// coolbox [--all] [--priority MEDICINE] [PLAN]
//
// Exits with 0 if a layout is safe throughout, 1 if none is, 2 if the plan or the command line is
// wrong, and 3 if the report couldn't be written.
import cli
import cores
import io
import system
import ./packing { Medicine }
import ./plan { Mistake, Plan }
import ./ranking
import ./report

// Ranks the ways of packing a cool box by how long its medicines stay neither warm nor frozen.
data Options {
  all: Bool,        // show where the thermometer goes in every layout, and not only in the best
  priority: Text?,  // rank by how long this medicine stays safe; layouts that freeze any stay last
  file: cli.File?,  // the box, its contents, the day and the layouts; standard input if left out
}

Options is cli.Cli { priority as "--priority MEDICINE", file as "PLAN" }

fn read_plan(file: cli.File?) -> Plan {
  bytes = io.reader_or_stdin(file?.path()).read_all()
  plan.read(bytes.utf8() else fail Mistake { line: none, message: "the plan isn't UTF-8 text" })
}

fn complain(exit_code: u8, message: Str) -> u8 {
  io.report(exit_code, "coolbox: {system.unquoted_line(message)}")
}

fn main() -> u8 {
  // What's reported is the ranking of the plan that was read, by the medicine that's shown.
  claim before report.text(reported, ranked, _, shown) {
    read_plan returned reported and ranking.compare(reported, _, shown) returned ranked
  }

  options = cli.read<Options>("coolbox") catch e { return cli.report(e) }
  given = read_plan(options.file) catch e {
    return match e {
      io.Error(error) => complain(2, "{error}")
      Mistake { line: some(line), message } => complain(2, "line {line}: {message}")
      Mistake { line: none, message } => complain(2, message)
    }
  }

  var priority: Medicine? = none
  if options.priority is some(name) {
    priority = given.medicine(name) else return complain(2, "no layout has a carton called {name}")
  }

  ranked = ranking.compare(given, cores.count(), priority)
  text = report.text(given, ranked, if options.all { ranked.size } else { 1 }, priority)
  io.with_stdout(print => print(text)) catch e {
    return complain(3, "the report is incomplete: {e}")
  }

  if ranked[0].is_safe() { 0 } else { 1 }
}
