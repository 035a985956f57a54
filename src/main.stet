// The `beetle` command. This is the only module that reads files or prints.

import cli
import io
import system
import ./crosscheck
import ./format
import ./geometry/distance { Reach }
import ./history
import ./maps
import ./problems
import ./report
import ./surveys { Survey }

// Measures how patches of beetle-killed trees spread, merge and split.
type Command =
  | report(surveys: Files, Options)  // report each year's new damage, and each patch's ancestry
  | trace(year: u16, map: cli.File)  // write a survey file for a text map to standard output

type Files = List<cli.File> where it.size > 0

data Options {
  reach: Reach?,  // look up to N cells away for each patch's source, and for forest at risk
}

Command is cli.Cli
Options is cli.Cli { reach as "--reach N" }

// Each case holds the message for the user.
type Failure = bad_input(Text) | output_lost(Text)

fn about(file: cli.File, message: Str) -> Failure { :bad_input("{file.path()}: {message}") }

fn print(bytes: [u8]) {
  claim if succeeds { io.printed() == bytes }

  io.with_stdout(add => add(bytes)) catch e {
    fail Failure.output_lost("the output is incomplete: {e.text()}")
  }
}

// Returns the surveys in order of year, and beside them where the old code disagrees about each.
fn read_series(files: [cli.File]) -> (List<Survey>, Map<u16, List<Text>>) {
  // Each file is read, and none of their surveys is lost.
  claim if succeeds { result.0.size == files.size }
  claim if succeeds {
    every file in files { io.read(file.path(), _) returned _ }
  }

  claim if succeeds {
    every io.read(_, _) returned contents {
      format.parse(contents) returns parsed
        and any survey in result.0 { survey.is_read_from(parsed) }
    }
  }

  var series = List<Survey>(), disagreements = Map<u16, List<Text>>()
  for file in files {
    invariant every io.read(_, _) returned contents {
      format.parse(contents) returns parsed and any survey in series { survey.is_read_from(parsed) }
    }

    bytes = io.read(file.path()) catch e { fail Failure.bad_input(e.unquoted()) }
    survey = Survey(format.parse(bytes) catch e { fail about(file, e.message()) })
    if disagreements.has(survey.year) { fail about(file, "it's a second survey for {survey.year}") }
    disagreements[survey.year] = crosscheck.disagreements(bytes, survey).map(each => each.message())
    series.push(survey)
  }

  series.sort_by_int(survey => survey.year)
  (series, disagreements)
}

// Returns the whole report, and whether it lists a problem.
fn compose(series: [Survey], disagreements: Map<u16, List<Text>>, reach: Reach?) -> (Text, Bool) {
  claim every survey in series {
    every problem in problems.of(survey) { result.0.contains(problem) }
  }

  claim result.1 == any survey in series { not problems.of(survey).is_empty() }

  // So it names each flaw in the surveys' files.
  claim every survey in series {
    every file: format.SurveyFile {
      if survey.is_read_from(file) {
        problems.names_flaws(result.0, file) and (result.1 or problems.has_no_flaws(file))
      }
    }
  } by {
    problems.flaws_are_named(file, survey, problems.of(survey), result.0)
  }

  var sections = List<Text>(), has_problem = false
  for at, year in history.follow(series, reach) {
    invariant sections.size == at
    invariant every done in 0..at {
      every problem in problems.of(series[done]) { sections[done].contains(problem) }
    }

    invariant has_problem == any survey in series[..at] { not problems.of(survey).is_empty() }

    listed = problems.of(series[at])
    if not listed.is_empty() { has_problem = true }
    disputed = disagreements.get(year.year) else panic("each survey was checked")
    sections.push(report.section(year, listed, disputed))
  }

  (sections.join("\n"), has_problem)
}

fn report_on(files: [cli.File], reach: Reach?) -> u8 {
  // The report names each open or repeated outline in each file, and then the exit code isn't 0.
  claim if succeeds { print returned _ }
  claim before print(text) {
    every io.read(_, _) returned contents {
      format.parse(contents) returns parsed and problems.names_flaws(text, parsed)
    }
  }

  claim if succeeds and result == 0 {
    every io.read(_, _) returned contents {
      format.parse(contents) returns parsed and problems.has_no_flaws(parsed)
    }
  }

  (series, disagreements) = read_series(files)
  (text, has_problem) = compose(series, disagreements, reach)
  print(text)
  if disagreements.any((_, disputed) => not disputed.is_empty()) { return 4 }
  if has_problem { 1 } else { 0 }
}

fn trace(year: u16, map: cli.File) -> u8 {
  text = io.read_text(map.path()) catch e { fail Failure.bad_input(e.unquoted()) }
  print(maps.trace(year, text) catch e { fail about(map, e.message()) })
  0
}

fn run(command: Command) -> u8 {
  // No survey that the command line names is passed over.
  claim if succeeds and command is :report(files, _) {
    every file in files { io.read(file.path(), _) returned _ }
  }

  match command {
    :report(files, options) => report_on(files, options.reach)
    :trace(year, map) => trace(year, map)
  }
}

fn main() -> u8 {
  // The exit code is the report's own, and isn't 0 if the report stopped early.
  claim every report_on(_, _) returned code { result == code }
  claim if result == 0 and report_on called { report_on returned _ }

  command = cli.read<Command>("beetle", reject_repeats: true) catch e { return cli.report(e) }
  run(command) catch failure {
    match failure {
      :bad_input(message) => io.report(2, "beetle: {system.unquoted_line(message)}")
      :output_lost(message) => io.report(3, "beetle: {system.unquoted_line(message)}")
    }
  }
}
