// The `beetle` command. This is the only module that reads files or prints.

import cli
import io
import system
import ./maps

// Measures how patches of beetle-killed trees spread, merge and split.
type Command =
  | trace(year: u16, map: cli.File)  // write a survey file for a text map to standard output

Command is cli.Cli

// Each case holds the message for the user.
type Failure = bad_input(Text) | output_lost(Text)

fn about(file: cli.File, message: Str) -> Failure { :bad_input("{file.path()}: {message}") }

fn print(bytes: [u8]) {
  io.with_stdout(add => add(bytes)) catch e {
    fail Failure.output_lost("the output is incomplete: {e.text()}")
  }
}

fn trace(year: u16, map: cli.File) -> u8 {
  text = io.read_text(map.path()) catch e { fail Failure.bad_input(e.unquoted()) }
  print(maps.trace(year, text) catch e { fail about(map, e.message()) })
  0
}

fn run(command: Command) -> u8 {
  match command {
    :trace(year, map) => trace(year, map)
  }
}

fn main() -> u8 {
  command = cli.read<Command>("beetle") catch e { return cli.report(e) }
  run(command) catch failure {
    match failure {
      :bad_input(message) => io.report(2, "beetle: {system.unquoted_line(message)}")
      :output_lost(message) => io.report(3, "beetle: {system.unquoted_line(message)}")
    }
  }
}
