// What the program says on standard error, under its own name.
import system

pub const program = "polycubes"

pub fn say(message: LogLine) { Log.line("{system.unquoted_line(program)}: {message}") }
