// The command, which reads the files and prints what the library makes of them.
import cli
import io
import system
import ../meets { Meet }
import ../report
import ./club_files { BadFile, read_club, read_results }

// Works out who can enter what at a swim meet. CLUB is a folder with swimmers.csv, the results and,
// if there are any, conversions.csv. The results are in results.csv, in .csv files in a folder
// named results, or in both. MEET is a JSON file of the meet's standards.
data Options {
  swimmer: List<Text>,  // list only this swimmer
  command: Command,
}

type Command =
  | entries(club: cli.File, meet: cli.File)  // list open events, and what the rest need
  | bests(club: cli.File, meet: cli.File)    // list the best times that the meet accepts

Options is cli.Cli { swimmer as "--swimmer NAME", command as "COMMAND" }

fn read_meet(file: cli.File) -> Meet {
  text = io.read_text(file.path())
  Meet.from_json(text) catch e { fail BadFile { name: file.text(), message: "{e}" } }
}

fn run(options: Options) -> Text {
  :entries(folder, file) | :bests(folder, file) = options.command
  club = read_club(folder.path())
  meet = read_meet(file)
  names = if options.swimmer.is_empty() { club.swimmers.keys() } else { options.swimmer }
  match options.command {
    :entries(_, _) => report.entries(club, names, meet)
    :bests(_, _) => report.bests(club, names, meet)
  }
}

fn main() -> u8 {
  // No report is printed until the results have been read. Only cli prints otherwise, for --help.
  claim before io.with_stdout(_) { read_results returned _ }
  claim never uses Stdout except [io.with_stdout, cli.read, cli.report]

  options = cli.read<Options>("qualify") catch e { return cli.report(e) }
  output = run(options) catch e {
    return io.report(1, "qualify: {system.unquoted_line("{e}")}")
  }

  io.with_stdout(add => add(output)) catch e {
    return io.report(3, "qualify: output was lost: {e}")
  }

  0
}
