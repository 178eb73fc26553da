// spool-survey [OPTIONS] FOLDER...
import cli
import glob { GitPattern }
import io
import ./naming { Naming }
import ./report
import ./spool { Spool }
import ./survey { Survey }

// No message is opened, claimed or changed. The program only opens folders, and looks at names.
claim never uses files except [
  io.stat,
  io.Folder.open_to_read,
  io.Folder.subfolder,
  io.Folder.list_names,
  io.Folder.stat,
]

type Folders = List<cli.File> where it.size > 0
type Listings = Int where it >= 2, "must be at least 2"
type Pause = Duration where it >= 1ms, "must be at least 1ms"
type Top = Size where it >= 1, "must be at least 1"
type Mark = Text where not it.is_empty(), "can't be empty"
type Pattern = Text where GitPattern.parse(it) is not none, "isn't a valid pattern"

// Lists a mail spool several times, and reports whether it's draining. No message is opened.
data Options {
  folders: Folders,
  listings: Listings = 7,   // how many listings to take
  pause: Pause = 5s,        // how long to wait between listings
  top: Top = 10,            // how many passed-over messages to name
  ignored: List<Pattern>,   // leave out what matches, as in .gitignore: sent/ or '*.lock'
  retry_marks: List<Mark>,  // in a name, this text and all after it may change on a retry
  names_per_folder: Bool,   // files of one name in different folders are different messages
}

Options is cli.Cli {
  folders as "FOLDER"
  listings as "-n --listings N"
  pause as "-i --interval TIME"
  ignored as "-x --ignore PATTERN"
  retry_marks as "--retry-mark TEXT"
}

fn open_spool(options: Options) -> Spool {
  Spool(
    options.folders.map(folder => folder.path()),
    options.ignored.map(text => GitPattern.parse(text) else panic("a Pattern always parses")),
    Naming { retry_marks: options.retry_marks, is_per_folder: options.names_per_folder },
  )
}

fn run(options: Options) {
  var taken = Survey()
  taken.run(open_spool(options), options.listings, options.pause)
  io.with_stdout(print => print(report.render(taken, options.top)))
}

fn main() -> u8 {
  options = cli.read<Options>("spool-survey") catch e { return cli.report(e) }
  run(options) catch e { return io.report(1, "spool-survey: {e}") }
  0
}
