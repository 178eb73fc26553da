// spool-survey [OPTIONS] FOLDER...
import cli
import glob { GitPattern }
import io
import sockets
import unix
import ./naming { Naming }
import ./report
import ./spool { Clash, Spool }
import ./survey { Survey }

// No message is opened, claimed or changed. The program only opens folders, and looks at names.
claim never uses files except [
  io.Folder.open_to_read,
  io.Folder.subfolder,
  io.Folder.list_names,
  io.Folder.stat,
  io.stat_no_follow,
]

type Folders = List<cli.File> where it.size > 0
type Listings = Int where it >= 2, "must be at least 2"
type Span = Duration where it >= 1ms, "must be at least 1ms"
type Top = Int where it >= 1, "must be at least 1"
type Fragment = Text where not it.is_empty(), "can't be empty"
type Pattern = Text where GitPattern.parse(it) is not none, "isn't a valid pattern"

// Lists a mail spool several times, and reports whether it's draining. No message is opened.
data Options {
  folders: Folders,
  sent: List<cli.File>,  // where the mailer keeps sent mail, inside the spool or outside it
  failed: List<cli.File>,  // where it keeps mail that it has given up on
  sought: List<Fragment>,  // in place of the report, say what became of mail with this in its name
  older_than: Span?,  // leave out mail in the spool that's younger than this
  listings: Listings = 7,  // how many listings to take
  pause: Span = 5s,  // how long to wait between listings
  top: Top = 10,  // how many passed-over messages to name, and how many failed ones
  ignored: List<Pattern>,  // leave out what matches, as in .gitignore: tmp/ or '*.lock'
  retry_marks: List<Fragment>,  // in a name, this text and all after it may change on a retry
  names_per_folder: Bool,  // files of one name in different folders are different messages
}

Options is cli.Cli {
  folders as "FOLDER"
  sent as "--sent FOLDER"
  failed as "--failed FOLDER"
  sought as "--find TEXT"
  older_than as "--older-than TIME"
  listings as "-n --listings N"
  pause as "-i --interval TIME"
  ignored as "-x --ignore PATTERN"
  retry_marks as "--retry-mark TEXT"
}

fn open_spool(options: Options) -> Spool {
  Spool(
    options.folders.map(folder => folder.path()),
    options.ignored.map(text => GitPattern.parse(text) else panic("a Pattern always parses")),
    Naming { retry_marks: options.retry_marks, is_per_folder: options.names_per_folder },
    options.sent.map(folder => folder.path()),
    options.failed.map(folder => folder.path()),
  )
}

fn print_findings(taken: Survey, top: Int) {
  if taken.searches.is_empty() {
    Console.print(report.render(taken, top).trim_suffix("\n"))
    return
  }

  Console.print(report.answers(taken).trim_suffix("\n"))
  notes = report.notes_on(taken)
  if not notes.is_empty() { io.print_error(notes.join("\n").trim_suffix("\n")) }
}

// A survey that's cut short still reports on the listings that it finished.
fn run(options: Options) -> u8 {
  folders = open_spool(options) catch e {
    return match e {
      io.Error(error) => io.report(1, "spool-survey: {error}")
      Clash(clash) => cli.report(
        cli.invalid(
          "spool-survey",
          "{clash.folder} is named as both a {clash.first} folder and a {clash.second} folder",
        )
      )
    }
  }

  if Terminal.is_terminal(:error) {
    Log.line("Taking {options.listings} listings, {options.pause} apart. Ctrl-C reports early.")
  }

  var taken = Survey(options.sought, options.older_than)
  taken.run(folders, options.listings, options.pause) catch e {
    if e.reason is not :canceled { Log.line("spool-survey: {e}") }
  }

  finished = taken.seen.listings
  if finished >= 2 { print_findings(taken, options.top) }
  if finished == options.listings { return 0 }
  io.report(1, "spool-survey: stopped after {finished} of {options.listings} listings")
}

fn main() -> u8 {
  options = cli.read<Options>("spool-survey") catch e { return cli.report(e) }
  (exit_code, received) = sockets.until_signal([:int, :term], 30s, () => run(options))
  if received is some(signal) { Signals.exit_with_signal(signal) }
  exit_code
}
