// leftovers TREE [OPTIONS]
//
// Reads the tree and the lists, passes them to the survey, and prints what it finds.
import cli
import io
import ./checksums
import ./database { Database }
import ./findings { Outcome }
import ./history
import ./ignoring { BadPattern, Ignored }
import ./json_report
import ./packages { Package }
import ./scanning
import ./sources { BadSource }
import ./survey
import ./tree { Tree }

// Surveys a system tree against its package lists.
data Options {
  tree: cli.File,
  installed: List<cli.File>,  // an installed package's list, or a folder of NAME.list files
  former: List<cli.File>,     // the same, for packages that have been removed
  no_dpkg: Bool,              // don't read the tree's dpkg database
  ignore: List<Text>,         // don't report what's at or below a match, unless it wasn't read
  expand: Bool,               // report each entry of a branch separately
  window: Duration = 10m,     // how long after its installation a package may have been run
  no_checksums: Bool,         // don't read files to compare their contents
  json: Bool,                 // print each finding as a line of JSON
  cross_mounts: Bool,         // read other file systems that are mounted in the tree
}

Options is cli.Cli {
  tree as "TREE",
  installed as "--installed LISTS",
  former as "--former LISTS",
  ignore as "--ignore PATTERN"
}

// The survey only reads.
claim never uses files except [files.read]

const trouble_code: u8 = 2

fn read_packages(options: Options, top: io.Folder, tree: Tree) -> List<Package> {
  from_dpkg = if options.no_dpkg { Database {} } else { database.read(top, tree) }
  if not from_dpkg.has_status and options.installed.is_empty() {
    fail BadSource { message: "without a dpkg database, name the lists with --installed" }
  }

  var all = take from_dpkg.packages
  for lists in options.installed { all.append(sources.read_lists(lists.path(), true)) }
  for lists in options.former { all.append(sources.read_lists(lists.path(), false)) }
  warn_of_unrecorded(from_dpkg.unrecorded)
  if from_dpkg.has_status { add_history(top, tree, edit all) }
  all
}

fn warn_of_unrecorded(lists: [Text]) {
  first = lists.first() else return
  io.print_error(
    "leftovers: dpkg has {lists.size.with_noun("list", "lists")} that its status file doesn't "
      + "account for, starting with {findings.printable(first)}; each counts as a former package's"
  )
}

// The log only improves the guesses, so the survey can do without it.
fn add_history(top: io.Folder, tree: Tree, edit packages: List<Package>) {
  log = database.read_log(top, tree) catch _ {
    return io.print_error(
      "leftovers: dpkg's log couldn't be read, so only the lists' times are used"
    )
  }

  history.apply(log, edit packages)
}

spec fn has_unread(tree: Tree) -> Bool {
  any entry in tree.entries { entry.gap is some(:failed(_) | :unfinished) }
}

fn run(options: Options) -> Outcome {
  // Whatever the options, what couldn't be read never passes as clean.
  claim if succeeds {
    any scanning.scan returned scanned { result.exit_code == 3 or not has_unread(scanned) }
  }

  claim if succeeds {
    any survey.survey(measured, _, _) returned all {
      result.exit_code == 3
        or not (has_unread(measured) or all.any(finding => finding.kind is :unchecked))
    }
  }

  // No survey goes without its checksums, unless it's asked to.
  claim before survey.survey(_, surveyed, _) {
    options.no_checksums or checksums.measure(packages: surveyed) returned _
  }

  top = io.Folder.open_to_read(options.tree.path())
  var tree = scanning.scan(top, options.cross_mounts)
  ignored = Ignored.new(tree, options.ignore)
  packages = read_packages(options, top, tree)
  if not options.no_checksums { checksums.measure(top, edit tree, packages) }

  settings = survey.Settings { expands: options.expand, window: options.window }
  var found = survey.survey(tree, packages, settings)
  total = found.size
  ignored.drop_from(tree, edit found)

  report = if options.json { json_report.as_json(found) } else { findings.as_text(found) }
  io.with_stdout(add => add(report))
  io.print_error(findings.summary(found, tree.entries.size, ignored: total - found.size))
  findings.outcome_of(found)
}

fn main() -> u8 {
  options = cli.read<Options>("leftovers") catch e { return cli.report(e) }
  outcome = run(options) catch failure {
    message = match failure {
      io.Error(e) => e.unquoted()
      BadSource(e) => e.message
      BadPattern(e) => e.message
    }

    io.print_error("leftovers: {findings.printable(message)}")
    return trouble_code
  }

  outcome.exit_code
}
