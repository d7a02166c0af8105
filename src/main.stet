// leftovers TREE [OPTIONS]
//
// Reads the tree and the lists, passes them to the survey, and prints what it finds.
import cli
import io
import ./checksums
import ./findings { Outcome }
import ./packages { Package }
import ./scanning
import ./sources { BadSource }
import ./survey

// Surveys a system tree against its package lists.
data Options {
  tree: cli.File,
  installed: List<cli.File>,  // an installed package's list, or a folder of NAME.list files
  former: List<cli.File>,     // the same, for packages that have been removed
  expand: Bool,               // report each entry of a branch separately
  no_checksums: Bool,         // don't read files to compare their contents
  cross_mounts: Bool,         // read other file systems that are mounted in the tree
}

Options is cli.Cli {
  tree as "TREE", installed as "--installed LISTS", former as "--former LISTS"
}

const trouble_code: u8 = 2

fn read_packages(options: Options) -> List<Package> {
  if options.installed.is_empty() {
    fail BadSource { message: "name the installed packages' lists with --installed" }
  }

  var all = List<Package>()
  for lists in options.installed { all.append(sources.read_lists(lists.path(), true)) }
  for lists in options.former { all.append(sources.read_lists(lists.path(), false)) }
  all
}

fn run(options: Options) -> Outcome {
  top = io.Folder.open_to_read(options.tree.path())
  var tree = scanning.scan(top, options.cross_mounts)
  packages = read_packages(options)
  if not options.no_checksums { checksums.measure(top, edit tree, packages) }

  found = survey.survey(tree, packages, survey.Settings { expands: options.expand })
  io.with_stdout(add => add(findings.as_text(found)))
  io.print_error(findings.summary(found, tree.entries.size))
  findings.outcome_of(found)
}

fn main() -> u8 {
  options = cli.read<Options>("leftovers") catch e { return cli.report(e) }
  outcome = run(options) catch failure {
    message = match failure {
      io.Error(e) => e.unquoted()
      BadSource(e) => e.message
    }

    io.print_error("leftovers: {findings.printable(message)}")
    return trouble_code
  }

  outcome.exit_code
}
