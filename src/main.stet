// leftovers TREE [OPTIONS]
//
// Reads the tree and the lists, passes them to the survey, and prints what it finds.
import cli
import io
import unix
import ./baseline { Baseline }
import ./checksums
import ./comparison
import ./findings { Outcome }
import ./ignoring { BadPattern, Ignored }
import ./inventory { Inventory, Sources }
import ./json_report
import ./narrowing { UnknownPackage }
import ./ownership
import ./refusal { Refusal }
import ./reporting { Report, Request, has_unread }
import ./scanning
import ./storage
import ./survey
import ./tree { Id, Tree }

// Surveys a system tree against its package lists.
data Options {
  tree: cli.File,
  installed: List<cli.File>,  // an installed package's list, or a folder of NAME.list files
  former: List<cli.File>,     // the same, for packages that have been removed
  no_dpkg: Bool,              // don't read the tree's dpkg database
  ignore: List<Text>,         // don't report what's at or below a match, unless it wasn't read
  package: List<Text>,        // leave out the mess that isn't put down to this package
  expand: Bool,               // report each entry of a branch separately
  window: Duration = 10m,     // how long after its installation a package may have been run
  no_checksums: Bool,         // don't read files to compare their contents
  json: Bool,                 // print each finding as a line of JSON
  cross_mounts: Bool,         // read other file systems that are mounted in the tree
  save: cli.File?,            // record a baseline, and report only what couldn't be read
  since: cli.File?,           // report only what has changed since this baseline was saved
}

Options is cli.Cli {
  tree as "TREE",
  installed as "--installed LISTS",
  former as "--former LISTS",
  ignore as "--ignore PATTERN",
  package as "--package NAME",
  save as "--save FILE",
  since as "--since FILE"
}

// The survey only reads, apart from saving a baseline.
claim never uses files except [
  files.read,
  Disk.open_to_change,
  unix.FileControl.check_write_access_in,
  io.save_with,
]

const trouble_code: u8 = 2

fn Options.sources(self) -> Sources {
  Sources {
    reads_dpkg: not @no_dpkg,
    installed: @installed.map(file => file.path()),
    former: @former.map(file => file.path()),
  }
}

// The tree is needed to follow the links in a pattern.
fn Options.request(self, tree: Tree) -> Request {
  Request {
    expands: @expand,
    window: @window,
    is_saving: @save is not none,
    ignored: Ignored.new(tree, @ignore),
    names: @package,
  }
}

fn refuse_conflicts(options: Options) {
  message = match (options.save, options.since, options.no_checksums) {
    (some(_), _, _) if not options.package.is_empty() => "--save can't be given with --package"
    (some(_), some(_), _) => "--save can't be given with --since"
    (some(_), none, true) => "--save can't be given with --no-checksums"
    (none, some(_), true) => "--since can't be given with --no-checksums"
    else => return
  }

  fail Refusal { message }
}

// Returns the files that have to be read for a baseline's sake, whether or not they're listed.
fn files_for_baseline(options: Options, tree: Tree, baseline: Baseline?) -> List<Id> {
  if baseline is some(then) { return comparison.files_to_measure(tree, then) }
  if options.save is none { [] } else { tree.regular_files() }
}

fn run(options: Options) -> Outcome {
  // Whatever the options, what couldn't be read never passes as clean.
  claim if succeeds {
    any scanning.scan returned scanned { result.exit_code == 3 or not has_unread(scanned) }
  }

  claim if succeeds {
    any reporting.find(_, measured, surveyed, _, _) returned _ {
      result.exit_code == 3
        or not (has_unread(measured) or ownership.has_hidden_path(measured, surveyed.packages))
    }
  }

  claim if succeeds and options.since is not none {
    any storage.load returned then { result.exit_code == 3 or not has_unread(then.tree) }
  }

  // A name that no package has never passes as clean, and no baseline is saved for one package.
  claim if succeeds {
    any Inventory.read returned inventory {
      narrowing.require_known(options.package, inventory) returned _
    }
  }

  claim options.package.is_empty() or storage.save never called

  // Nothing is printed but what the survey found, whatever is ignored or left out.
  claim before findings.as_text(shown) {
    any reporting.find(_, _, _, _, expands) returned all {
      expands == options.expand and every finding in shown { all.has(finding) }
    }
  }

  claim before json_report.as_json(shown) {
    any reporting.find(_, _, _, _, expands) returned all {
      expands == options.expand and every finding in shown { all.has(finding) }
    }
  }

  // No survey goes without its checksums, unless it's asked to, and a comparison never does.
  claim before survey.survey(_, surveyed, _) {
    options.no_checksums or checksums.measure(packages: surveyed) returned _
  }

  claim before comparison.compare(_, surveyed, _, _) {
    any comparison.files_to_measure returned files {
      checksums.measure(packages: surveyed.packages, others: files) returned _
    }
  }

  // A baseline has a checksum for each regular file that could be read.
  claim before storage.save(_, saved, _) {
    every entry in saved.entries { entry.shape is not :file or baseline.is_accounted_for(entry) }
  }

  // Only the file that --save names is written, and only once it's known to be outside the tree.
  claim before io.save_with(written, _, _) {
    options.save is some(file)
      and written == file.path()
      and storage.require_outside(file: written, top: options.tree.path()) returned _
  }

  refuse_conflicts(options)
  baseline = if options.since is some(file) { storage.load(file.path()) } else { none }
  top = io.Folder.open_to_read(options.tree.path())
  var tree = scanning.scan(top, options.cross_mounts)

  // Each mistake on the command line is refused before the slow work of reading the files.
  request = options.request(tree)
  if options.save is some(file) {
    storage.require_outside(file.path(), options.tree.path(), tree)
    storage.require_writable(file.path())
  }

  inventory = Inventory.read(options.sources(), top, tree, baseline)
  narrowing.require_known(options.package, inventory)

  others = files_for_baseline(options, tree, baseline)
  if not options.no_checksums {
    checksums.measure(top, edit tree, inventory.packages, others)
  }

  if options.save is some(file) { storage.save(file.path(), tree, inventory.packages) }
  for warning in inventory.warnings { io.print_error("leftovers: {warning}") }

  report = Report.new(request, tree, inventory, baseline)
  print(report, tree, as_json: options.json)
  findings.outcome_of(report.findings)
}

fn print(report: Report, tree: Tree, as_json: Bool) {
  found = report.findings
  text = if as_json { json_report.as_json(found) } else { findings.as_text(found) }
  io.with_stdout(add => add(text))
  io.print_error(findings.summary(found, tree.entries.size, report.ignored, report.left_out))
}

fn main() -> u8 {
  options = cli.read<Options>("leftovers") catch e { return cli.report(e) }
  outcome = run(options) catch failure {
    message = match failure {
      io.Error(e) => e.unquoted()
      Refusal(e) => e.message
      BadPattern(e) => e.message
      UnknownPackage(e) => "--package {e.name}: no package has this name"
    }

    io.print_error("leftovers: {findings.printable(message)}")
    return trouble_code
  }

  outcome.exit_code
}
