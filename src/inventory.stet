// Gathers all that a run knows of its packages: from dpkg's database and log, from the lists that
// the user names, and from a baseline.
import io
import ./baseline { Baseline }
import ./database
import ./packages { Package }
import ./refusal { Refusal }
import ./sources
import ./tree { Tree }

pub data Inventory {
  packages: List<Package> = [],
  has_dpkg: Bool = false,           // dpkg's status file was read.
  logged_names: Set<Text> = Set(),  // the packages that dpkg's log mentions
  // These wait until nothing can stop the survey, so that a refusal is one line.
  warnings: List<Text> = [],
}

// Where the user asked for the lists to come from.
pub data Sources { reads_dpkg: Bool, installed: List<Path>, former: List<Path> }

// The baseline's packages count as former ones.
pub fn Inventory.read(from: Sources, top: io.Folder, tree: Tree, baseline: Baseline?) -> Inventory {
  var inventory = if from.reads_dpkg { database.read(top, tree) } else { Inventory {} }
  if not inventory.has_dpkg and from.installed.is_empty() {
    fail Refusal { message: "without a dpkg database, name the lists with --installed" }
  }

  for path in from.installed { inventory.packages.append(sources.read_lists(path, true)) }
  for path in from.former { inventory.packages.append(sources.read_lists(path, false)) }
  if baseline is some(then) {
    inventory.packages.append(then.packages.map(it => Package { ..it, is_installed: false }))
  }

  if inventory.has_dpkg { inventory.add_log(top, tree) }
  inventory
}

// The log only improves the guesses, so the survey can do without it.
fn Inventory.add_log(edit self, top: io.Folder, tree: Tree) {
  log = database.read_log(top, tree) catch _ {
    return @warnings.push("dpkg's log couldn't be read, so only the lists' times are used")
  }

  log.apply(edit @packages)
  @logged_names = log.names
}
