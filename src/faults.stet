// Finds where the tree falls short of what the installed packages list.
import ./findings { Finding, Kind }
import ./packages { Listing, Package }
import ./tree { Entry, Id, Tree }

table Problem    | kind: Kind | text: Str {
  absent         | :missing   | ""
  not_folder     | :altered   | "it should be a folder"
  too_many_links | :altered   | "its links loop"
  not_file       | :altered   | "it should be a regular file"
  contents       | :altered   | "its contents differ"
  edited         | :altered   | "this configuration file was edited"
  hidden         | :unchecked | ""
}

// The path is the first place where the listed one goes wrong, so that all the files of a missing
// folder share one fault.
data Fault { problem: Problem, path: Text, entry: Id }

data Witnesses { packages: Set<Text> = Set(), spellings: Set<Text> = Set() }

pub fn find(tree: Tree, packages: [Package]) -> List<Finding> {
  claim every finding in result {
    finding.kind is :missing | :altered | :unchecked and not finding.is_whole
  }

  var faults = Map<Fault, Witnesses>()
  for package in packages {
    if not package.is_installed { continue }
    for listing in package.listings {
      edit witnesses = faults.get_or_insert(fault_of(tree, listing) else continue, Witnesses {})
      witnesses.packages.add(package.name)
      witnesses.spellings.add(listing.path)
    }
  }

  faults.map((fault, witnesses) => describe(fault, witnesses))
}

fn fault_of(tree: Tree, listing: Listing) -> Fault? {
  if not listing.is_expected { return none }
  match tree.resolve(listing.path).end {
    :found(id) => fault_at(tree, id, try change_in(tree.entries[id], listing))
    :absent(folder, name) => Fault {
      problem: :absent,
      path: tree.path_in(folder, name),
      entry: folder,
    }
    :not_folder(id) => fault_at(tree, id, :not_folder)
    :too_many_links(id) => fault_at(tree, id, :too_many_links)
    :unread(id) => fault_at(tree, id, :hidden)
  }
}

fn fault_at(tree: Tree, id: Id, problem: Problem) -> Fault {
  Fault { problem, path: tree.path_of(id), entry: id }
}

fn change_in(entry: Entry, listing: Listing) -> Problem? {
  expected = try listing.md5
  match entry.shape {
    :file if (try entry.md5) == expected => none
    :file => if listing.is_config { :edited } else { :contents }
    :folder | :link(_) | :special => :not_file
    :unknown => none  // It's reported as unread.
  }
}

fn describe(fault: Fault, witnesses: Witnesses) -> Finding {
  names = witnesses.packages.keys().sorted()
  by = findings.some_of(names)
  listed = match witnesses.spellings.keys() {
    [only] if only == fault.path => "listed by {by}"
    [only] => "{by} {if names.size == 1 { "lists" } else { "list" }} {only}"
    else => "{witnesses.spellings.size.with_commas()} paths listed by {by}"
  }

  detail = if fault.problem.text.is_empty() { listed } else { "{fault.problem.text}; {listed}" }
  Finding {
    kind: fault.problem.kind,
    path: fault.path,
    entry: fault.entry,
    detail,
    packages: names,
  }
}
