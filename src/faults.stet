// Finds where the tree falls short of what the installed packages list, and where any package's
// path can't be followed.
import ./findings { Finding, Kind }
import ./packages { Listing, Package }
import ./tree { End, Entry, Id, Tree }

table Problem    | kind: Kind | text: Str {
  absent         | :missing   | ""
  not_folder     | :altered   | "it should be a folder"
  too_many_links | :altered   | "its links loop"
  not_file       | :altered   | "it should be a regular file"
  contents       | :altered   | "its contents differ"
  edited         | :altered   | "this configuration file was edited"
  hidden         | :unchecked | ""
}

// The path is the first place where the listed one goes wrong, so that all the files of a missing
// folder share one fault.
data Fault { problem: Problem, path: Text, entry: Id }

data Witnesses { packages: Set<Text> = Set(), spellings: Set<Text> = Set() }

// Whether the listed path leads to an entry, and nothing that's known of it denies its checksum.
spec fn is_in_place(tree: Tree, listing: Listing, end: End) -> Bool {
  :found(id) = end else return false
  entry = tree.entries.get(id) else return false
  listing.md5 is none
    or entry.shape is :unknown
    or (entry.shape is :file and (entry.md5 is none or entry.md5 == listing.md5))
}

// A path that needn't be there is only reported if nobody can tell whether it is.
spec fn needs_report(tree: Tree, package: Package, listing: Listing, end: End) -> Bool {
  end is :unread(_)
    or (package.is_installed and listing.origin.is_expected and not is_in_place(tree, listing, end))
}

// Whether it's the right report of a listed path that ends there, and isn't in place.
pub spec fn is_about(tree: Tree, end: End, kind: Kind, entry: Id, path: Text) -> Bool {
  match end {
    :absent(folder, name) => kind is :missing
      and entry == folder
      and tree.lacks(folder, name)
      and tree.path_in(folder, name) returns _
      and path == tree.path_in(folder, name)
    :unread(id) => kind is :unchecked and entry == id
    :found(id) | :not_folder(id) | :too_many_links(id) => kind is :altered and entry == id
  }
}

pub spec fn is_justified(
  tree: Tree,
  packages: [Package],
  kind: Kind,
  entry: Id,
  path: Text,
) -> Bool {
  any package in packages {
    any listing in package.listings {
      tree.resolve(listing.path) returns _
        and needs_report(tree, package, listing, tree.resolve(listing.path).end)
        and is_about(tree, tree.resolve(listing.path).end, kind, entry, path)
    }
  }
}

// Whether each listed path that needs a finding has one.
pub spec fn are_all_reported(tree: Tree, packages: [Package], found: [Finding]) -> Bool {
  every package in packages {
    every listing in package.listings {
      tree.resolve(listing.path) returns _
        and is_answered(tree, package, listing, tree.resolve(listing.path).end, found)
    }
  }
}

spec fn is_answered(
  tree: Tree,
  package: Package,
  listing: Listing,
  end: End,
  found: [Finding],
) -> Bool {
  not needs_report(tree, package, listing, end) or any finding in found {
    is_about(tree, end, finding.kind, finding.entry, finding.path)
  }
}

pub fn find(tree: Tree, packages: [Package]) -> List<Finding> {
  claim every finding in result {
    finding.kind is :missing | :altered | :unchecked and not finding.is_whole
  }

  claim are_all_reported(tree, packages, result)
  claim every finding in result {
    is_justified(tree, packages, finding.kind, finding.entry, finding.path)
  }

  claim every finding in result {
    finding.kind is :missing or finding.path == tree.path_of(finding.entry)
  }

  claim every finding in result {
    finding.is_folder == (finding.kind is not :missing and tree.is_folder(finding.entry))
  }

  gather(tree, packages).map((fault, witnesses) => describe(tree, fault, witnesses))
}

fn gather(tree: Tree, packages: [Package]) -> Map<Fault, Witnesses> {
  claim every package in packages {
    every listing in package.listings {
      fault_of(tree, package, listing) returns _
        and if fault_of(tree, package, listing) is some(fault) { result.has(fault) } else { true }
    }
  }

  claim every fault, _ in result {
    is_justified(tree, packages, fault.problem.kind, fault.entry, fault.path)
      and (fault.problem is :absent or fault.path == tree.path_of(fault.entry))
  }

  var faults = Map<Fault, Witnesses>()
  for package in packages {
    for listing in package.listings {
      fault = fault_of(tree, package, listing) else continue
      edit witnesses = faults.get_or_insert(fault, Witnesses {})
      witnesses.packages.add(package.name)
      witnesses.spellings.add(listing.path)
    }
  }

  faults
}

fn fault_of(tree: Tree, package: Package, listing: Listing) -> Fault? {
  claim (result is not none) == needs_report(tree, package, listing, tree.resolve(listing.path).end)
  claim if result is some(fault) {
    is_about(tree, tree.resolve(listing.path).end, fault.problem.kind, fault.entry, fault.path)
  }

  end = tree.resolve(listing.path).end
  if end is not :unread(_) and not (package.is_installed and listing.origin.is_expected) {
    return none
  }

  match end {
    :found(id) => fault_at(tree, id, try change_in(tree.entries[id], listing))
    :absent(folder, name) => Fault {
      problem: :absent,
      path: tree.path_in(folder, name),
      entry: folder,
    }
    :not_folder(id) => fault_at(tree, id, :not_folder)
    :too_many_links(id) => fault_at(tree, id, :too_many_links)
    :unread(id) => fault_at(tree, id, :hidden)
  }
}

fn fault_at(tree: Tree, id: Id, problem: Problem) -> Fault {
  Fault { problem, path: tree.path_of(id), entry: id }
}

fn change_in(entry: Entry, listing: Listing) -> Problem? {
  expected = try listing.md5
  match entry.shape {
    :file if (try entry.md5) == expected => none
    :file => if listing.origin is :config_in_list { :edited } else { :contents }
    :folder | :link(_) | :special => :not_file
    :unknown => none  // It's reported as unread.
  }
}

fn describe(tree: Tree, fault: Fault, witnesses: Witnesses) -> Finding {
  claim result.kind == fault.problem.kind and result.path == fault.path
  claim result.entry == fault.entry and not result.is_whole
  claim result.is_folder == (result.kind is not :missing and tree.is_folder(result.entry))

  names = witnesses.packages.keys().sorted()
  by = findings.some_of(names)
  listed = match witnesses.spellings.keys() {
    [only] if only == fault.path => "listed by {by}"
    [only] => "{by} {if names.size == 1 { "lists" } else { "list" }} {only}"
    else => "{witnesses.spellings.size.with_commas()} paths listed by {by}"
  }

  detail = if fault.problem.text.is_empty() { listed } else { "{fault.problem.text}; {listed}" }
  Finding {
    kind: fault.problem.kind,
    path: fault.path,
    entry: fault.entry,
    is_folder: fault.problem is not :absent and tree.is_folder(fault.entry),
    detail,
    packages: names,
  }
}
