// Reads package lists from the disk.
import io
import ./packages { Package }

// A source that's unreadable or damaged. The survey stops, since it would otherwise call that
// package's files unowned.
pub data BadSource { message: Text }

// Calls `parse`, and names the file if a line in it is bad.
pub fn parsed<T: Owned>(file: Str, parse: fn() -> T fails packages.BadLine) -> T {
  parse() catch e {
    fail BadSource { message: "{file}: line {e.number}: expected {e.expected}" }
  }
}

// Reads one list, or each NAME.list in a folder. A package is named after its list.
pub fn read_lists(path: Path, is_installed: Bool) -> List<Package> {
  if io.stat(path)?.kind is not some(:folder) {
    return [read_package(path, "{path}".cut_last('/').1 else "{path}", is_installed)]
  }

  files = io.list_names(path).filter(file => file.ends_with(".list"))
  files.map(file => read_package("{path}/{file}", file, is_installed))
}

fn read_package(path: Path, file: Str, is_installed: Bool) -> Package {
  contents = io.read(path)
  listings = parsed("{path}", () => packages.parse_list(contents))
  Package { name: file.trim_suffix(".list"), is_installed, listings }
}
