// What a survey finds, and how it's printed.
import system
import ./tree { Id, Tree }

// The outcomes are in order: a survey has the last one that any of its findings has.
pub table Outcome | exit_code: u8 {
  clean           | 0
  untidy          | 1
  incomplete      | 3
}

// What wasn't read can't be ignored, or a survey that never saw it could pass as clean.
pub table Kind | outcome: Outcome | can_be_ignored: Bool {
  missing      | :untidy          | true
  altered      | :untidy          | true
  changed      | :untidy          | true
  removed      | :untidy          | true
  leftover     | :untidy          | true
  unowned      | :untidy          | true
  uncertain    | :incomplete      | true
  unchecked    | :incomplete      | false
  unread       | :incomplete      | false
  skipped      | :clean           | true
}

// A stray is known to have no installed owner, so an uncertain entry isn't one.
pub fn Kind.is_stray(self) -> Bool { self is :leftover | :unowned }

// `listed` isn't a guess: the package's list names the entry, or something in it.
pub type Confidence = listed | likely | possible

pub data Maker { package: Text, confidence: Confidence, reasons: List<Text> }

// A finding of what only the baseline has names an entry of the baseline's tree.
pub data Finding {
  kind: Kind,
  path: Text,              // It passes through no link.
  entry: Id,               // the entry at that path, or if it's missing, the folder that lacks it
  is_whole: Bool = false,  // It's a branch, and speaks for everything below the entry too.
  is_folder: Bool = false,
  detail: Text = "",
  packages: List<Text> = [],  // the packages that a fault affects
  makers: List<Maker> = [],   // the packages that may have made a branch or a change, best first
}

pub fn finding_at(tree: Tree, id: Id, kind: Kind, detail: Str) -> Finding {
  Finding { kind, path: tree.path_of(id), entry: id, is_folder: tree.is_folder(id), detail }
}

// The report's order is by kind, and then by path.
pub fn sort(edit found: List<Finding>) {
  found.sort_by(finding => (Int(finding.kind), finding.path[..]))
}

// Joins the first few names, and counts the rest.
pub fn some_of(names: [Text]) -> Text {
  shown = names.first_items(3)
  rest = names.size - shown.size
  if rest == 0 { shown.join(", ") } else { "{shown.join(", ")} and {rest} more" }
}

pub fn outcome_of(findings: [Finding]) -> Outcome {
  claim (result.exit_code == 0) == findings.all(finding => finding.kind is :skipped)
  claim (result.exit_code == 3)
    == findings.any(finding => finding.kind is :uncertain | :unchecked | :unread)

  findings.map(finding => finding.kind.outcome).max_by(outcome => Int(outcome)) else :clean
}

pub fn as_text(findings: [Finding]) -> Text {
  var text = ""
  for finding in findings {
    slash = if finding.is_folder and finding.path != "/" { "/" } else { "" }
    text.add("{finding.kind.name.pad_end(9)} {printable(finding.path)}{slash}")
    if not finding.detail.is_empty() { text.add("  ({printable(finding.detail)})") }
    text.add("\n")
    for maker in finding.makers {
      line = "{maker.confidence}: {maker.package}  ({maker.reasons.join("; ")})"
      text.add("            {printable(line)}\n")
    }
  }

  text
}

pub fn summary(findings: [Finding], entry_count: Size, ignored: Size, left_out: Size) -> Text {
  var parts = List<Text>()
  for kind in Kind.all {
    count = findings.count(finding => finding.kind == kind)
    if count > 0 { parts.push("{count.with_commas()} {kind.name}") }
  }

  if ignored > 0 { parts.push("{ignored.with_commas()} ignored") }
  if left_out > 0 { parts.push("{left_out.with_commas()} left out") }

  found = if parts.is_empty() { "nothing to report" } else { parts.join(", ") }
  "surveyed {entry_count.with_noun("entry", "entries")}: {found}"
}

// Writes a backslash as \\, and each byte that isn't safe to show as \xNN. So a name can't forge a
// line of the report, and no two names look the same.
pub fn printable(text: Str) -> Text {
  if text.bytes.all(byte => byte is ' '..='~' and byte != '\\') { return text }

  var shown = ""
  for char in text.chars {
    bytes = system.raw_name_bytes("{char}")
    if char == '\\' {
      shown.add(`\\`)
    } else if char is '\t' | '\n' or char.is_unsafe_to_print() or bytes.utf8() is none {
      for byte in bytes { shown.add("\\x{byte.hex(2)}") }
    } else {
      shown.push_char(char)
    }
  }

  shown
}

test "odd names are escaped, and ordinary ones aren't" {
  expect printable("/é b") == "/é b"
  expect printable("a\nb\t\r\\x0a") == `a\x0ab\x09\x0d\\x0a`
  expect printable(system.decode_file_name([0x1b, 0xff])) == `\x1b\xff`
}
