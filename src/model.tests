// A slow model of the survey, which works on paths. It shares no code with the program.

// With so few names, links and listings often meet.
pub type Name = a | b | c
pub type Part = name(Name) | up
pub type Names3 = List<Name> where 1 <= it.size <= 3
pub type Parts = List<Part> where 1 <= it.size <= 3
pub type Contents = abc | empty
pub type Barrier = denied | mount

pub type Thing =
  | file(Contents, is_locked: Bool)
  | folder
  | closed_folder(Barrier)
  | link(is_absolute: Bool, Parts)

pub data Listed { parts: Parts, is_installed: Bool, md5_of: Contents? = none }

// A pattern can begin in each way that a list's line can.
pub table Start | text: Str {
  bare          | ""
  slash         | "/"
  dot_slash     | "./"
}

pub data Pattern { start: Start, names: Names3 }
pub type Patterns = List<Pattern> where it.size <= 2

pub data Flags {
  expand: Bool = false,
  no_checksums: Bool = false,
  cross_mounts: Bool = false,
  ignore: Patterns = [],
}

// A finding. `why` is the first part of its detail, if it's altered or is a branch.
pub data Line { kind: Text, path: Text, why: Text = "" }

Line is Ordered

pub fn line_of(kind: Str, path: Str, detail: Str) -> Line {
  why = match kind {
    "altered" => detail.cut(';').0
    "leftover" | "unowned" => detail.cut(',').0
    else => ""
  }

  Line { kind, path: path.trim_suffix("/"), why }
}

// All that's on the disk, including what closed folders hide. The root's path is "".
pub type World = Map<Text, Thing>

pub fn spell(parts: [Part]) -> Text {
  parts.map(part => if part is :name(name) { "{name}" } else { ".." }).join("/")
}

pub fn Pattern.text(self) -> Text { "{@start.text}{@names.map(name => "{name}").join("/")}" }

fn parent_of(path: Str) -> Text { path.cut_last('/').0 }
pub fn is_below(path: Str, top: Str) -> Bool { path.starts_with("{top}/") }

pub fn is_folder(world: World, path: Str) -> Bool {
  world.get(path) is some(:folder | :closed_folder(_))
}

pub fn world_of(things: [(Names3, Thing)]) -> World {
  var world: World = Map.of_pairs([("", Thing.folder)])
  for (names, thing) in things {
    var path = ""
    for at, name in names {
      if not is_folder(world, path) { break }
      path.add("/{name}")
      if not world.has(path) {
        world[path] = if at == names.size - 1 { thing } else { :folder }
      }
    }
  }

  world
}

pub fn visible_part(world: World, flags: Flags) -> World {
  opened = Map.of(world.keys(), path => {
    is_crossed = flags.cross_mounts and world[path] is :closed_folder(:mount)
    (path, if is_crossed { Thing.folder } else { world[path] })
  })

  var visible = copy opened
  visible.retain((path, _) => {
    not opened.any((top, thing) => thing is :closed_folder(_) and is_below(path, top))
  })

  visible
}

// `fault` is the finding that a path earns if it goes no further than `at`.
pub data Walk {
  at: Text = "",
  touched: List<Text> = [],
  links: List<Text> = [],
  fault: Line? = none,
}

fn Walk.go(edit self, world: World, parts: [Part], follows_last: Bool) {
  for index, part in parts {
    if @fault is not none { return }
    if not is_folder(world, @at) {
      @fault = Line { kind: "altered", path: @at, why: "it should be a folder" }
      return
    }

    next = if part is :name(name) { "{@at}/{name}" } else { parent_of(@at) }
    thing = world.get(next) else {
      @fault = if world[@at] is :closed_folder(_) {
        Line { kind: "unchecked", path: @at }
      } else {
        Line { kind: "missing", path: next }
      }

      return
    }

    @touched.push(next)
    if thing is :link(is_absolute, target) and (follows_last or index < parts.size - 1) {
      @links.push(next)
      if @links.size > 40 {
        @fault = Line { kind: "altered", path: @links[0], why: "its links loop" }
        return
      }

      if is_absolute { @at = "" }
      @go(world, target, true)
    } else {
      @at = next
    }
  }
}

pub fn walk(world: World, parts: [Part], follows_last: Bool = false) -> Walk {
  var walked = Walk {}
  walked.go(world, parts, follows_last)
  walked
}

fn needs(world: World, listed: Listed, path: Str) -> Bool {
  onward = walk(world, listed.parts, follows_last: true)
  ends_at_folder = onward.fault is none and is_folder(world, onward.at)
  walk(world, listed.parts).touched.has(path) or (ends_at_folder and onward.touched.has(path))
}

fn word_for(world: World, lists: [Listed], path: Str) -> Text {
  if path == "" or lists.any(it => it.is_installed and needs(world, it, path)) { return "owned" }

  hidden = lists.filter(it => walk(world, it.parts).fault?.kind == "unchecked")
  is_in_doubt = world.any((other, _) => {
    (other == path or is_below(other, path))
      and hidden.any(it => other.ends_with("/{spell(it.parts.last_items(1))}"))
  })

  if is_in_doubt { return "uncertain" }
  if lists.any(it => needs(world, it, path)) { "leftover" } else { "unowned" }
}

fn fault_of(world: World, listed: Listed, flags: Flags) -> Line? {
  walked = walk(world, listed.parts)
  if not listed.is_installed and walked.fault?.kind != "unchecked" { return none }
  if walked.fault is not none { return walked.fault }

  (expected, path) = (try listed.md5_of, walked.at)
  :file(contents, is_locked) = world[path]
    else return Line { kind: "altered", path, why: "it should be a regular file" }

  if flags.no_checksums { return none }
  if is_locked { return Line { kind: "unread", path } }
  if contents == expected {
    none
  } else {
    Line { kind: "altered", path, why: "its contents differ" }
  }
}

fn extent_of(world: World, top: Str, is_whole: Bool) -> Text {
  if not is_folder(world, top) { return "" }
  if not is_whole { return "only the folder itself" }
  match world.count((path, _) => is_below(path, top)) {
    0 => "empty"
    1 => "holds 1 entry"
    count => "holds {count} entries"
  }
}

// A pattern from the root also stands for where each of its leading folders really is.
fn matches(world: World, pattern: Pattern, path: Str) -> Bool {
  parts = pattern.names.map(name => Part.name(name))
  if pattern.start is :bare { return "{path}/".contains("/{spell(parts)}/") }
  for count in 0..=parts.size {
    walked = walk(world, parts[..count], follows_last: true)
    if walked.fault is not none or not is_folder(world, walked.at) { break }
    place = "{walked.at}/{spell(parts[count..])}".trim_suffix("/")
    if place != "" and (path == place or is_below(path, place)) { return true }
  }

  false
}

fn is_covered(world: World, flags: Flags, path: Str) -> Bool {
  flags.ignore.any(pattern => matches(world, pattern, path))
}

fn holds_only_ignored(world: World, flags: Flags, top: Str) -> Bool {
  below = world.keys().filter(path => is_below(path, top))
  world[top] is :folder
    and not below.is_empty()
    and not below.any(path => world[path] is :closed_folder(_))
    and below.filter(path => parent_of(path) == top).all(path => {
      is_covered(world, flags, path) or holds_only_ignored(world, flags, path)
    })
}

// Returns the findings in order.
pub fn modeled(whole_world: World, lists: [Listed], flags: Flags) -> List<Line> {
  world = visible_part(whole_world, flags)
  var lines = Set<Line>()
  for listed in lists {
    if fault_of(world, listed, flags) is some(fault) { lines.add(fault) }
  }

  words = Map.of(world.keys(), path => (path, word_for(world, lists, path)))
  collapsible = world.keys().filter(
    top => not flags.expand and world.all((path, thing) => {
      not (path == top or is_below(path, top))
        or (thing is not :closed_folder(_) and words[path] is "unowned" | "leftover")
    })
  )

  for path, thing in world {
    if thing is :closed_folder(barrier) {
      lines.add(Line { kind: if barrier is :mount { "skipped" } else { "unread" }, path })
    }

    if words[path] != "owned" and not collapsible.has(parent_of(path)) {
      lines.add(line_of(words[path], path, extent_of(world, path, collapsible.has(path))))
    }
  }

  lines.retain(line => {
    is_stray = line.kind is "unowned" | "leftover"
    is_ignored = is_covered(world, flags, line.path)
      or (is_stray and holds_only_ignored(world, flags, line.path))

    line.kind is "unread" | "unchecked" or not is_ignored
  })

  lines.keys().sorted()
}

pub fn exit_code_for(lines: [Line]) -> Int {
  if lines.any(line => line.kind is "uncertain" | "unchecked" | "unread") { return 3 }
  if lines.all(line => line.kind == "skipped") { 0 } else { 1 }
}
