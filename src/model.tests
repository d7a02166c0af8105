// A slow model of the survey, which works on paths. It shares no code with the program.
import json { Json }

// With so few names, links and listings often meet.
pub type Name = a | b | c
pub type Part = name(Name) | up
pub type Names3 = List<Name> where 1 <= it.size <= 3
pub type Parts = List<Part> where 1 <= it.size <= 3
pub type Contents = abc | empty
pub type Barrier = denied | mount

pub type Thing =
  | file(Contents, is_locked: Bool)
  | folder
  | closed_folder(Barrier)
  | link(is_absolute: Bool, Parts)

pub data Listed { parts: Parts, is_installed: Bool, md5_of: Contents? = none }

// A pattern can begin in each way that a list's line can.
pub table Start | text: Str {
  bare          | ""
  slash         | "/"
  dot_slash     | "./"
}

pub data Pattern { start: Start, names: Names3 }
pub type Patterns = List<Pattern> where it.size <= 2

pub data Flags {
  expand: Bool = false,
  no_checksums: Bool = false,
  cross_mounts: Bool = false,
  ignore: Patterns = [],
}

// A finding. `why` is the first part of its detail, if it's altered or is a branch, and all of
// it if it's changed.
pub data Line { kind: Text, path: Text, why: Text = "" }

Line is Ordered

pub fn line_of(kind: Str, path: Str, detail: Str) -> Line {
  why = match kind {
    "altered" => detail.cut(';').0
    "changed" => detail
    "leftover" | "unowned" => detail.cut(',').0
    else => ""
  }

  Line { kind, path: path.trim_suffix("/"), why }
}

// All that's on the disk, including what closed folders hide. The root's path is "".
pub type World = Map<Text, Thing>

pub fn spell(parts: [Part]) -> Text {
  parts.map(part => if part is :name(name) { "{name}" } else { ".." }).join("/")
}

pub fn Pattern.text(self) -> Text { "{@start.text}{@names.map(name => "{name}").join("/")}" }

fn parent_of(path: Str) -> Text { path.cut_last('/').0 }
pub fn is_below(path: Str, top: Str) -> Bool { path.starts_with("{top}/") }

pub fn is_folder(world: World, path: Str) -> Bool {
  world.get(path) is some(:folder | :closed_folder(_))
}

pub fn world_of(things: [(Names3, Thing)]) -> World {
  var world: World = Map.of_pairs([("", Thing.folder)])
  for (names, thing) in things {
    var path = ""
    for at, name in names {
      if not is_folder(world, path) { break }
      path.add("/{name}")
      if not world.has(path) {
        world[path] = if at == names.size - 1 { thing } else { :folder }
      }
    }
  }

  world
}

pub fn visible_part(world: World, flags: Flags) -> World {
  opened = Map.of(world.keys(), path => {
    is_crossed = flags.cross_mounts and world[path] is :closed_folder(:mount)
    (path, if is_crossed { Thing.folder } else { world[path] })
  })

  var visible = copy opened
  visible.retain((path, _) => {
    not opened.any((top, thing) => thing is :closed_folder(_) and is_below(path, top))
  })

  visible
}

// `fault` is the finding that a path earns if it goes no further than `at`, with `rest` to go.
pub data Walk {
  at: Text = "",
  touched: List<Text> = [],
  links: List<Text> = [],
  fault: Line? = none,
  rest: List<Part> = [],
}

fn Walk.go(edit self, world: World, parts: [Part], follows_last: Bool) {
  for index, part in parts {
    if @fault is not none { return @rest.extend(parts[index..]) }
    if not is_folder(world, @at) {
      @fault = Line { kind: "altered", path: @at, why: "it should be a folder" }
      return @rest.extend(parts[index..])
    }

    next = if part is :name(name) { "{@at}/{name}" } else { parent_of(@at) }
    thing = world.get(next) else {
      @fault = if world[@at] is :closed_folder(_) {
        Line { kind: "unchecked", path: @at }
      } else {
        Line { kind: "missing", path: next }
      }

      return @rest.extend(parts[index..])
    }

    @touched.push(next)
    if thing is :link(is_absolute, target) and (follows_last or index < parts.size - 1) {
      @links.push(next)
      if @links.size > 40 {
        @fault = Line { kind: "altered", path: @links[0], why: "its links loop" }
        return @rest.extend(parts[index..])
      }

      if is_absolute { @at = "" }
      @go(world, target, true)
    } else {
      @at = next
    }
  }
}

pub fn walk(world: World, parts: [Part], follows_last: Bool = false) -> Walk {
  var walked = Walk {}
  walked.go(world, parts, follows_last)
  walked
}

fn needs(world: World, listed: Listed, path: Str) -> Bool {
  onward = walk(world, listed.parts, follows_last: true)
  ends_at_folder = onward.fault is none and is_folder(world, onward.at)
  walk(world, listed.parts).touched.has(path) or (ends_at_folder and onward.touched.has(path))
}

fn word_for(world: World, lists: [Listed], path: Str) -> Text {
  if path == "" or lists.any(it => it.is_installed and needs(world, it, path)) { return "owned" }

  hidden = lists.filter(it => walk(world, it.parts).fault?.kind == "unchecked")
  is_in_doubt = world.any((other, _) => {
    (other == path or is_below(other, path))
      and hidden.any(it => other.ends_with("/{spell(it.parts.last_items(1))}"))
  })

  if is_in_doubt { return "uncertain" }
  if lists.any(it => needs(world, it, path)) { "leftover" } else { "unowned" }
}

fn fault_of(world: World, listed: Listed, flags: Flags) -> Line? {
  walked = walk(world, listed.parts)
  if not listed.is_installed and walked.fault?.kind != "unchecked" { return none }
  if walked.fault is not none { return walked.fault }

  (expected, path) = (try listed.md5_of, walked.at)
  :file(contents, is_locked) = world[path]
    else return Line { kind: "altered", path, why: "it should be a regular file" }

  if flags.no_checksums { return none }
  if is_locked { return Line { kind: "unread", path } }
  if contents == expected {
    none
  } else {
    Line { kind: "altered", path, why: "its contents differ" }
  }
}

fn extent_of(world: World, top: Str, is_whole: Bool) -> Text {
  if not is_folder(world, top) { return "" }
  if not is_whole { return "only the folder itself" }
  match world.count((path, _) => is_below(path, top)) {
    0 => "empty"
    1 => "holds 1 entry"
    count => "holds {count} entries"
  }
}

// A pattern from the root also stands for where each of its leading folders really is.
fn matches(world: World, pattern: Pattern, path: Str) -> Bool {
  parts = pattern.names.map(name => Part.name(name))
  if pattern.start is :bare { return "{path}/".contains("/{spell(parts)}/") }
  for count in 0..=parts.size {
    walked = walk(world, parts[..count], follows_last: true)
    if walked.fault is not none or not is_folder(world, walked.at) { break }
    place = "{walked.at}/{spell(parts[count..])}".trim_suffix("/")
    if place != "" and (path == place or is_below(path, place)) { return true }
  }

  false
}

fn is_covered(world: World, flags: Flags, path: Str) -> Bool {
  flags.ignore.any(pattern => matches(world, pattern, path))
}

fn holds_only_ignored(world: World, gaps: [Line], flags: Flags, top: Str) -> Bool {
  below = world.keys().filter(path => is_below(path, top))
  world[top] is :folder
    and not below.is_empty()
    and not gaps.any(gap => is_below(gap.path, top))
    and below.filter(path => parent_of(path) == top).all(path => {
      is_covered(world, flags, path) or holds_only_ignored(world, gaps, flags, path)
    })
}

// A locked file is only a gap if the run has to open it.
fn gaps_in(world: World, opened: [Text]) -> List<Line> {
  world.filter_map((path, thing) => match thing {
    :closed_folder(:mount) => Line { kind: "skipped", path }
    :closed_folder(:denied) => Line { kind: "unread", path }
    :file(_, true) if opened.has(path) => Line { kind: "unread", path }
    else => none
  })
}

// `words` has the kind of each entry that's to be reported as leftover, unowned or uncertain.
fn branches(world: World, words: Map<Text, Text>, gaps: [Line], flags: Flags) -> List<Line> {
  collapsible = world.keys().filter(
    top => not flags.expand and world.all((path, _) => {
      not (path == top or is_below(path, top))
        or (not gaps.any(gap => gap.path == path)
          and words.get(path) is some("unowned" | "leftover"))
    })
  )

  words.keys()
    .filter(path => not collapsible.has(parent_of(path)))
    .map(path => line_of(words[path], path, extent_of(world, path, collapsible.has(path))))
}

fn reported(world: World, gaps: [Line], flags: Flags, lines: [Line]) -> List<Line> {
  Set.of(lines).keys().sorted().filter(line => {
    is_stray = line.kind is "unowned" | "leftover"
    is_ignored = is_covered(world, flags, line.path)
      or (is_stray and holds_only_ignored(world, gaps, flags, line.path))

    line.kind is "unread" | "unchecked" or not is_ignored
  })
}

// Returns the findings in order.
pub fn modeled(whole_world: World, lists: [Listed], flags: Flags) -> List<Line> {
  world = visible_part(whole_world, flags)
  faults = lists.filter_map(listed => fault_of(world, listed, flags))
  gaps = gaps_in(world, [])
  var words = Map.of(world.keys(), path => (path, word_for(world, lists, path)))
  words.retain((_, word) => word != "owned")
  reported(world, gaps, flags, faults + gaps + branches(world, words, gaps, flags))
}

// A tree and its lists at one time.
pub data System { world: World, lists: List<Listed> }

pub data Layer { things: List<(Names3, Thing)>, lists: List<Listed> }

// The two systems share a layer, so that they have entries and lists in common. `checksums` has the
// paths that dpkg now has an installed package's checksum for, whether or not they're listed.
pub data History {
  always: Layer,
  earlier: Layer,
  later: Layer,
  crossed_mounts: Bool,
  checksums: List<Parts>,
}

fn History.with_layer(self, layer: Layer) -> System {
  System { world: world_of(layer.things + @always.things), lists: layer.lists + @always.lists }
}

pub fn History.then(self) -> System { @with_layer(@earlier) }
pub fn History.now(self) -> System { @with_layer(@later) }

fn is_known_absent(world: World, path: Str) -> Bool {
  not world.has(path)
    and not world.any((top, thing) => thing is :closed_folder(_) and is_below(path, top))
}

fn has_checksum(system: System, path: Str, contents: Contents) -> Bool {
  system.lists.any(listed => {
    walked = walk(system.world, listed.parts)
    listed.is_installed and listed.md5_of == contents and walked.fault is none and walked.at == path
  })
}

table type_of(thing: Thing) -> Str {
  :file(..)                    => "file"
  :folder or :closed_folder(_) => "folder"
  :link(..)                    => "link"
}

pub table mode_of(thing: Thing) -> u16 {
  :file(_, true) or :closed_folder(:denied) => 0
  :file(_, false)                           => 0o644
  :folder or :closed_folder(:mount)         => 0o755
  :link(..)                                 => 0o777
}

pub fn target_of(is_absolute: Bool, parts: [Part]) -> Text {
  "{if is_absolute { "/" } else { "" }}{spell(parts)}"
}

fn change_at(then: System, now: System, path: Str) -> Text? {
  (before, after) = (try then.world.get(path), now.world[path])
  if type_of(before) != type_of(after) { return "{type_of(before)} -> {type_of(after)}" }
  if before is :closed_folder(:mount) or after is :closed_folder(:mount) { return none }
  if mode_of(before) != mode_of(after) {
    return "mode {Int(mode_of(before)).to_radix(8, 4)} -> {Int(mode_of(after)).to_radix(8, 4)}"
  }

  match (before, after) {
    (:link(a, b), :link(c, d)) if before != after => "target {target_of(a, b)} -> {target_of(c, d)}"
    (:file(a, false), :file(b, false)) if a != b => if has_checksum(now, path, b)
        and not has_checksum(then, path, b) {
      none
    } else {
      "contents"
    }
    else => none
  }
}

// Whether the two paths lead to the same entry, or stop at the same place with as much left to go.
fn is_same_place(world: World, parts: [Part], path: Str) -> Bool {
  own = path.split('/').filter_map(name => Name.from_name(name)).map(name => Part.name(name))
  (a, b) = (walk(world, parts), walk(world, own))
  a.fault == b.fault and a.rest == b.rest and (a.fault is not none or a.at == b.at)
}

fn is_lost(then: World, now: System, checksums: [Parts], path: Str) -> Bool {
  is_checksummed = checksums.any(parts => {
    walked = walk(then, parts)
    (walked.fault is none and walked.at == path) or is_same_place(now.world, parts, path)
  })

  then[path] is :file(..)
    and is_checksummed
    and not now.lists.any(it => it.is_installed and is_same_place(now.world, it.parts, path))
}

// Returns the findings of --since, in order.
pub fn modeled_since(history: History, flags: Flags) -> List<Line> {
  (saved, current) = (history.then(), history.now())
  then = System {
    world: visible_part(saved.world, Flags { cross_mounts: history.crossed_mounts }),
    lists: saved.lists.filter(listed => listed.is_installed),
  }

  now = System {
    world: visible_part(current.world, flags),
    lists: current.lists + then.lists.map(listed => Listed { ..listed, is_installed: false }),
  }

  owned_then = then.world.keys().filter(path => word_for(then.world, then.lists, path) == "owned")
  all_words = Map.of(now.world.keys(), path => (path, word_for(now.world, now.lists, path)))
  lost = owned_then.filter(path => all_words.get(path) is some("unowned" | "leftover"))
  var words = copy all_words
  words.retain(
    (path, word) => word == "uncertain"
      or (word != "owned"
        and (is_known_absent(then.world, path)
          or lost.any(top => path == top or is_below(path, top))))
  )

  faults_then = then.lists.filter_map(listed => fault_of(then.world, listed, flags))
  var lines = now.lists.filter_map(listed => fault_of(now.world, listed, flags)).filter(fault => {
    fault.kind is not "missing" | "altered"
      or not faults_then.any(known => known.kind == fault.kind and known.path == fault.path)
  })

  for path, _ in now.world {
    if words.get(path) is some("unowned" | "leftover") { continue }
    if change_at(then, now, path) is some(why) { lines.push(Line { kind: "changed", path, why }) }
  }

  gone = then.world.keys().filter(path => {
    is_known_absent(now.world, path)
      and (not owned_then.has(path) or is_lost(then.world, now, history.checksums, path))
  })

  for path in gone {
    if not gone.any(top => is_below(path, top)) { lines.push(Line { kind: "removed", path }) }
  }

  gaps = gaps_in(now.world, then.world.keys().filter(path => then.world[path] is :file(..)))
  gaps_then = gaps_in(then.world, then.world.keys())
  reported(
    now.world,
    gaps,
    flags,
    lines + gaps + gaps_then + branches(now.world, words, gaps, flags),
  )
}

// The model doesn't guess at makers, so it narrows the JSON report of a run without --package.
pub data Printed is Json { kind: Text, path: Text, packages: List<Text>, makers: List<Guess> }
pub data Guess { package: Text }

fn Printed.is_stray(self) -> Bool { @kind is "unowned" | "leftover" }

// `listed` has the paths that the named packages' former lists have.
pub data Asked { names: List<Text>, is_since: Bool, listed: List<Text> }

// Each list is the package p0, p1 and so on, by its position.
pub fn asked_of(history: History, flags: Flags, names: [Text], is_since: Bool) -> Asked {
  var own = List<Listed>()
  for number, listed in history.now().lists {
    if names.has("p{number}") and not listed.is_installed { own.push(listed) }
  }

  for number, listed in history.then().lists {
    if names.has("p{number}") and listed.is_installed and is_since { own.push(listed) }
  }

  world = visible_part(history.now().world, flags)
  listed = world.keys().filter(path => own.any(it => needs(world, it, path)))
  Asked { names, is_since, listed }
}

fn Printed.is_made_by(self, names: [Text]) -> Bool {
  names.any(name => @makers.has(Guess { package: name }))
}

fn Printed.concerns(self, asked: Asked) -> Bool {
  if @is_stray() {
    return @is_made_by(asked.names)
      or asked.listed.has(@path)
      or (asked.is_since and @makers.is_empty())
  }

  asked.is_since or @kind is not "missing" | "altered" or asked.names.any(it => @packages.has(it))
}

// An entry's branch is the nearest one at or above it.
fn Printed.is_in(self, branch: Printed, unexpanded: [Printed]) -> Bool {
  above =
    unexpanded.filter(top => top.is_stray() and (top.path == @path or is_below(@path, top.path)))
  @is_stray() and above.max_by(top => top.path.size) == branch
}

// Returns the lines that --package keeps, without --expand and with it.
pub fn narrowed(
  unexpanded: [Printed],
  expanded: [Printed],
  asked: Asked,
) -> (List<Printed>, List<Printed>) {
  branches = unexpanded.filter(line => {
    line.concerns(asked)
      or expanded.any(entry => entry.is_in(line, unexpanded) and entry.is_made_by(asked.names))
  })

  entries = expanded.filter(line => line.concerns(asked))
  if entries.all(line => line.kind == "skipped") == branches.all(line => line.kind == "skipped") {
    return (branches, entries)
  }

  by_branch = expanded.filter(line => {
    if line.is_stray() {
      branches.any(top => line.is_in(top, unexpanded))
    } else {
      line.concerns(asked)
    }
  })

  (branches, by_branch)
}

pub fn exit_code_for(lines: [Line]) -> Int {
  if lines.any(line => line.kind is "uncertain" | "unchecked" | "unread") { return 3 }
  if lines.all(line => line.kind == "skipped") { 0 } else { 1 }
}
