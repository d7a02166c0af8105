// A slow model of the survey, which works on paths. It shares no code with the program.

// With so few names, links and listings often meet.
pub type Name = a | b | c
pub type Part = name(Name) | up
pub type Names3 = List<Name> where 1 <= it.size <= 3
pub type Parts = List<Part> where 1 <= it.size <= 3
pub type Thing = file | folder | closed_folder | link(is_absolute: Bool, Parts)
pub data Listed { parts: Parts, is_installed: Bool }

// All that's on the disk, including what closed folders hide. The root's path is "".
pub type World = Map<Text, Thing>

pub fn spell(parts: [Part]) -> Text {
  parts.map(part => if part is :name(name) { "{name}" } else { ".." }).join("/")
}

fn parent_of(path: Str) -> Text { path.cut_last('/').0 }
pub fn is_below(path: Str, top: Str) -> Bool { path.starts_with("{top}/") }

pub fn is_folder(world: World, path: Str) -> Bool {
  world.get(path) is some(:folder | :closed_folder)
}

pub fn world_of(things: [(Names3, Thing)]) -> World {
  var world: World = Map.of_pairs([("", Thing.folder)])
  for (names, thing) in things {
    var path = ""
    for at, name in names {
      if not is_folder(world, path) { break }
      path.add("/{name}")
      if not world.has(path) {
        world[path] = if at == names.size - 1 { thing } else { :folder }
      }
    }
  }

  world
}

pub fn visible_part(world: World) -> World {
  var visible = copy world
  visible.retain((path, _) => {
    not world.any((top, thing) => thing is :closed_folder and is_below(path, top))
  })

  visible
}

// `fault` is the finding that a path earns if it goes no further than `at`.
pub data Walk {
  at: Text = "",
  touched: List<Text> = [],
  links: List<Text> = [],
  fault: Text? = none,
}

fn Walk.go(edit self, world: World, parts: [Part], follows_last: Bool) {
  for index, part in parts {
    if @fault is not none { return }
    if not is_folder(world, @at) {
      @fault = "altered {@at}"
      return
    }

    next = if part is :name(name) { "{@at}/{name}" } else { parent_of(@at) }
    thing = world.get(next) else {
      @fault = if world[@at] is :closed_folder { "unchecked {@at}" } else { "missing {next}" }
      return
    }

    @touched.push(next)
    if thing is :link(is_absolute, target) and (follows_last or index < parts.size - 1) {
      @links.push(next)
      if @links.size > 40 {
        @fault = "altered {@links[0]}"
        return
      }

      if is_absolute { @at = "" }
      @go(world, target, true)
    } else {
      @at = next
    }
  }
}

pub fn walk(world: World, parts: [Part], follows_last: Bool = false) -> Walk {
  var walked = Walk {}
  walked.go(world, parts, follows_last)
  walked
}

fn needs(world: World, listed: Listed, path: Str) -> Bool {
  onward = walk(world, listed.parts, follows_last: true)
  ends_at_folder = onward.fault is none and is_folder(world, onward.at)
  walk(world, listed.parts).touched.has(path) or (ends_at_folder and onward.touched.has(path))
}

fn word_for(world: World, lists: [Listed], path: Str) -> Text {
  if path == "" or lists.any(it => it.is_installed and needs(world, it, path)) { return "owned" }

  hidden = lists.filter(it => (walk(world, it.parts).fault else "").starts_with("unchecked"))
  is_in_doubt = world.any((other, _) => {
    (other == path or is_below(other, path))
      and hidden.any(it => other.ends_with("/{spell(it.parts.last_items(1))}"))
  })

  if is_in_doubt { return "uncertain" }
  if lists.any(it => needs(world, it, path)) { "leftover" } else { "unowned" }
}

pub fn modeled(world: World, lists: [Listed]) -> List<Text> {
  var lines = Set<Text>()
  for listed in lists {
    if listed.is_installed and walk(world, listed.parts).fault is some(fault) { lines.add(fault) }
  }

  words = Map.of(world.keys(), path => (path, word_for(world, lists, path)))
  collapsible = world.keys().filter(top => world.all((path, thing) => {
    not (path == top or is_below(path, top))
      or (thing is not :closed_folder and words[path] is "unowned" | "leftover")
  }))

  for path, thing in world {
    if thing is :closed_folder { lines.add("unread {path}") }
    if words[path] != "owned" and not collapsible.has(parent_of(path)) {
      lines.add("{words[path]} {path}")
    }
  }

  lines.keys().sorted()
}
