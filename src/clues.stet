// Weighs the clues to who made a branch.
import ./findings { Confidence, Maker }

// The weights are a matter of judgment. A package is only likely if it has one strong clue, or
// several weak ones.
pub table Sign | weight: Int {
  listed       | 300
  link         | 60
  package_name | 50
  sibling      | 40
  folder       | 40
  program_name | 30
  during       | 30
  family_name  | 20
  nearby_name  | 20
  soon_after   | 15
}

// `packages` has each package that the clue fits.
pub data Clue { sign: Sign, packages: List<Text>, reason: Text }

// A clue that fits more packages than this says nothing, unless it's that they list the branch.
pub const max_sharers = 3

// The packages that a name or a place points to. It's looked up for each entry, so it stops at one
// too many.
pub type Sharers = List<Text> where it.size <= max_sharers + 1

pub fn sharers_among(packages: [Text]) -> Sharers { copy packages.first_items(max_sharers + 1) }

const max_makers = 3
const likely_score = 50

data Tally { score: Int = 0, lists_branch: Bool = false, reasons: List<Text> = [] }

// Returns the best makers first, and leaves out any with half of the best score or less.
pub fn rank(clues: [Clue]) -> List<Maker> {
  var tallies = Map<Text, Tally>()
  for clue in clues.sorted_by(clue => -clue.sign.weight) {
    if clue.sign is not :listed and clue.packages.size > max_sharers { continue }
    for package in clue.packages {
      edit tally = tallies.get_or_insert(package, Tally {})
      tally.reasons.push(clue.reason)
      if clue.sign is :listed {
        tally.lists_branch = true
        tally.score += clue.sign.weight
      } else {
        tally.score += clue.sign.weight / clue.packages.size
      }
    }
  }

  var ranked = tallies.entry_list()
  ranked.sort_by(entry => (-entry.value.score, entry.key[..]))
  best = ranked.first() else return []
  ranked.first_items(max_makers)
    .filter(entry => entry.value.score * 2 > best.value.score)
    .map(entry => Maker {
      package: entry.key,
      confidence: confidence_of(entry.value),
      reasons: entry.value.reasons,
    })
}

fn confidence_of(tally: Tally) -> Confidence {
  if tally.lists_branch {
    :listed
  } else if tally.score >= likely_score {
    :likely
  } else {
    :possible
  }
}
