// The report for other programs, with one JSON object on each line.
import json { Json }
import ./findings { Confidence, Finding, Kind, printable }

data Line is Json {
  kind: Kind,
  path: Text,
  is_folder: Bool,
  detail: Text,
  packages: List<Text>,
  makers: List<Guess>,
}

data Guess { package: Text, confidence: Confidence, reasons: List<Text> }

// Names are escaped as they are in the text report, since JSON can't hold every byte.
pub fn as_json(found: [Finding]) -> Text {
  var text = ""
  for finding in found { text.add("{json.encode(line_of(finding))}\n") }
  text
}

fn line_of(finding: Finding) -> Line {
  Line {
    kind: finding.kind,
    path: printable(finding.path),
    is_folder: finding.is_folder,
    detail: printable(finding.detail),
    packages: finding.packages.map(name => printable(name)),
    makers: finding.makers.map(maker => Guess {
      package: printable(maker.package),
      confidence: maker.confidence,
      reasons: maker.reasons.map(reason => printable(reason)),
    }),
  }
}
