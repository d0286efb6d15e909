// The ink in one zone of the open flower. The saved picture and the pattern both draw this.
import ../flower { Stain }
import ../ink/copies { find_copy }
import ../ink/zones { Zone }
import ../paper/paper { Paper }
import ./blots { bleed_path, paint_path }
import ./shapes { outline_path }

pub data InkPath { outline: Text, fill: Literal }

// They're in the order that they're painted.
pub fn paths_in(zone: Zone, stains: [Frozen<Stain>]) -> List<InkPath> {
  var paths = List<InkPath>()
  for stain in stains {
    index = find_copy(stain.copies, zone) else continue
    (line, print) = (stain.stroke, stain.copies[index])
    paths.push(InkPath { outline: bleed_path(line.brush, print.marks), fill: line.color.bleed })
    paths.push(InkPath { outline: paint_path(line.brush, print.marks), fill: line.color.paint })
  }

  paths
}

pub fn clip_of(zone: Zone, sheet: Paper) -> Text {
  outline_path(zone.patches.map(patch => sheet.layers[zone.layer].flattened(patch)))
}
