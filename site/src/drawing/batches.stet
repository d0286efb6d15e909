// The pattern's ink is drawn in batches of strokes, so that a change is painted a little at a time.
import ../flower { Stain }

// This many dabs take a few frames to draw, if they've soaked through a Star bud.
const dabs_in_a_batch = 300

// A stroke's paths cost as much as this many dabs, however short it is.
const cost_of_a_stroke = 5

// The strokes from one position up to another.
pub data Batch { from: Size, to: Size }

// A stroke that's too long to share a batch has one to itself.
pub fn batches_of(stains: [Frozen<Stain>]) -> List<Batch> {
  // Every stroke is in just one batch, and they keep their order.
  claim (result.last()?.to else 0) == stains.size
  claim every index, batch in result {
    batch.from < batch.to and batch.from == (if index == 0 { 0 } else { result[index - 1].to })
  }

  var batches = List<Batch>(), room = 0
  for index, stain in stains {
    cost = stain.stroke.dabs.size + cost_of_a_stroke
    if cost > room or batches.is_empty() {
      batches.push(Batch { from: index, to: index + 1 })
      room = dabs_in_a_batch
    } else {
      batches[batches.size - 1].to = index + 1
    }

    room -= cost
  }

  batches
}
