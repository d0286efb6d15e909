// How the current flower and the kept one are saved together. A browser can refuse any write, so
// one write has to carry the whole of a change. But the kept flower has a key of its own, so that
// it isn't written out again at every stroke.
import format { Flat }
import json { Json }
import ./recipe { Recipe }

pub data Pair { flower: Recipe, kept: Recipe? }

// What's under the flower's key. If it has a `kept`, that counts in place of the other key.
pub data Saved { flower: Flat<Recipe> = Flat(Recipe {}), kept: Recipe?? = none }

Saved is Json

// What the browser has under the two keys.
pub data Stored { saved: Saved, kept: Recipe? }

pub type Write = flower(Saved) | kept(Recipe?)

// The flowers that a reload gives.
pub fn Stored.pair(self) -> Pair {
  Pair { flower: @saved.flower.value, kept: @saved.kept else @kept }
}

pub fn Stored.after(self, write: Write) -> Stored {
  match write {
    :flower(saved) => Stored { saved, kept: @kept }
    :kept(kept) => Stored { saved: @saved, kept }
  }
}

// They're made in order until one is refused. The first saves the pair, and any others tidy up.
pub fn Stored.writes_for(self, pair: Pair) -> List<Write> {
  // However many of them are made, a reload gives this very pair.
  claim not result.is_empty()
  claim every made in 1..=result.size { @after_all(result[..made]).pair() == pair }

  alone = Saved { flower: Flat(pair.flower) }
  if pair.kept == @kept { return [:flower(alone)] }
  [:flower(Saved { ..alone, kept: some(pair.kept) }), :kept(pair.kept), :flower(alone)]
}

spec fn Stored.after_all(self, writes: [Write]) -> Stored {
  first = writes.first() else return self
  @after(first).after_all(writes[1..])
}
