// What the buttons do. Each first drops any gesture that's under way, since that was aimed at the
// flower as it was. A squeeze ends, and is kept.
import ../drawing/picture { picture_of }
import ../examples { Example }
import ../flower { Flower }
import ../paper/species { Species }
import ./folding
import ./hand
import ./notice
import ./pointing
import ./scene { Step }
import ./squeezing
import ./work

pub type Command =
  | go_to(Step)
  | start(Species)
  | watch(Example)
  | bring_back
  | tuck_the_rest
  | dry
  | keep_heart_clean(Bool)
  | wash
  | save_picture
  | undo
  | redo

pub fn run(command: Command) {
  hand.cancel()
  pointing.stop()
  squeezing.finish()
  squeezing.move_on()
  match command {
    :go_to(step) => scene.go_to(step)
    :start(kind) => {
      had_ink = work.current.has_ink()
      work.replace_with(Flower(kind))
      scene.go_to(:fold)
      if had_ink {
        notice.show("Here's a fresh sheet. Undo brings the last flower back.")
      }
    }
    :watch(example) => {
      work.replace_with(example.made())
      scene.go_to(:float)
    }
    :bring_back => {
      work.bring_back()

      // It comes back shut, since a well-inked flower is slow to close.
      scene.settle()
    }
    :tuck_the_rest => folding.tuck_the_rest()
    :dry => work.dry()
    :keep_heart_clean(is_on) => work.keep_heart_clean(is_on)
    :wash => work.wash()
    :save_picture => Files.download(picture_file(work.current))
    :undo => work.go_back()
    :redo => work.go_forward()
  }
}

fn picture_file(made: Flower) -> File {
  Files.from_bytes("{made.paper.species.name}.svg", "image/svg+xml", picture_of(made).text())
}
