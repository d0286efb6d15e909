import widgets/toasts
import ../paper/flap { Fold }
import ../paper/paper { Refusal }
import ./work

table reason_for(refusal: Refusal) -> Str {
  :nothing_lifted => "That crease doesn't lift any paper."
  :nothing_left   => "Some of the flower's heart has to stay on the table."
  :too_thick      => "The paper is too thick to take that fold."
  :inked          => "The ink has set these folds. Wash it off to fold again."
}

// Makes a fold, or says why it can't be made.
fn make(fold: Fold) -> Bool {
  work.fold(fold) catch refusal {
    toasts.show(reason_for(refusal))
    return false
  }

  true
}

pub fn tuck_the_rest() {
  for petal in work.current.paper.flat_petals() {
    if work.current.paper.tuck(petal) is some(fold) and not make(fold) { return }
  }
}
