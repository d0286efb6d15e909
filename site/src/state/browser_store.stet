// The flowers that the browser keeps, which all its tabs share. saving.stet says what to write.
import json
import storage
import ../recipe { Recipe }
import ../saving { Pair, Saved, Stored, Write }
import ./notice

const unsaved = "Your changes couldn't be saved on this device."

// `on.outside_change` hears that another tab has saved different flowers.
pub helper saved_flowers(on.outside_change) {
  // These are only written. Once a slot is refused a value, it goes on giving that in place of what
  // the browser has, and hears no other tab.
  live flower_slot = storage.slot("flower", Saved {}, shows_notice: false)
  live kept_slot = storage.slot<Recipe?>("kept", none, shows_notice: false)

  live flower_watch = storage.watch("flower", on.outside_change: read_again())
  live kept_watch = storage.watch("kept", on.outside_change: read_again())

  var stored = read_from_browser()

  // How many saves in a row have failed. It's a count so that each one shows the notice again.
  var failed_saves = 0

  // The flowers that a reload gives.
  pub fn pair() -> Pair { @stored.pair() }

  // The first write carries the whole change, so a save fails only if that one is refused.
  pub fn save(flowers: Pair) {
    var is_saved = false
    for write in @stored.writes_for(flowers) {
      if not write_to_browser(write) { break }
      @stored = @stored.after(write)
      is_saved = true
    }

    @failed_saves = if is_saved { 0 } else { @failed_saves + 1 }
  }

  // Returns false if the browser refused it.
  fn write_to_browser(write: Write) -> Bool {
    match write {
      :flower(next) => {
        @flower_slot.set(next)
        not @flower_slot.has_failed
      }
      :kept(next) => {
        @kept_slot.set(next)
        not @kept_slot.has_failed
      }
    }
  }

  fn read_again() {
    known = @stored.pair()
    @stored = read_from_browser()
    if @stored.pair() != known { on.outside_change() }
  }

  // A task runs after the handler that saved, so no other notice from that can hide this one.
  task warn_if_unsaved {
    restart on @failed_saves

    if @failed_saves > 0 { notice.show(unsaved, duration: 0s) } else { notice.take_back(unsaved) }
  }
}

fn read_from_browser() -> Stored {
  Stored {
    saved: json.try_decode<Saved>(Storage.get(:local, "flower") else "") else Saved {},
    kept: json.try_decode<Recipe>(Storage.get(:local, "kept") else ""),
  }
}
