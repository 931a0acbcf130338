// The player's album, which is saved in the browser and shared by its tabs.
import storage
import widgets/toasts
import ./medals
import ./rules/album { Album }
import ./rules/minutes
import ./rules/perfect { Perfect }
import ./rules/rosette { rosettes_for }

live saved = storage.slot("album", Album {})

pub live contents = @saved.value
pub live gardens = @contents.gardens()
pub live signatures = @contents.signatures()
pub live rosettes = rosettes_for(@contents, has_every_gold: medals.are_all_gold)

pub fn file(garden: Perfect) {
  is_new = @saved.change(it => it.add(garden))
  if is_new and not @saved.has_failed {
    toasts.show("New in the album: {unbroken_size(garden)}.", kind: :success)
  }
}

pub action throw_out(garden: Perfect) {
  overlap if running

  @saved.change(it => it.remove(garden))
  if await toasts.show_with_button(
    "Removed {unbroken_size(garden)} from the album.",
    "Put it back",
  ) {
    put_back(garden)
  }
}

fn put_back(garden: Perfect) {
  has_replaced = @saved.change(it => it.put_back(garden))
  if @saved.has_failed { return }
  size = unbroken_size(garden)
  toasts.show(
    if has_replaced {
      "Put {size} back, in place of the garden with the same squares."
    } else {
      "Put {size} back in the album."
    },
    kind: :success,
  )
}

pub fn mark_packed(garden: Perfect) { @saved.change(it => it.mark_packed(garden)) }

// A toast takes no markup, so only its spaces can keep a size on one line.
fn unbroken_size(garden: Perfect) -> Text {
  minutes.garden_size(garden.solved).replace(" ", "\u{a0}")
}
