// The shoes that have been tapped in this browser, or sent to it.
import storage
import widgets/dialog
import widgets/toasts
import ../rules/family { family }
import ../rules/shoes { Shoes }

live saved = storage.slot("shoes", List<Shoes>())

pub live rack = family + @saved.value
pub live is_saved = not @saved.has_failed

pub fn is_own(id: Str) -> Bool { @saved.value.any(shoes => shoes.id == id) }

// A pair never changes, so if its id is on the rack already, there's nothing to do.
pub fn add(shoes: Shoes) {
  if family.any(other => other.id == shoes.id) { return }
  @saved.change(own => if not own.any(other => other.id == shoes.id) { own.push(shoes) })
}

// The dance goes on naming the pair, so it's back in use as soon as it's put back.
pub action throw_out(shoes: Shoes) {
  overlap if running

  is_sure = await dialog.confirm(
    "Throw out {shoes.name}’s shoes?",
    detail: "The taps that made them will go too.",
    accept: "Yes, throw them out",
    decline: "No, keep them",
    is_destructive: true,
  )

  if not is_sure { return }
  remove(shoes.id)
  if await toasts.show_with_button("{shoes.name}’s shoes are gone.", "Put them back") { add(shoes) }
}

pub fn remove(id: Str) { @saved.change(own => own.retain(other => other.id != id)) }
