// Where someone's own dances wait while the page is showing one from a link.
import json { Json }
import ./dance { Dance }

// The newest of `dances` is last. `sent` is the one that the latest link held.
pub data Shelf { dances: List<Dance> = [], sent: Dance? = none }
pub Shelf is Json

// The dance that the page starts with can be had again, and so can one that's still as it was sent.
fn Shelf.is_own(self, dance: Dance) -> Bool {
  claim result or dance == @sent or dance == Dance {}

  dance != Dance {} and dance != @sent
}

// Puts a dance at the far end, unless it's waiting already.
fn Shelf.keep(edit self, dance: Dance) {
  claim @dances.has(dance) and @sent == old @sent
  claim every other in old @dances { @dances.has(other) }

  if not @dances.has(dance) { @dances.insert(0, dance) }
}

// Call this before `sent` takes the place of `current`.
fn Shelf.make_way(edit self, current: Dance, sent: Dance) {
  claim every dance in old @dances { @dances.has(dance) }
  claim @dances.has(current) or current == sent or current == old @sent or current == Dance {}

  // A link to the dance that's showing doesn't make it any less the person's own.
  claim @sent == if current == sent { old @sent } else { some(sent) }

  if current == sent { return }
  if @is_own(current) and not @dances.has(current) { @dances.push(current) }
  @sent = sent
}

// Gives the dance that's to take the place of `current`. If that's the person's own too, it goes to
// the far end, so that each comes round in turn.
fn Shelf.take_back(edit self, current: Dance) -> Dance? {
  claim result == old @dances.last()
  claim every dance in old @dances { @dances.has(dance) or dance == result }
  claim if result is some(back) {
    @sent is none
      and (@dances.has(current) or current == back or current == old @sent or current == Dance {})
  }

  back = try @dances.pop()
  if @is_own(current) and current != back { @keep(current) }
  @sent = none
  back
}

// Where the dance that's to be shown next comes from.
pub type Source = link(Dance) | shelf

// One dance taking another's place. `outgoing` and `old_shelf` are enough to call it off.
// It `needs_saved_shelf` if saving `incoming` would erase a stored dance of the person's own.
pub data Swap { outgoing: Dance, incoming: Dance, old_shelf: Shelf, needs_saved_shelf: Bool }

// Sets aside the dance that's `showing`, and the `stored` one, which after a failed save is
// another. It gives none if the shelf is the source and is empty.
pub fn Shelf.begin_swap(edit self, source: Source, showing: Dance, stored: Dance?) -> Swap? {
  claim result?.incoming == match source {
    :link(sent) => some(sent)
    :shelf => old @dances.last()
  }

  claim if result is some(swap) { swap.outgoing == showing and swap.old_shelf == old self }

  // No dance that was waiting, showing or stored is dropped, unless it can be had again.
  claim every dance in old @dances { @dances.has(dance) or dance == result?.incoming }
  claim if result is some(swap) {
    @dances.has(showing) or showing == swap.incoming or showing == old @sent or showing == Dance {}
  }

  claim if result is some(swap) and stored is some(dance) {
    (@dances.has(dance) and swap.needs_saved_shelf)
      or dance == swap.incoming
      or dance == old @sent
      or dance == Dance {}
  }

  old_shelf = copy self
  incoming = match source {
    :link(sent) => {
      @make_way(showing, sent)
      sent
    }
    :shelf => try @take_back(showing)
  }

  var needs_saved_shelf = false
  if stored is some(dance) and dance != incoming and old_shelf.is_own(dance) {
    @keep(dance)
    needs_saved_shelf = true
  }

  Swap { outgoing: showing, incoming, old_shelf, needs_saved_shelf }
}
