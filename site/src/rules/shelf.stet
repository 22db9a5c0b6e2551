// Where someone's own dances wait while the page is showing one from a link.
import json { Json }
import ./dance { Dance }

// The newest of `dances` is last. `sent` is the one that the latest link held.
pub data Shelf { dances: List<Dance> = [], sent: Dance? = none }
pub Shelf is Json

// The dance that the page starts with can be had again, and so can one that's still as it was sent.
pub fn Shelf.is_own(self, dance: Dance) -> Bool {
  claim result or dance == @sent or dance == Dance {}

  dance != Dance {} and dance != @sent
}

// Puts a dance at the far end, unless it's waiting already.
pub fn Shelf.keep(edit self, dance: Dance) {
  claim @dances.has(dance) and @sent == old @sent
  claim every other in old @dances { @dances.has(other) }

  if not @dances.has(dance) { @dances.insert(0, dance) }
}

// Call this before `sent` takes the place of `current`.
pub fn Shelf.make_way(edit self, current: Dance, sent: Dance) {
  claim every dance in old @dances { @dances.has(dance) }
  claim @dances.has(current) or current == sent or current == old @sent or current == Dance {}

  // A link to the dance that's showing doesn't make it any less the person's own.
  claim @sent == if current == sent { old @sent } else { some(sent) }

  if current == sent { return }
  if @is_own(current) and not @dances.has(current) { @dances.push(current) }
  @sent = sent
}

// Gives the dance that's to take the place of `current`. If that's the person's own too, it goes to
// the far end, so that each comes round in turn.
pub fn Shelf.take_back(edit self, current: Dance) -> Dance? {
  claim result == old @dances.last()
  claim every dance in old @dances { @dances.has(dance) or dance == result }
  claim if result is some(back) {
    @sent is none
      and (@dances.has(current) or current == back or current == old @sent or current == Dance {})
  }

  back = try @dances.pop()
  if @is_own(current) and current != back { @keep(current) }
  @sent = none
  back
}
