// Each dance is known by its tempo. There are only a few, so that a link often holds one of the
// person's own.
type Pick = Int where 118 <= it <= 122
type Move = write(Pick) | open(Pick) | go_back

test "no run of links and edits loses a dance that someone wrote" (moves: List<Move>) {
  var shelf = Shelf {}, current = Dance {}, written = Set<Int>()
  for move in moves {
    match move {
      :write(tempo) => {
        _ = written.swap_remove(current.tempo)
        current = Dance { tempo }
        if current != Dance {} and current != shelf.sent { written.add(tempo) }
      }
      :open(tempo) => {
        shelf.make_way(current, Dance { tempo })
        current = Dance { tempo }
      }
      :go_back => current = shelf.take_back(current) else current
    }
  }

  for _ in 0..=shelf.dances.size {
    _ = written.swap_remove(current.tempo)
    current = shelf.take_back(current) else current
  }

  expect written.is_empty()
}

test "a link that's only listened to isn't kept, and one that's been changed is" {
  (own, first, second) = (Dance { tempo: 100 }, Dance { tempo: 60 }, Dance { tempo: 180 })
  var shelf = Shelf {}
  shelf.make_way(own, first)
  shelf.make_way(first, second)
  expect shelf.dances == [own]

  changed = Dance { ..second, strength: 200 }
  expect shelf.take_back(changed) == own and shelf.take_back(own) == changed
}
