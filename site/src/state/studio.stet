// The dance that's being worked on.
import extra/undo
import ../rules/dance { Dance }
import ../rules/family { family }
import ../rules/groove { Groove }
import ../rules/pattern { Column, Pattern, Voice }

pub var dance = Dance {}
var history = undo.History<Pattern>.new()

pub live cast = @dance.cast(family)
live feel = @cast.feel(@dance.share)
pub live groove = Groove(@feel, @dance.strength)

pub live can_undo = @history.can_undo()
pub live can_redo = @history.can_redo()

pub fn toggle_note(voice: Voice, column: Column) {
  var pattern = copy @dance.pattern
  pattern.toggle(voice, column)
  set_pattern(pattern)
}

pub fn set_pattern(pattern: Pattern) {
  if pattern == @dance.pattern { return }
  @history.record(@dance.pattern)
  @dance.pattern = pattern
}

pub fn undo_edit() { @history.undo(edit @dance.pattern) }

pub fn redo_edit() { @history.redo(edit @dance.pattern) }
