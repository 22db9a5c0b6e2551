// The dance that's being worked on.
import extra/undo
import ../rules/dance { Dance, Tempo }
import ../rules/family { family }
import ../rules/groove { Groove }
import ../rules/pattern { Column, Pattern, Voice }

pub var dance = Dance {}
var history = undo.History<Pattern>.new()

// She can step off the shoes, to hear the pattern stiff again.
pub var is_riding = true

pub live cast = @dance.cast(family)
live feel = @cast.feel(@dance.share)
pub live groove = Groove(@feel, if @is_riding { @dance.strength } else { 0 })

pub live can_undo = @history.can_undo()
pub live can_redo = @history.can_redo()

pub fn set_riding(is_riding: Bool) { @is_riding = is_riding }

pub fn set_tempo(tempo: Tempo) { @dance.tempo = tempo }

pub fn toggle_note(voice: Voice, column: Column) {
  var pattern = copy @dance.pattern
  pattern.toggle(voice, column)
  set_pattern(pattern)
}

pub fn set_pattern(pattern: Pattern) {
  if pattern == @dance.pattern { return }
  @history.record(@dance.pattern)
  @dance.pattern = pattern
}

pub fn undo_edit() { @history.undo(edit @dance.pattern) }

pub fn redo_edit() { @history.redo(edit @dance.pattern) }
