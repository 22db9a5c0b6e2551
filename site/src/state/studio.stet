// The dance that's being worked on.
import extra/undo
import ../rules/dance { Dance, Tempo }
import ../rules/family { family }
import ../rules/feel { Share }
import ../rules/groove { Groove, Strength }
import ../rules/pattern { Column, Pattern, Voice }

pub var dance = Dance {}
var history = undo.History<Pattern>.new()

// She can step off the shoes, to hear the pattern stiff again.
pub var is_riding = true

pub live rack = family
pub live cast = @dance.cast(@rack)
live feel = @cast.feel(@dance.share)
pub live groove = Groove(@feel, if @is_riding { @dance.strength } else { 0 })

pub live can_undo = @history.can_undo()
pub live can_redo = @history.can_redo()

pub fn set_riding(is_riding: Bool) { @is_riding = is_riding }

pub fn set_tempo(tempo: Tempo) { @dance.tempo = tempo }

// Each of these four puts her back on the shoes, since the change couldn't be heard otherwise.
pub fn wear(id: Str) {
  @dance.wear(id)
  @is_riding = true
}

pub fn blend_with(id: Text?) {
  @dance.partner = id
  @is_riding = true
}

pub fn set_share(share: Share) {
  @dance.share = share
  @is_riding = true
}

pub fn set_strength(strength: Strength) {
  @dance.strength = strength
  @is_riding = true
}

pub fn toggle_note(voice: Voice, column: Column) {
  var pattern = copy @dance.pattern
  pattern.toggle(voice, column)
  set_pattern(pattern)
}

pub fn set_pattern(pattern: Pattern) {
  if pattern == @dance.pattern { return }
  @history.record(@dance.pattern)
  @dance.pattern = pattern
}

pub fn undo_edit() { @history.undo(edit @dance.pattern) }

pub fn redo_edit() { @history.redo(edit @dance.pattern) }
