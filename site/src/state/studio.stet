// The dance that's being worked on, which the browser keeps.
import json
import storage
import extra/undo
import ../rules/dance { Dance, Tempo }
import ../rules/feel { Share }
import ../rules/groove { Groove, Strength }
import ../rules/pattern { Column, Pattern, Voice }
import ./closet

live saved = storage.slot("dance", Dance {}, on.outside_change: end_history_if_overtaken())
var history = undo.History<Pattern>.new()

// Her steps as this tab last wrote them.
var last_written: Pattern? = none

// She can step off the shoes, to hear the pattern stiff again.
pub var is_riding = true

pub live dance = @saved.value
pub live cast = @dance.cast(closet.rack)
live share = @dance.share
live feel = @cast.feel(@share)
pub live groove = Groove(@feel, if @is_riding { @dance.strength } else { 0 })

pub live is_saved = not @saved.has_failed

pub live can_undo = @history.can_undo()
pub live can_redo = @history.can_redo()

pub fn set_riding(is_riding: Bool) { @is_riding = is_riding }

pub fn set_tempo(tempo: Tempo) { @saved.change(it => it.tempo = tempo) }

// A tab that has been asleep may not have heard of another's changes.
pub fn read_again() { @saved.read_again() }

// The dance that the next visit would find, which after a failed save isn't the one that's showing.
pub fn stored_dance() -> Dance? { json.try_decode<Dance>(try Storage.get(:local, "dance")) }

// Undo takes back a loaded dance's steps as it does any edit, and leaves its other choices.
pub fn load(loaded: Dance) {
  edit_steps(loaded.pattern, choices: loaded)
  @is_riding = true
}

pub fn wear(id: Str) {
  rack = copy closet.rack
  change_lilt(it => it.wear(id, rack))
}

// New shoes are first heard just as they were tapped.
pub fn wear_alone(id: Str) {
  change_lilt(it => it = Dance { ..it, lead: id, partner: none, strength: 100 })
}

pub fn blend_with(id: Text?) { change_lilt(it => it.partner = id) }

pub fn set_share(share: Share) { change_lilt(it => it.share = share) }

pub fn set_strength(strength: Strength) { change_lilt(it => it.strength = strength) }

// This puts her back on the shoes, since the change couldn't be heard otherwise.
fn change_lilt(make_change: pure fn(edit Dance)) {
  @saved.change(it => make_change(edit it))
  @is_riding = true
}

pub fn toggle_note(voice: Voice, column: Column) {
  var pattern = copy @dance.pattern
  pattern.toggle(voice, column)
  set_pattern(pattern)
}

pub fn set_pattern(pattern: Pattern) {
  if pattern != @dance.pattern { edit_steps(pattern) }
}

pub fn undo_edit() {
  var pattern = copy @dance.pattern
  if @history.undo(edit pattern) { save_steps(pattern) }
}

pub fn redo_edit() {
  var pattern = copy @dance.pattern
  if @history.redo(edit pattern) { save_steps(pattern) }
}

// Saves her steps so that Undo can bring back the old ones.
fn edit_steps(pattern: Pattern, choices: read Dance? = none) {
  if pattern != @dance.pattern { @history.record(@dance.pattern) }
  save_steps(pattern, choices: choices)
}

// If there's a dance to take the other `choices` from, they go in the same save. So if that fails,
// the stored dance isn't left with half of the new one.
fn save_steps(pattern: Pattern, choices: read Dance? = none) {
  @saved.change(it => it = Dance { ..(choices else it), pattern })
  @last_written = pattern
}

// An undo would erase the steps that another tab has written, but none of its other choices.
fn end_history_if_overtaken() {
  if @dance.pattern != @last_written { @history.clear() }
}
