// The music stand, which holds the song that's open. It's never stored.
import widgets/toasts
import ../song/lending { lend, lilted_name }
import ../song/midi { most_bytes }
import ../song/song { Song }
import ../song/writer { write_midi }
import ./player
import ./studio

pub var song: Frozen<Song>? = none

// Whether the song's triplets are kept even.
pub var is_even = false

pub action open(file: File) {
  restart if running

  // One byte too many is enough to refuse it by, however large it is.
  name = Files.name(file)
  bytes = await Files.read_bytes(Files.slice(file, 0, most_bytes + 1)) else {
    refuse(name, "The browser couldn’t read it.")
    return
  }

  opened = Song(name, bytes) catch refusal {
    refuse(name, refusal.reason())
    return
  }

  player.stop()
  @song = Frozen.of(opened)
  @is_even = false
}

fn refuse(name: Str, reason: Str) {
  toasts.show("“{name}” wasn’t opened. {reason}", kind: :error, duration: 10s)
}

pub fn close() {
  open.stop()
  if @song is none { return }
  player.stop()
  @song = none
}

pub fn set_even(is_even: Bool) { @is_even = is_even }

pub fn save() {
  opened = @song else return
  bytes = write_midi(lend(studio.groove, opened.file, opened.kept_even(@is_even)))
  Files.download(Files.from_bytes(lilted_name(opened.name), "audio/midi", bytes))
}
