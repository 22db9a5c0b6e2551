# Reviews

## 2027-01-09, of 75c711b

Two bugs were found, both in corners. Everything here was seen in the built page, in Chromium.

A file below has 120 ticks to a quarter note and is saved with 960. Swing and Skip are the ticket's shoes.

### Bugs

**1. A change in another tab makes a Clear permanent, though it didn't touch her steps.**
- Input: open the page in two tabs. In the first, add a note to the grid and press Clear. In the second, choose Aunt Rosa, or move Tempo to 121.
- Right answer: Undo in the first tab brings the steps back. README.md says "A preset or Clear can be undone until a reload", Clear doesn't ask first, and the second tab wrote no steps that an undo could erase.
- What it did: Undo is disabled in both tabs, Ctrl+Z does nothing, and the steps are lost. Opening someone's link in a new tab and pressing Back to mine loses them too.

**2. A note that's ended by its track's end can be saved out of order, and longer than it's drawn and heard.**
- Input: Aunt Rosa at 100%, with the switch on or off. Track 1 starts a note at 0 and never ends it. It has a tempo of 120 at tick 60, and ends at 60. Track 2 has notes from 0 to 60 and from 60 to 120, and a triplet at 240, 280 and 320.
- Right answer: both tracks' first notes end together, as the next one starts. Starts and ends that were together must stay together, and the ticket has notes "drawn and heard where they're saved".
- What it did: both are drawn and heard ending at 215 ms, which is tick 413. Track 2's is saved ending at 413, but track 1's at 480, after the next note has started. README.md does say that a track's end waits for a tempo, but not that it may break those rules. It takes a file with a missing note-off, so it's rare.

### For the owner to decide

README.md allows each of these, but a user could be hurt by it. The first three are with the switch on, and the page gives no warning of them.

- **A staccato triplet takes the swing off the whole band for that beat.** On Swing, a triplet at 0, 40 and 80 has notes 20 long, and another track has notes at 0 and 60. That "&" is saved at 480, dead straight, where its lilt is 600, only because the triplet's second note *ends* there. The Lean row still says +63. If the triplet's notes are 30 long, it's saved at 559. The ticket says "The rest of the song keeps its lilt". Should a triplet's ends hold back other tracks' starts?
- **A short note on the "&" all but vanishes, even on Grandfather at 100%.** A triplet at 120, 160 and 200 has notes 40 long, and another track has a note from 180 to 195. That's saved from 1597 to 1598, which is half a millisecond. With the switch off it lasts 40 ms.
- **A control that's written with a triplet's note comes too late for it.** On Swing, a program change, bend or lyric just before the note at 40 is saved at 400, and the note at 320, so it has the old instrument or pitch. An "all notes off" there now cuts that note off. A pedal lifted at 79, just before the note at 80, is lifted at 714, after that note at 640. The page plays no controls, so nobody hears this before saving. README.md asks about it already.
- **Stumbles that repeat can take the good taps with them.** With Swing's taps, making the "&" of 2 130 ms early in two bars gets all four rejected as stumbles. With an extra tap 130 ms after every beat, every true beat is "a stumble", and the swing is read as "Steady as a clock".

### Tried, and nothing found

- 180 random songs, most with triplets, of 3 to 32,766 ticks to a quarter note, with tempos, controls and unended notes, on various shoes up to 250%. With the switch off, each was drawn, heard and saved just as by the build before the ticket. With it on, the saved events were whole and in order, and notes were drawn and heard where they were saved, but for one case of bug 2. Flipping the switch and sliding Exaggerate as they played repeated, dropped and reordered no note.
- A large song of eight tracks, played by the real clock in the last ten of its 2,000 bars while the switch was flipped.
- One file cut off at every length, and with 400 random changes to its bytes. Each was refused, or saved with all its events.
- 120 takes with jitter, gaps and stray taps at all four speeds, each read to within 20 ms of its swing. Also bounced taps, only beats, only "&"s, taps in the count-in, and 400 taps.
- The same file opened twice, a long name on a screen 320 wide, shortcuts on the switch and in the dialog, and swapping the shoes in a blend.

No other browser, real audio device or MIDI file from a music program was tried.
