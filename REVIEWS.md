# Reviews

## 2027-01-09, of 75c711b

Two bugs were found, both in corners. Everything here was seen in the built page, in Chromium.

A file below has 120 ticks to a quarter note and is saved with 960. Swing and Skip are the ticket's shoes.

### Bugs

**1. A change in another tab makes a Clear permanent, though it didn't touch her steps.**
- Input: open the page in two tabs. In the first, add a note to the grid and press Clear. In the second, choose Aunt Rosa, or move Tempo to 121.
- Right answer: Undo in the first tab brings the steps back. README.md says "A preset or Clear can be undone until a reload", Clear doesn't ask first, and the second tab wrote no steps that an undo could erase.
- What it did: Undo is disabled in both tabs, Ctrl+Z does nothing, and the steps are lost. Opening someone's link in a new tab and pressing Back to mine loses them too.

**2. A note that's ended by its track's end can be saved out of order, and longer than it's drawn and heard.**
- Input: Aunt Rosa at 100%, with the switch on or off. Track 1 starts a note at 0 and never ends it. It has a tempo of 120 at tick 60, and ends at 60. Track 2 has notes from 0 to 60 and from 60 to 120, and a triplet at 240, 280 and 320.
- Right answer: both tracks' first notes end together, as the next one starts. Starts and ends that were together must stay together, and the ticket has notes "drawn and heard where they're saved".
- What it did: both are drawn and heard ending at 215 ms, which is tick 413. Track 2's is saved ending at 413, but track 1's at 480, after the next note has started. README.md does say that a track's end waits for a tempo, but not that it may break those rules. It takes a file with a missing note-off, so it's rare.

### For the owner to decide

README.md allows each of these, but a user could be hurt by it. The first three are with the switch on, and the page gives no warning of them.

- **A staccato triplet takes the swing off the whole band for that beat.** On Swing, a triplet at 0, 40 and 80 has notes 20 long, and another track has notes at 0 and 60. That "&" is saved at 480, dead straight, where its lilt is 600, only because the triplet's second note *ends* there. The Lean row still says +63. If the triplet's notes are 30 long, it's saved at 559. The ticket says "The rest of the song keeps its lilt". Should a triplet's ends hold back other tracks' starts?
- **A short note on the "&" all but vanishes, even on Grandfather at 100%.** A triplet at 120, 160 and 200 has notes 40 long, and another track has a note from 180 to 195. That's saved from 1597 to 1598, which is half a millisecond. With the switch off it lasts 40 ms.
- **A control that's written with a triplet's note comes too late for it.** On Swing, a program change, bend or lyric just before the note at 40 is saved at 400, and the note at 320, so it has the old instrument or pitch. An "all notes off" there now cuts that note off. A pedal lifted at 79, just before the note at 80, is lifted at 714, after that note at 640. The page plays no controls, so nobody hears this before saving. README.md asks about it already.
- **Stumbles that repeat can take the good taps with them.** With Swing's taps, making the "&" of 2 130 ms early in two bars gets all four rejected as stumbles. With an extra tap 130 ms after every beat, every true beat is "a stumble", and the swing is read as "Steady as a clock".

### Tried, and nothing found

- 180 random songs, most with triplets, of 3 to 32,766 ticks to a quarter note, with tempos, controls and unended notes, on various shoes up to 250%. With the switch off, each was drawn, heard and saved just as by the build before the ticket. With it on, the saved events were whole and in order, and notes were drawn and heard where they were saved, but for one case of bug 2. Flipping the switch and sliding Exaggerate as they played repeated, dropped and reordered no note.
- A large song of eight tracks, played by the real clock in the last ten of its 2,000 bars while the switch was flipped.
- One file cut off at every length, and with 400 random changes to its bytes. Each was refused, or saved with all its events.
- 120 takes with jitter, gaps and stray taps at all four speeds, each read to within 20 ms of its swing. Also bounced taps, only beats, only "&"s, taps in the count-in, and 400 taps.
- The same file opened twice, a long name on a screen 320 wide, shortcuts on the switch and in the dialog, and swapping the shoes in a blend.

No other browser, real audio device or MIDI file from a music program was tried.

## 2027-01-09, a second review, of a431642

Four more bugs were found. The code hasn't changed since the review above, so its two still stand. This one looked at long playing by the real clock, hidden tabs, storage, links, the WAV and real keys and touches, all in the built page in Chromium.

A file below is at 120 beats a minute, and has 480 ticks to a quarter note.

### Bugs

**1. A busy song's sound breaks up, far below the limit of 256 notes at once.**
- Input: a file of 100 bars that strikes a chord of 24 notes on every sixteenth, each note 110 ticks long. That's 192 notes a second, as a full orchestra might play. Press Play, and leave it for 90 seconds.
- Right answer: it plays cleanly. README.md says that notes too dense to play on time are left out, and that that's "any past 256 sounding at once". This has 24 held at once, and at most 72 counting those that are dying away.
- What it did: the audio device ran dry for 25 of the 90 seconds, by the `underrunDuration` of the AudioContext's `playbackStats`. No warning was shown. With chords of 48, the sound was down to a tenth of its speed within 30 seconds. After that song was closed, her own steps broke up too, for nearly 20 seconds.
- Where it starts will depend on the machine, and this was an idle one with four cores. Chords of 12 lost about a second in each of two runs, and chords of 16 nothing in one. Chords of 4 or 6, and the 24 notes struck once a bar, lost nothing.

**2. If the browser's storage is full, opening a link erases one's own saved dance.**
- Input: choose March and add or remove a note. Fill the rest of the site's localStorage, as another page on the same host could. Open someone's link in a new tab, and close that tab.
- Right answer: the dance that was already saved is still there. README.md says that Back to mine brings it back, "even on a later visit".
- What it did: the link's dance was saved over it. The first tab shows the link's steps, with no Back to mine and no Undo, and a reload doesn't help. Opening the link in the same tab and reloading loses it too. The page did say "Your changes couldn't be saved on this device", but beside "“Back to mine” brings back your own". It's the same with 100 characters of room left. Storage is seldom full, so it's rare.

**3. In a hidden tab, a song doesn't come back after a long rest.**
- Input: a file with two bars of quarter notes, 20 bars of rest and 24 more bars of quarter notes, like one player's part. Press Play, and go to another tab during the second bar. Chromium has to run without the test rig's `--mute-audio`.
- Right answer: the 96 notes after the rest are heard. They are if the tab stays in front, and a hidden tab otherwise plays on.
- What it did: none of the 96 was played, though the button still said Stop. That happened in four of five runs with a rest of 18 or 20 bars, and not with one of 12 or 16. README.md lets a late note be left out, but this is 48 seconds of an easy tune.

**4. A whole file with padding after it is refused as damaged.**
- Input: any good file, followed by one newline, by CR LF, by 50 spaces or by 50 bytes of 0xFF.
- Right answer: it opens. README.md says that "padding at the end" isn't damage, and every track is whole.
- What it did: "It's damaged: it has been cut off before its end", or for 0xFF, "track 1 can't be read". Neither is true. Padding of 0 or 0x1A does open.

### For the owner to decide

The ticket or README.md allows each of these, but a user could be hurt by it.

- **The switch makes sixteenth-note triplets limp far worse.** Take six even notes in a beat, 80 ticks apart and each 79 long, on Grandfather at 100%. A player would give each 83 ms. With the switch off they're saved with 110, 110, 110, 57, 57 and 57. With it on they get 110, 57, 163, **3**, 110 and 57, so the fourth and fifth all but sound together. If each is one tick longer, all six get 83. Should the notes between a triplet's own be kept even too?
- **Some triplets still limp, and nothing says which.** One that starts with a rest stays swung, even straight after one that's kept even. Quarter-note triplets don't count either. A file whose ticks to a quarter note don't divide by three, such as 1,024, can never show the switch.
- **A pause that's written as a slow tempo magnifies the lean.** With a tempo of 10 for just the "&" of 4, Grandfather puts that note 1,110 ms late, where it's otherwise 93. So the note before it takes over a third of the pause.

### Tried, and nothing found

- Real keys, clicks and touches: a whole take by keyboard and another by finger, a click that misses the pad, shortcuts behind a dialog, and Undo after Clear. Double clicks on six buttons that change what's under the pointer, three of them at six sizes of screen.
- Takes that rush or drag by up to 200 ms, stop halfway, start swinging halfway, or tap only some steps.
- Links in a subfolder, with a query, in the same tab with Back and Forward, six at once, and with odd names, missing or repeated shoes and far-off taps. Coming back to a page after another tab had changed the dance.
- Fifteen WAVs with every note of the grid on, at 60 to 180 beats a minute and up to 250%. Each was the right length, and none clipped.
- Her steps for 90 seconds at 180, and her steps and a song with no long rest in a hidden tab.

No other browser, real audio device or MIDI file from a music program was tried.
