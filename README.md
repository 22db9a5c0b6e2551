# Dancing on Grandfather's Shoes

Tap a few bars with your own lilt, and this page finds that feel and lends it to any stiff pattern you write, or to a MIDI file. A small girl dances the pattern on her grandfather's shoes, to a band that the page synthesizes. Your browser keeps your work, and nothing is sent anywhere.

## Running it

You need Stet, and Node 22.15 or later. Run this in the project's folder, and then open http://127.0.0.1:8080.

    stet run --watch

`stet release` writes the site to site/dist, ready to be put on any host.

## A first dance

A bar has eight *steps*, counted "1 & 2 & 3 & 4 &". A step's *lean* is how late or early it comes, and the eight leans make a *feel*. Each pair of *shoes* holds one person's taps, and lends their feel.

1. Press **Play**. She starts on Grandfather's shoes, and the Lean row under the grid reads `0 +80 0 +90 −1 +80 0 +93`, in milliseconds.
2. Press **On her own** to hear the same steps stiff. Every lean is now 0.
3. Press **Tap your own**, choose **Brisk 100**, and press **Start the click**. After a bar of count-in, tap the space bar on each click and once in between, for four bars. That's a *take*.
4. Read the review, which shows the taps that were matched and those that were rejected. If you tapped each beat 30 ms late and each "&" 105 ms late, it says "An easy swing", with a steady delay of "30 ms late" and a habit of `0 +75 0 +75 0 +75 0 +75`.
5. Type your name, and press **Dance on these shoes**. The band is faster than the click was, so for those taps the Lean row reads `0 +63 0 +63 0 +63 0 +63`.

From there you can write new steps in the grid while it plays, **Blend** two people's feels, or **Exaggerate** one. **Share** gives a link to the dance and its shoes, or eight bars as a WAV that loops. **Open a MIDI file** puts your own song on the shoes, and **Save with the lilt** lets you take it away. Pressing `?` lists the keyboard's shortcuts.

## What's proved and what's only tested

A proof holds for every input, but only for calls that return, so it doesn't rule out a panic. The sections that are named here are under "The exact rules".

**Each tap is matched to at most one step, and rejected taps are shown.** It's proved, in all three readings, that taps are matched, rejected and made into a feel as "Reading a take" says, that the reason given for a rejection is true, and that the chart and the list are given each tap that they should show. It's also proved which reading is suggested, and that shoes lend the one that they hold. It's only tested that taps are timed truly, that their pulse is found where they really are, and that the reading you chose is the one that's shown, kept and sent.

**Adding the same small delay to every tap leaves the feel unchanged.** It's proved that the feel and the verdict on every tap stay the same, and that the steady delay moves by just that much. It's only tested how much delay a real take has room for, and that a slow speaker isn't blamed on the person.

**Applying a feel never reorders notes or changes the bar's length.** All of "Applying a feel" is proved, and so is that an edit changes no other note. So is that the WAV's mix is eight bars long, with each step at its nearest sample. It's only tested that the player and the WAV are handed the feel that you chose, and that they sound each note at its time without clipping.

**A song keeps its events, their order and its bar lines.** It's proved that lending a feel keeps every event, just once, with only its time changed. It's proved that events go where "Where a song's events go" and "Triplets" say, that just those triplets are found, and that no series of changes during play reorders notes or moves a bar line. While the feel stays the same from a bar line on, the steps that are played time their notes just as they're saved, before rounding. One case, of a note with no end, is left out, as "Limits" says.

It's only tested how files are read, refused and written, though it's proved that none opens that's too large, too long or of another format. It's also only tested which track, channel and end each note has, how ticks become milliseconds, and that the player, the panel and the save follow the feel and the switch.

**A link doesn't cost you your dance, and shoes only go if you say so.** It's proved that the rule for swapping dances drops none that's waiting, showing or last saved, but for the two under "Links", and that a dance is only loaded once the step that sets yours aside has allowed it. It's proved that shoes are only thrown out after a yes. It's only tested that the page hands that rule the right dances, that none is lost when storage is full, and that the question names the right pair.

Undo, the rest of saving and links, the synthesizer and all that's drawn are only tested.

## The exact rules

### Reading a take

- Taps are taken down from a step before the count-in until two bars after the end, and a take ends if it reaches 400 of them. The pad stays until the tapping has stopped.
- Leaving the page before the end drops the take. Until it has been kept, so do Escape and a reload, without asking.
- The taps' own pulse is found from the gaps between them, and each tap goes to the nearest step of that pulse. So a hard swing isn't mistaken for an early next beat.
- A tap is rejected if it's outside the four bars, if it's over a fifth of a step from where that step usually falls, if a better tap has its step, or if no other bar has a good tap there. Every other tap is matched, and it takes eight matched taps to make a feel.
- A step's habit is the average of its matched taps. The steady delay is the median of the beats' habits, or of the "&"s' if no beat was tapped. Both are rounded to the nearest millisecond, and what's left is the feel.
- A beat or an "&" that wasn't tapped leans as the others of its kind do.
- The taps of Grandfather, Aunt Rosa and Uncle Theo are made up, and are read just as yours are.

### Delays, and a take that's a step out

You can try a delay with the slider **Delay every tap**. A delay is small if the first reading's pulse stays between 3/8 of a step early and 5/8 late. A take that's on the click, with a swing of up to 45% of a step, has room for 50 ms early to 80 ms late, even with a few gaps and stray taps.

A swing that's late enough can't be told from the opposite lean, a little early and one step over. Past these steady delays, in milliseconds, the first reading takes it that way, so "An easy swing" becomes "Snatches each &". Close to the limit, even one rejected tap can tip it.

| Speed | No swing | Triplet swing | Dotted swing |
|-|-|-|-|
| Slow | 310 | 225 | 185 |
| Easy | 230 | 170 | 135 |
| Brisk | 185 | 135 | 110 |
| Quick | 155 | 115 | 95 |

- So the review of any take with taps offers two other readings, **Step before** and **Step after**, which move every tap by one step from the **First guess**. All three follow the rules above, with the taps still timed from the click. The slider has the same range in each, and stays where it was put.
- If another reading would match more taps, then while the first is showing, the review warns of it and offers that reading. It's offered by its feel's name, if it has enough taps for one. If both would match more, it offers the one that matches most, and on a tie the step before. It never switches by itself.
- Shoes keep the reading that was showing. Each new take starts on its first reading, and so do saves and links from before there was a choice.

### Applying a feel

- The feel is the lead's, or with a partner, the weighted average of the two. Grandfather stands in for a lead that has gone. Choosing another pair neither starts a blend nor ends one.
- An exaggeration scales every lean alike. It's eased off only if two steps would crowd each other, or if one would lean by more than a whole step.
- Each step comes at least 15% of a step after the one before, and exactly one bar before the same step of the next bar. So in her steps, a note that leans early on beat 1 sounds just ahead of its bar line.
- If the feel changes in the middle of a bar, her steps keep that order and never drift more than a step from the beat. From the third step on, they're just where the new feel puts them.

### Keeping your work

- **Throw these out** asks first, naming the pair, and they can then be put back for ten seconds.
- Undo takes back any change that this tab made to her steps, including a preset, Clear or a link. It brings back only the steps, so a link's tempo and shoes stay.
- Undo and Redo last until a reload, or until another tab changes her steps. That tab's other choices, such as shoes or tempo, leave them alone. Their keys do nothing while a song hides her steps.

### Links

- Opening a link sets your own dance aside, and **Back to mine** brings it back, even on a later visit. If you've changed the link's dance by then, that's set aside too, and your dances come round in turn.
- Two dances are never set aside: the one that the page starts with, and one that's still just as the last link had it.
- If your latest change couldn't be saved, both the dance that's showing and the last saved one are set aside. After a link, the one that was showing comes back first.
- A saved dance of your own is never saved over unless it has been set aside. If there's no room for that, a link or **Back to mine** is refused, and the page says so.
- A link that puts no saved dance at risk always opens, even where the browser allows no storage. **Back to mine** still works then, but a dance that was never saved only waits until you leave the page.
- If a link's dance or its shoes don't fit, the page says that it's open unsaved. If only the shoes didn't fit, the next visit has that dance without them, so Grandfather stands in.

### Opening a song

- The page takes a standard MIDI file of format 0 or 1, timed in ticks to a quarter note, of up to 1,000,000 bytes and 2,000 bars. It needs a note, and any time signature must be 4/4 or 2/2. Anything else is refused with its reason, and changes nothing.
- Bars run from the start to the longest track's end, rounded up, and there's always at least one.
- A file is damaged if it's cut off, if it hasn't as many tracks as it says, if a track doesn't finish with its end, or if it has an event that can't be read, such as a tempo of 0. Chunks of unknown kinds aren't damage, and nor is running status that carries on past a meta or system-exclusive event.
- Whatever follows the last track that a file promises is padding, and is saved unchanged. But a further track is refused if it comes next, even cut off, or if it's whole behind padding.
- A note's end belongs to the oldest note that's sounding on that key and channel in its track. A note with no end lasts until its track's.
- The song takes the grid's place, and its bars are shown in pairs: 1 and 2, then 3 and 4. Notes of one pitch that start in the same 128th of a bar are drawn as one, unless keeping a triplet even could part them.
- Opening or closing a song stops the band. A reload closes the song, and so does a link that isn't damaged or refused. A song is never stored or sent, so links and the WAV still hold her steps.

### Where a song's events go

- The feel is the band's, with its blend and exaggeration. A beat is a quarter note, and a step is half of one.
- Bar lines stay put, so beat 1's lean is first taken off every step's lean.
- An event on a step moves by that step's lean, and one between two steps keeps its share of the way.
- A change of tempo never moves. A track's end stays last, so it waits for a change of tempo that it would have passed.
- All other events keep their order, across tracks too, and those that were together stay together. Any gap keeps at least 15% of its length before rounding. This holds with triplets kept even as well.

### Triplets

A triplet is three notes, on one channel of one track, that start on a beat and exactly one third and two thirds of the way through it. Any note of that track and channel that starts with one of the three belongs to it too. So do those on the beat's other three sixths, if that track and channel start a note on each.

A song that has one shows the switch **Keep triplets even**, which is off whenever a song is opened, and is never stored or sent. These rules hold while it's on, before times are rounded.

- A triplet's notes ignore the "&". Their starts, and those of their ends that are in that beat, keep their share of the way from where the beat now falls to where the next one does.
- Any event but a change of tempo that was written on the same tick as one of those goes with it, in any track.
- The rest of the beat keeps its lilt as nearly as it can, while staying on its own side of each of those starts and ends, and of the next beat. It keeps at least a quarter of its written distance from each, or what a wholly even beat would give it if that's less.
- A beat with no triplet doesn't change.

### Hearing

- A song goes round and round at its own tempos, which are 120 until it gives one. Of two tempos on one tick, the later in the file counts.
- Its notes have their own pitch, loudness and length, in one piano-like voice that dies away in four seconds. On channel 10, notes 35 and 36 are Stomp, 37 to 40 Brush, and the rest Cymbal. Pedals, bends and other controls are moved and saved, but not heard.
- A change of feel is heard from a song's next step on. While triplets are kept even, it waits for the next beat, and so does a flip of that switch.
- A note that can't be played on time and in its turn is left out of the sound, though never out of the saved file. That includes any past 256 sounding at once, and some at a tempo of over 10,000 steps a second. A key counts as sounding until 150 ms after its end, and a drum for 400 ms, and then it's stopped.
- After a stall of over five seconds, the band goes on from where it was.

### Saving a song

- "tune.mid" is saved as "tune-lilt.mid". A name keeps an ending of .mid, .midi or .kar, and any other name gets "-lilt.mid" added.
- Every save starts from the file as it was opened, and only its times change. They round to the nearest tick, and a half goes up. A track's events that share a tick keep their old order.
- The saved file has eight times the ticks to a quarter note, so events that were apart stay apart, unless one is a change of tempo. If that would pass 32,767, it keeps its own number.

## Limits

- The page has only been tried in Chromium, and Stet's pages are experimental. Nobody has judged the band by ear, and every MIDI file that has been tried was made by the tests.
- A touch screen, and wireless headphones that don't report their lag, can add enough delay to put a take a step out.
- Rejected taps still help to set the pulse and where a step usually falls. So two like stumbles on one step can get its two good taps rejected as well, and an extra tap after every beat can lose the swing.
- A browser that's killed can lose its last minute of saves.
- In a hidden tab, a song can stay silent after a rest of about 18 bars.
- If the device's latency jumps, a note that it already has is heard that much out of place.
- Chords of 48 on every sixteenth, at 120 beats a minute, kept time for 90 seconds on an idle machine with four cores. A slower device may manage less.
- A pause that's written as a slow tempo magnifies the lean.
- Quarter-note triplets and ones with a rest aren't kept even, and a file whose ticks to a quarter note don't divide by three never shows the switch.
- A staccato triplet that's kept even can straighten another track's "&", if one of its notes ends there.
- If a track's end waits for a change of tempo, so does any note that has no end of its own. That note is saved longer than it's drawn and heard, and its end can pass other notes. The proofs of order and of triplets leave this case out.
- A file that keeps its own ticks can have neighboring ones rounded to one. So a track that ends up to three ticks past a bar line may be saved as ending on it.
- Finer times take more bytes, so a large song's saved file may be too large to open here again.

## Working on it

    stet prove           # proves the claims
    stet test --scripts  # needs Chromium, and Python for the scripts

| Folder in site/src | What it has |
|-|-|
| rules/ | These are plain values and functions, with their claims. Start at reading.stet and groove.stet. verdict_rules.stet and habit_rules.stet are only for claims. |
| song/ | This reads, retimes and writes a MIDI file. Start at lilt.stet, which explains the units of time. timing_rules.stet says where events have to fall, and promises.stet proves what follows. |
| sound/ | This has the synthesizer, the tune, a song's performance, the speaker and the WAV. |
| state/ | This has the dance, links, the rack, the open song, the player and the recorder. |
| scene/ | This draws the dancers. |
| views/ | This has the controls, the grid, the chart and the dialogs. |

Each file's tests are beside it, and most of them use a fake speaker. The scripts run the built page in Chromium, and share test/rig.

- test/timing.py finds when each sound begins in what the real Web Audio code renders. Its clock and its device are simulated, so it says nothing about a device that misreports its latency.
- test/large_songs.py times the largest songs by the real clock, and checks each event that's saved.
- test/full_storage.py opens links against Chromium's real limit on storage.
- slow/busy_songs.py plays thick chords for three minutes, so it's run by hand, as its first lines show.

The page uses Stet's look, icons, dialogs, toasts, tooltips, shortcuts, list keys, undo and the file button of uploads. The rest of uploads is left, since a song is never sent. The step grid isn't an extra/data_table, since it's a board of switches with no records to sort or filter. "Blend with" is a plain select and not a combobox, since it has only a few names.
