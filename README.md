# Dancing on Grandfather's Shoes

Tap a few bars with your own lilt, and the page finds that feel and lends it to any stiff pattern you write. A small girl dances the pattern on her grandfather's shoes, to a band that the page synthesizes.

It's written in Stet, whose pages are experimental. It has only been tried in Chromium.

## Using it

1. Press **Play**, and switch between **On her own** and **On the shoes** to hear the same steps stiff and swung.
2. Press **Tap your own**. After a bar of count-in, tap on each click and once in between, for four bars. The page shows which taps it matched and which it rejected, your steady delay, and the habit that's left. If that isn't how it felt, try **Step before** or **Step after**. Name the shoes and dance on them.
3. **Blend** two people's feels, **Exaggerate** one, or write new steps in the grid while it plays.
4. **Share** gives a link that holds the dance and its shoes, or eight bars of what's playing as a WAV that loops. Opening someone's link sets your own dance aside, and **Back to mine** brings it back, even on a later visit. If you've changed theirs by then, the two change places.
5. **Open a MIDI file** to hear your own song on the shoes, and **Save with the lilt** to take it away. If it has triplets, **Keep triplets even** stops them limping.

The browser keeps your shoes and your dance, and nothing is sent anywhere. A browser that's killed can lose its last minute of saves. **Throw these out** asks first, naming the pair, and they can then be put back for ten seconds. Escape or a reload drops a take that hasn't been kept, without asking. A preset or Clear can be undone until a reload, or until another tab changes her steps, which ends Undo and Redo in this one. Its other choices, such as shoes or tempo, leave them alone.

A saved dance of your own is never saved over unless it has been set aside. If there's no room for that, a link or **Back to mine** is refused, and the page says so. A link that puts no saved dance at risk always opens, even where the browser allows no storage, and the page says if it's open unsaved. **Back to mine** still works then, but a dance that was never saved only waits until you leave the page.

If your latest change wasn't saved, both the dance that's showing and the one that was last saved are set aside, and the one that was showing comes back first. If a link's shoes don't fit, the page says that the dance is open unsaved, and the next visit has that dance on Grandfather. Undo takes back the steps that a link brought, and leaves its tempo and shoes.

`?` lists the keyboard's shortcuts. The taps of Grandfather, Aunt Rosa and Uncle Theo are made up, and are read just as yours are.

    stet run --watch    # serves it at http://127.0.0.1:8080, and needs Node 22.15 or later
    stet test --scripts # some of the tests need Chromium, and the scripts need Python too
    stet prove
    stet release        # writes the site to site/dist

## How a take is read

A bar has eight steps, "1 & 2 & 3 & 4 &".

- Taps are taken down from a step before the count-in until two bars after the end, and a take ends if it reaches 400 of them. The pad stays until the tapping has stopped. Leaving the page before the end drops the take.
- The taps' own pulse is found from the gaps between them, and each tap goes to the nearest step of that pulse. So a hard swing isn't mistaken for an early next beat.
- A tap is rejected if it's outside the four bars, if it's over a fifth of a step from where that step usually falls, if a better tap has its step, or if no other bar has a good tap there. It takes eight matched taps to make a feel.
- A step's habit is the average of its matched taps. The steady delay is the median of the beats' habits, or of the "&"s' if no beat was tapped. Both are rounded to the nearest millisecond. What's left is the feel.
- A beat or an "&" that wasn't tapped leans as the others of its kind do.

### A take that's a step out

A swing that's late enough can't be told from the opposite lean, a little early and one step over. Past these steady delays, in milliseconds, the first reading takes it that way, so "An easy swing" becomes "Snatches each &". A touch screen and wireless headphones that don't report their lag could add up to this much. Close to the limit, even one rejected tap can tip it.

| Speed | No swing | Triplet swing | Dotted swing |
|-|-|-|-|
| Slow | 310 | 225 | 185 |
| Easy | 230 | 170 | 135 |
| Brisk | 185 | 135 | 110 |
| Quick | 155 | 115 | 95 |

The taps alone can't settle this, so the person does.

- The review of any take with taps offers two other readings: every tap goes to the step before, or to the step after. **First guess** goes back. Nothing goes further than one step from the first reading.
- A chosen reading follows all the rules above, with the taps still timed from the click that was played. "Delay every tap" has the same range in all three, and stays where it was put.
- If another reading would match more taps, then while the first is showing, the review says that the taps may be a step out, and offers that reading by its name. One with too few matched taps to have a name is offered as "Step before" or "Step after". If both would match more, it offers the one that matches most, and on a tie the step before. It never switches by itself.
- The shoes keep the reading that was showing. Each new take starts on its first reading, and so do saves and links from before there was a choice.

## Lending the shoes to a song

**Opening.** The page takes a standard MIDI file of format 0 or 1, timed in ticks to a quarter note, of up to 1,000,000 bytes and 2,000 bars. It needs a note, and any time signature must be 4/4 or 2/2. Anything else is refused with its reason, and changes nothing.
- Bars run from the start to the longest track's end, rounded up. A song that ends at tick 0 has one bar.
- A file is damaged if it's cut off, if it hasn't as many tracks as it says, if a track doesn't finish with its end, or if it has an event that can't be read, such as a tempo of 0. Chunks of unknown kinds, and running status that carries on past a meta or system-exclusive event, aren't damage.
- Whatever follows the last track that a file promises is padding, and is saved unchanged. But a further track is refused: one that comes next, even if it's cut off, or a whole one behind padding.
- A note's end belongs to the oldest note that's sounding on that key and channel in its track. A note with no end lasts until its track's.

**Where things go.** The feel is the band's, with its blend, exaggeration and easing off. A step is half a quarter note.
- Bar lines stay put, so beat 1's lean is first taken off every step's lean.
- An event on a step moves by that step's lean, and one between two steps keeps its share of the way.
- Every event moves so but a change of tempo. A track's end stays last, so it waits for a change of tempo that it would have passed.

**Triplets.** A triplet is three notes, on one channel of one track, that start on a beat and exactly one third and two thirds of the way through it. A beat is a quarter note. Any note of that track and channel that starts with one of the three belongs to it too. So do those on the beat's other three sixths, if that track and channel start a note on each. A song that has one shows the switch **Keep triplets even**, which is off whenever a song is opened, and is never stored or sent. While it's on:
- A triplet's notes ignore the "&". Their starts, and those of their ends that are in that beat, keep their share of the way from where the beat now falls to where the next one does.
- Everything else in that beat but a change of tempo, in any track, makes way for them. What was written on the same tick as one of those starts or ends goes with it, so a staccato triplet can straighten the "&".
- The rest of the beat keeps its lilt as nearly as it can, while staying on its own side of each of those starts and ends, and of the next beat. It keeps at least a quarter of its written distance from each, or what a wholly even beat would give it if that's less.
- A beat with no triplet doesn't change.

**Seeing.** The song takes the grid's place, and its bars are shown in pairs: 1 and 2, then 3 and 4. Notes of one pitch that start in the same 128th of a bar are drawn as one, unless keeping a triplet even could part them. The keys for undo and redo do nothing while her steps are hidden.

**Hearing.** The song goes round and round at its own tempos, which are 120 until it gives one. Of two tempos on one tick, the later in the file counts.
- Notes have their own pitch, loudness and length, in one piano-like voice that dies away in four seconds. On channel 10, notes 35 and 36 are Stomp, 37 to 40 Brush, and the rest Cymbal. Pedals, bends and other controls are moved and saved, but not heard.
- A change of feel is heard from the next step on. While triplets are kept even, it waits for the next beat, and so does a flip of that switch.
- Notes that are too dense to play on time are left out of the sound, and never out of the saved file. That's any past 256 sounding at once, and some at a tempo of over 10,000 steps a second. A key counts as sounding until 150 ms after its end, and a drum for 400 ms. After that it costs nothing.
- On an idle machine with four cores, chords of 24 and of 48 on every sixteenth at 120 beats a minute kept time for 90 seconds, with every note. Songs that go past the limit kept time too. None ran dry for over 0.02 seconds in all. A slower device may manage less.

**Saving.** "tune.mid" is saved as "tune-lilt.mid", and only its times change. Every save starts from the file as it was opened.
- It has eight times the ticks to a quarter note, or the same number if that would pass 32,767. Times round to the nearest tick, and a half goes up. A track's events that share a tick keep their old order.
- A file that keeps its ticks can have neighboring ticks rounded to one. So a track that ends up to three ticks past a bar line may be saved as ending on it.
- Finer times take more bytes, so a large song's saved file may be too large to open here again.
- A name keeps an ending of .mid, .midi or .kar, and any other name gets "-lilt.mid" added.

Opening or closing a song stops the band. A reload closes the song, and so does opening a link, unless the link is damaged or refused. It's never stored or sent, and links and the WAV still hold her steps.

## The rules that it keeps

The proofs are about calls that return, so they don't rule out a panic. All that's proved of a take holds in each of its three readings.

**Each tap is matched to at most one step, and rejected taps are shown.**
- Proved: every tap gets exactly one verdict, no two taps are matched to the same step, and a matched tap is within half a step of its step by the take's own pulse. A tap is rejected only for one of the reasons above, and the reason that's given is true of it. None of them is true of a matched tap.
- Proved: the steady delay and the feel are worked out from the matched taps just as it says above. So two takes at one speed with the same matched taps have the same feel, whatever was rejected. A rejected tap does still help to set the pulse and where its step usually falls, and so can affect which others are matched. Two like stumbles on one step of the bar can get its two good taps rejected as well.
- Proved: every tap has one mark, in its own bar's row of those that the chart is given. The list is given every rejected tap with its reason, and no other.
- Only tested: that the pulse is found where the taps really are, that a tap is taken down at the time that it was made even if the page is busy, and that the chart and the list draw what they're given.

**Adding the same small delay to every tap leaves the feel unchanged.** You can try this with the slider "Delay every tap".
- Proved: the feel and every verdict stay exactly the same, and the steady delay moves by just that much. "Small" means that the first reading's pulse stays between 3/8 of a step early and 5/8 late, which at the Easy speed is 140 ms early to 234 ms late. The pulse lies between the beats and the "&"s, so a swing uses up some of that room. There has to be a limit, since a tap that's a whole step late is on time for the next step. Past it, the first reading puts the taps one step over, and so the other two move with it.
- Only tested: that a take which is on the click, with a swing of up to 45% of a step, has room for any delay from 50 ms early to 80 ms late, even with a few gaps and stray taps. Also the table of the first reading's limits, and that a slow speaker isn't blamed on the person.

**The person can set right a take that's a step out, and shoes always give the feel that was showing when they were kept.**
- Proved: the other two readings give every tap to just the step before its first one, or the step after. One of them is suggested exactly when it would match more taps than the first. It's the one that matches most, and on a tie the step before.
- Proved: the feel that shoes lend is that of the reading which they hold.
- Only tested: that the review shows the reading that was chosen and the suggestion, and that the shoes hold that reading when they're kept, saved or sent.

**Applying a feel never reorders notes or changes the bar's length.**
- Proved, for any feel, blend and exaggeration: each step comes at least 15% of a step after the one before, across bar lines too, and exactly one bar before the same step of the next bar. If the feel is changed in the middle of a bar, the steps still keep that order and never drift more than a step from the beat, and from the third step on they're exactly where the new feel puts them. A note that leans early on beat 1 does sound just ahead of its bar line.
- Proved: the shoes that are used are the ones that the dance names, with Grandfather standing in for a lead that has gone. Choosing another pair neither starts a blend nor ends one. The feel that's lent is the lead's, or with a partner, the weighted average of the two. An exaggeration scales every lean alike. It's held below what was asked for only if steps would crowd each other or lean by more than a whole step.
- Proved: the sound that's mixed for the WAV is eight bars long, and each of its 64 steps is given the nearest sample to where the feel puts it, in order.
- Only tested: that the player and the WAV are handed the feel that was chosen, that sounds are mixed in at those samples without clipping, that the file holds them, and that the speaker plays every voice of each step at its time. A note that can't be played on time and in its turn is left out. If the device's latency jumps, a note that it already has is heard that much out of place. After a stall of over five seconds, the band goes on from where it was.

**Lending a feel to a song never reorders its notes, pedals, lyrics and the like, and those that were together stay together.**
- Proved of every event but a change of tempo, for any feel, with triplets kept even or not: those that were together are saved together, across tracks too, and a later one is never saved before an earlier one. The gap between any two keeps at least 15% of its length, before rounding. With eight times the ticks, those that were apart stay apart. A track's events that share a tick keep their old order.
- Proved, with no triplets kept even: every event but a change of tempo is saved at the nearest tick to where the rules above put it.
- One case is left out, here and in the next rule. If a track's end waits for a change of tempo, so does any note that lasts until it for want of an end of its own. That note is saved longer than it's drawn and heard, and its end can pass other notes.
- Proved: however the feel changes as a song plays, each step begins where the last one ended, has at least 15% of its length, and keeps its notes in order. While the feel stays the same from a bar line on, notes are timed just as they're saved, before rounding. Both hold with triplets kept even too.
- Only tested: that the player takes those steps and plays each note once, at its tempo, pitch and loudness and without clipping, that a note is stopped once it has died away, and that the player, the panel and the save are handed the feel that was chosen.

**The switch keeps a song's triplets even, and the rest keeps its lilt where it can.**
- Proved: the triplets that are found among a song's notes are just those that **Triplets** describes. For any feel, their starts, and their ends in that beat, are saved at the nearest tick to their share of the beat.
- Proved: everything else in a triplet's beat, but for a change of tempo, keeps the distances that **Triplets** asks for, and no other place that keeps them is nearer to its lilt. A beat with no triplet keeps its lilt exactly. Both are said of the times before they're rounded.
- Only tested: which track, channel and end each note has, that the panel and the player put notes where they're saved, that they and the save follow the switch, and that it's off when a song is opened.

**Every bar of a song begins when it did, and lasts as long.**
- Proved: no feel moves a bar line or a change of tempo in what's saved, with triplets kept even or not, and no series of changes moves a bar line among the steps that are played.
- Only tested: how ticks and tempos are turned into milliseconds.

**The saved file has every event of the opened one, just once, and unchanged but for its time.**
- Proved: lending a feel keeps the format and the tracks, and gives each track all of its own events, just once, with only their ticks changed. They're in order of time, and the track's end is last.
- Only tested: reading those events from a file's bytes, writing them back, and which files are refused. It's proved that none is opened that's too large, too long or of another format.

**The rest of the page.**
- Proved: adding or removing a note changes no other note.
- Proved: opening a link or going back sets aside the dance that was showing, and drops none that's waiting. Two dances aren't set aside: the one that the page starts with, and one that's still just as the last link had it.
- Proved: the function that puts another dance in place of yours is only called after the one that sets yours aside has allowed it. When that allows it is only tested.
- Proved: the function that takes shoes off the rack is only called after a yes.
- Only tested: that the page hands those rules the dance that's showing, that no saved dance is lost however little room there is, that the question names the right pair, and Undo.

Recording, saving, the rest of links, the synthesizer and all that's drawn are only tested.

Most tests of timing use a fake speaker. test/timing.py runs the built page in Chromium, with the real Web Audio code, and finds when each sound begins in what that renders. Its clock and its audio device are simulated, so it says nothing about a device that misreports its own latency. Nobody has yet judged the band by ear. test/large_songs.py times the largest songs by the real clock, and checks each event that's saved. slow/busy_songs.py plays thick chords by the real clock, which takes three minutes, so it's run by hand. test/full_storage.py opens links against Chromium's real limit on storage. All the MIDI files that have been tried were made by the tests.

## Limits

- In a hidden tab, a song can stay silent after a rest of about 18 bars.
- A pause that's written as a slow tempo magnifies the lean.
- An extra tap after every beat can lose the swing.
- Quarter-note triplets and ones with a rest aren't kept even, and a file whose ticks to a quarter note don't divide by three never shows the switch.

## The code

| In site/src | |
|-|-|
| rules/ | Plain values and functions, with the claims. Start at reading.stet and groove.stet. verdict_rules.stet and habit_rules.stet say what a reading has to be, and are only for claims |
| song/ | Reading, retiming and writing a MIDI file, also as plain functions. timing_rules.stet and promises.stet are only for claims |
| sound/ | The synthesizer, the tune, a song's performance, the speaker and the WAV |
| state/ | The dance, the rack, the open song, the player and the recorder |
| scene/ | The picture of the dancers |
| views/ | The controls, the grid, the chart and the dialogs |

It uses Stet's look, icons, dialogs, toasts, tooltips, shortcuts, list keys, undo and the file button of uploads. The rest of uploads is left, since a song is never sent. The step grid isn't an extra/data_table, since it's a board of switches with no records to sort or filter. "Blend with" is a plain select and not a combobox, since it has only a few names.
