#!/usr/bin/env python3
"""Opens, plays and saves the largest songs in the built page, in Chromium, by the real clock."""
import random
import sys

sys.dont_write_bytecode = True
from rig import harness, midi

# These are Grandfather's, in thousandths of a step.
LEANS = [0, 320, 0, 360, -3, 320, 0, 370]


def long_song():
    """It has 2,000 bars in 16 tracks."""
    draw = random.Random(1)
    tracks = []
    for channel in range(1, 17):
        starts = range(0, 960_000 - 93, 93)
        notes = [midi.note(at, at + 80, draw.randrange(30, 96), 90, channel) for at in starts]
        tracks.append([event for note in notes for event in note])
    return tracks, 2000


def crowded_song():
    """All of its notes are in two bars, and none of them ends."""
    draw = random.Random(2)
    return [[midi.note(draw.randrange(960), 0, draw.randrange(128))[0] for _ in range(333_000)]], 2


def rushed_song():
    """It has 100,000 tempos, and goes round 60 times a second."""
    tempos = [event for i in range(100_000) for event in midi.tempo(i * 9, 1 + i % 3)]
    notes = [event for i in range(37_400) for event in midi.note(i * 19, i * 19 + 9, 40 + i % 40)]
    return [tempos + notes], 2000


def triplet_song():
    """For 2,000 bars, four tracks play triplets against four that play eighth notes and a bass."""
    tracks = []
    for length, end in [(40, 960_000)] * 4 + [(60, 960_000)] * 4 + [(120, 720_000)]:
        notes = [midi.note(at, at + length, 40 + len(tracks)) for at in range(0, end, length)]
        tracks.append([event for note in notes for event in note])
    return tracks, 2000


# This and the next are in 2,000ths of a tick.
def swung(tick):
    step, gone = divmod(tick, 60)
    return 2 * (tick * 1000 + LEANS[step % 8] * (60 - gone) + LEANS[(step + 1) % 8] * gone)


def even(tick):
    beat, gone = divmod(tick, 120)
    return tick * 2000 + LEANS[2 * beat % 8] * (120 - gone) + LEANS[(2 * beat + 2) % 8] * gone


def moved(tick, data, spacing):
    """If there's a `spacing`, every beat has a triplet whose notes are that many ticks apart."""
    if data.startswith(b"\xff\x51"):
        return tick * 8

    place = swung(tick)
    if spacing:
        before, after = tick - tick % spacing, tick + -tick % spacing
        place = max(place, even(before) + 500 * (tick - before))
        place = min(place, even(after) - 500 * (after - tick))
    return (8 * place + 1000) // 2000


def problems_with(browser, song, spacing=None):
    """If the song's triplets are to be kept even, `spacing` is that of their notes."""
    tracks, bars = song()
    file = midi.write(tracks, bars * 480)
    assert 990_000 < len(file) * 3 // 4 <= 1_000_000
    with harness.open_page(browser, "stopwatch") as page:
        times = {"open": page.openSong(file)}
        [extent] = page.texts(".extent")
        times["play"] = page.press("Play")
        page.listen(1000)
        if spacing:
            times["switch"] = page.flipSwitch()
            page.listen(1000)
        times["exaggerate"] = max(page.slide("Exaggerate", to) for to in [250, 30, 100])
        times["stop"] = page.press("Stop")
        times["save"] = page.press("Save with the lilt")
        saved = midi.read(page.saved())

    print(song.__name__, {name: round(ms) for name, ms in times.items()})
    for name, ms in times.items():
        if ms > (5000 if name in ["open", "save"] else 1000):
            yield f"{name} took {round(ms)} ms"

    notes = sum(data[0] < 0xA0 and data[2] > 0 for track in tracks for _, data in track)
    if extent != f"{bars:,} bars, {notes:,} notes":
        yield f"the page shows {extent}"

    opened = midi.read(file)[1]
    wanted = [[(moved(tick, data, spacing), data) for tick, data in track] for track in opened]
    if saved != (960, [sorted(track, key=lambda event: event[0]) for track in wanted]):
        yield "the saved file has other events or times"


def test_a_long_song(browser):
    harness.expect_no_problems(problems_with(browser, long_song))


def test_a_crowded_song(browser):
    harness.expect_no_problems(problems_with(browser, crowded_song))


def test_a_rushed_song(browser):
    harness.expect_no_problems(problems_with(browser, rushed_song))


def test_a_song_of_triplets_kept_even(browser):
    harness.expect_no_problems(problems_with(browser, triplet_song, spacing=40))


def test_a_crowded_song_kept_even(browser):
    harness.expect_no_problems(problems_with(browser, crowded_song, spacing=20))


if __name__ == "__main__":
    sys.exit(harness.run_tests(globals()))
