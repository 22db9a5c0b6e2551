#!/usr/bin/env python3
"""Plays busy songs in the built page, in Chromium, by the real clock, and asks its audio device how
long it ran dry. That takes minutes and an idle machine, so the gate doesn't run it.

    stet build && SITE=site/tmp/site slow/busy_songs.py
"""
import pathlib
import sys

sys.dont_write_bytecode = True
sys.path.insert(0, str(pathlib.Path(__file__).parent.parent / "test"))
from rig import harness, midi

SECONDS = 90


def chords(keys):
    """Strikes this many keys on every sixteenth, for 100 bars at 120 beats a minute."""
    starts = range(0, 100 * 1920, 120)
    notes = [midi.note(at, at + 110, 40 + key) for at in starts for key in range(keys)]
    return midi.write([[event for note in notes for event in note]], 100 * 1920, 480)


def problems_in(name, heard, seconds, most_dry):
    print(name, {key: round(value, 2) for key, value in heard.items()}, flush=True)
    if heard["dry"] >= most_dry:
        yield f"{name} ran dry for {heard['dry']:.1f} of {seconds} seconds"
    if abs(heard["played"] - heard["passed"]) >= most_dry:
        yield f"{name} got through {heard['played']:.1f} seconds in {heard['passed']:.1f}"


def problems_with(browser, keys):
    with harness.open_page(browser, "stopwatch") as page:
        page.openSong(chords(keys))
        page.press("Play")
        heard = page.measure(SECONDS * 1000)
        yield from problems_in(f"chords of {keys}", heard, SECONDS, most_dry=1)
        if heard["notes"] < keys * 8 * SECONDS:
            yield f"chords of {keys} had only {heard['notes']} notes"

        page.press("Close the song")
        page.press("Play")
        heard = page.measure(5000)
        yield from problems_in("her steps after that", heard, 5, most_dry=0.1)


def test_thick_chords_keep_time(browser):
    harness.expect_no_problems(it for keys in [24, 48] for it in problems_with(browser, keys))


if __name__ == "__main__":
    sys.exit(harness.run_tests(globals(), time_limit=600))
