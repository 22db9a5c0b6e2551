#!/usr/bin/env python3
"""Checks when the built page's sounds reach the ear, and how it times a tap, in Chromium.

The tests in site/src put a fake in place of web_audio.stet, and handle each event at once.
"""
import contextlib
import random
import sys

sys.dont_write_bytecode = True
from rig import harness, midi

# At 120 beats a minute a step is 250 ms, and Grandfather leans by 0, 80, 0, 90, -1, 80, 0 and 92.5.
STOMPS = {
    "bar 1, beat 1": 0,
    "bar 1, the & of 2": 840,
    "bar 1, beat 4": 1500,
    "bar 2, the & of 1": 2330,
    "bar 2, the & of 3": 3330,
}

VOICES = ["Bell", "Piano", "Bass", "Cymbal", "Brush", "Stomp"]


@contextlib.contextmanager
def open_page(browser, **device):
    with harness.open_page(browser, "rig") as page:
        page.load(device)
        yield page


def expect(found, wanted):
    if found != wanted:
        raise AssertionError(f"found {found}, wanted {wanted}")


def expect_times(found, wanted):
    """They have to agree to within a millisecond."""
    if len(found) != len(wanted) or any(abs(a - b) > 1 for a, b in zip(found, wanted)):
        raise AssertionError(f"found {[round(time, 1) for time in found]}, wanted {wanted}")


def play_stomps(page):
    page.press("Clear")
    for step in STOMPS:
        page.press(f"Stomp, {step}")
    page.press("Play")


def stomp_times(rounds):
    return [4000 * turn + time for turn in range(rounds) for time in STOMPS.values()]


def gaps(times):
    return [later - earlier for earlier, later in zip(times, times[1:])]


def test_the_band_is_heard_with_the_lilt(browser):
    for latency in [10, 250]:
        with open_page(browser, latency=latency) as page:
            play_stomps(page)
            page.wait(11_950)
            heard = page.heard()
            expect_times([time - heard[0] for time in heard], stomp_times(3))


def test_three_voices_on_one_step_start_together(browser):
    with open_page(browser, latency=10) as page:
        page.press("Clear")
        for voice in ["Bell", "Cymbal", "Stomp"]:
            page.press(f"{voice}, bar 1, beat 1")
        page.press("Play")
        page.wait(2000)
        starts = page.starts()
        expect_times([time - starts[0] for time in starts], [0, 0, 0])


def test_every_voice_that_has_a_note_on_a_step_is_heard(browser):
    for seed, wobble in enumerate([0, 0, 1]):
        draw = random.Random(seed)
        with open_page(browser, latency=draw.choice([10, 250]), wobble=wobble) as page:
            page.press("Clear")
            wanted = []
            for step, time in STOMPS.items():
                for voice in draw.sample(VOICES, draw.randint(2, len(VOICES))):
                    page.press(f"{voice}, {step}")
                    wanted.append(time)
            page.press("Play")
            page.wait(3800)
            starts = page.starts()
            expect_times([time - starts[0] for time in starts], wanted)


# The first reading's error is averaged away slowly, so it's the gaps that have to be right.
def test_a_wobbling_audio_clock_does_not_blur_the_lilt(browser):
    for latency in [10, 250]:
        with open_page(browser, latency=latency, wobble=6) as page:
            play_stomps(page)
            page.wait(11_950)
            expect_times(gaps(page.heard()), gaps(stomp_times(3)))


def test_a_device_that_is_slow_to_start_only_misses_the_first_notes(browser):
    with open_page(browser, startup=1500, latency=10) as page:
        play_stomps(page)
        page.wait(12_000)

        # A stray note could be hidden in the recording by another, so this looks at each start.
        starts = sorted(page.starts())
        expect_times([time - starts[0] + 1500 for time in starts], stomp_times(3)[2:])


def test_after_a_stall_each_note_is_on_time_or_left_out(browser):
    with open_page(browser, latency=300) as page:
        page.press("Clear")
        for step in ["beat 1", "the & of 2", "beat 3", "beat 4"]:
            page.press(f"Stomp, bar 1, {step}")
        page.press("Play")

        # The stall ends when the notes at 840 and 1000 are still to be heard, but are too near for
        # this device.
        page.wait(100)
        page.stall(1150)
        page.wait(2000)
        starts = page.starts()
        expect_times([time - starts[0] for time in starts], [0, 1500])


def test_the_band_is_back_at_once_however_long_the_page_was_frozen(browser):
    for minutes in [0.05, 1, 60, 8 * 60]:
        with open_page(browser, latency=10, reading=0.02) as page:
            page.press("Play")
            page.wait(1000)
            before = len(page.starts())
            page.stall(minutes * 60_000)
            woke_at = page.now()
            page.wait(1000)
            is_back = any(time < woke_at + 500 for time in page.starts()[before:])
            expect((minutes, is_back), (minutes, True))


def test_a_note_that_takes_too_long_to_make_is_left_out(browser):
    with open_page(browser, latency=10, synthesis=200) as page:
        play_stomps(page)
        page.wait(3500)
        expect_times(gaps(page.starts()), gaps(stomp_times(1)[1:]))


def test_a_jump_in_latency_does_not_reorder_notes(browser):
    with open_page(browser, latency=10) as page:
        page.press("Clear")
        page.slide("Exaggerate", 250)
        for step in ["beat 1", "the & of 2", "beat 3"]:
            page.press(f"Stomp, bar 1, {step}")
        page.press("Play")

        # The notes at 956 and 998 are handed to the device on either side of the jump.
        page.wait(1020)
        expect(len(page.starts()), 2)
        page.change({"latency": 90})
        page.wait(1000)
        expect(page.starts(), sorted(page.starts()))


def test_whatever_goes_wrong_the_notes_that_are_played_keep_their_order(browser):
    for seed in range(8):
        draw = random.Random(seed)
        with open_page(browser, latency=10, synthesis=draw.choice([0, 60, 200])) as page:
            page.press("Clear")
            page.slide("Exaggerate", 250)
            for bar in [1, 2]:
                for beat in range(1, 5):
                    page.press(f"Bell, bar {bar}, beat {beat}")
                    page.press(f"Bell, bar {bar}, the & of {beat}")
            page.press("Play")
            for _ in range(60):
                page.wait(draw.randrange(400))
                if draw.random() < 0.2:
                    page.stall(draw.randrange(400))
                else:
                    page.change({"latency": draw.randrange(10, 200)})

            expect([gap for gap in gaps(page.starts()) if gap <= 0], [])
            expect(page.overdue(), 0)

            # About 58 steps have gone by, and leaving them all out won't do.
            expect(len(page.starts()) > 30, True)


def test_stop_silences_a_note_that_the_device_already_has(browser):
    with open_page(browser, latency=10) as page:
        play_stomps(page)
        page.wait(900)
        expect(len(page.starts()), 2)
        page.press("Stop")
        page.wait(3000)
        expect(len(page.heard()), 1)


def play_song(page, events, end=480, division=120):
    page.openSong(midi.write([events], end, division))
    page.press("Play")


def short_notes(ticks):
    return [event for tick in ticks for event in midi.note(tick, tick + 5, 69)]


def test_a_song_is_heard_with_the_lilt_round_and_round(browser):
    for latency in [10, 250]:
        with open_page(browser, latency=latency) as page:
            play_song(page, short_notes([0, 180]) + midi.note(360, 361, 36, channel=10))
            page.wait(3900)
            heard = page.heard()
            expect_times([time - heard[0] for time in heard], [0, 840, 1500, 2000, 2840, 3500])


def test_a_triplet_is_heard_evenly_once_the_switch_is_on(browser):
    with open_page(browser, latency=10) as page:
        # At 60 beats a minute, each note has died away before the next.
        play_song(page, midi.tempo(0, 1_000_000) + short_notes([120, 160, 200, 300]))
        page.wait(3000)
        page.flipSwitch()
        page.wait(4800)
        heard = page.heard()
        wanted = [0, 453, 786, 1660, 4000, 4333, 4666, 5660]
        expect_times([time - heard[0] for time in heard], wanted)


def test_a_note_of_a_song_has_its_own_loudness_and_length(browser):
    with open_page(browser, latency=10) as page:
        play_song(page, midi.note(0, 120, 69, 127) + midi.note(240, 250, 69, 64))
        page.wait(1900)
        start = page.heard()[0]
        times = [start + at for at in [0, 450, 700, 1000]]
        loud, held, lifted, soft = [page.peak(time, time + 50) for time in times]
        expect((round(loud / soft), held > loud / 3, lifted < 0.001), (4, True, True))


def test_a_chord_is_whole_and_together_though_its_notes_are_slow_to_make(browser):
    with open_page(browser, latency=10, synthesis=40, wobble=6) as page:
        play_song(page, [event for pitch in range(40, 80) for event in midi.note(0, 60, pitch)])
        page.wait(3000)
        expect((len(page.starts()), len(set(page.starts()))), (40, 1))


def test_no_song_clips(browser):
    chords = [([36] * 8, 1), (range(21, 109), 1), ([96] * 1000, 1), ([38] * 1000, 10)]
    for pitches, channel in chords:
        with open_page(browser, latency=10) as page:
            notes = [midi.note(at, at + 60, it, 127, channel) for at in [0, 360] for it in pitches]
            play_song(page, [event for note in notes for event in note])
            page.wait(1900)

            # One note alone reaches about 0.12.
            expect((pitches[0], 0.3 < page.peak() < 1), (pitches[0], True))


def test_stop_silences_a_song_and_it_can_be_played_again(browser):
    with open_page(browser, latency=10) as page:
        play_song(page, midi.note(0, 480, 60))
        page.wait(500)
        page.press("Stop")
        stopped = page.now()
        page.wait(1000)
        page.press("Play")
        page.wait(500)
        expect((page.peak(stopped + 200, stopped + 1000) < 0.001, len(page.heard())), (True, 2))


def test_the_device_works_on_no_note_of_any_song_once_it_has_died_away(browser):
    for seed, (ms, button) in enumerate([(10_000, "Stop"), (1500, "Stop"), (3000, "Close the song")]):
        draw = random.Random(seed)

        # At 125 beats a minute, a tick is 4 ms. A key dies away in 150 ms, or in 4 s if it's held.
        events, wanted = midi.tempo(0, 480_000), []
        for pitch, start in enumerate([0] + sorted(draw.sample(range(1, 1400), 100))):
            length, is_drum = draw.choice([0, 5, 110, 900, 1500]), draw.random() < 0.2
            events += midi.note(start, start + length, pitch, channel=10 if is_drum else 1)
            wanted.append(4 * start + (400 if is_drum else min(4 * length + 150, 4000)))

        with open_page(browser, latency=10) as page:
            page.press("On her own")
            play_song(page, events, end=9600)
            page.wait(ms)
            page.press(button)
            spans, silent_at = page.spans(), page.now() + 10 + 150
            expect(len(spans) > 10, True)
            began = spans[0][0]
            wanted = [min(end, silent_at - began) for end in wanted[: len(spans)]]
            expect_times([end - began for _, end in spans], wanted)


def test_a_song_keeps_time_through_a_stall_and_goes_on_after_a_long_one(browser):
    for stall, wanted in [(1000, [0, 1500, 2000]), (60_000, [0, 60_500, 61_000])]:
        with open_page(browser, latency=10) as page:
            page.press("On her own")
            play_song(page, short_notes([0, 120, 240, 360]))
            page.wait(300)
            page.stall(stall)
            page.wait(1000)
            starts = page.starts()
            expect_times([time - starts[0] for time in starts], wanted)


def start_the_click(page):
    """Returns when the first bar begins, for someone who is listening. A step is 300 ms."""
    earlier_sounds = len(page.starts())
    page.press("Tap your own")
    page.press("Brisk 100")
    page.press("Start the click")
    page.wait(1500)
    return page.starts()[earlier_sounds] + 8 * 300


def test_the_click_is_heard_evenly(browser):
    with open_page(browser, latency=40) as page:
        first_bar = start_the_click(page)
        page.wait(13_000)
        expect_times([time - first_bar for time in page.heard()], list(range(-2400, 9600, 600)))


def test_a_click_is_left_out_if_a_stall_would_make_it_late(browser):
    with open_page(browser, latency=300) as page:
        first_bar = start_the_click(page)

        # This takes in the third click, and ends too near to the fourth for this device.
        page.stall(1000)
        page.wait(13_000)
        clicks = [time for time in range(-2400, 9600, 600) if time not in [-1200, -600]]
        expect_times([time - first_bar for time in page.heard()], clicks)


def test_a_slow_speaker_and_a_busy_page_make_up_no_delay_and_no_lean(browser):
    for kind, latency in [("key", 10), ("pointer", 250)]:
        with open_page(browser, latency=latency) as page:
            first_bar = start_the_click(page)

            # Each tap is 30 ms after what's heard, and each "&" 75 ms later still. The page is
            # slow to handle the taps on beats 2 and 4.
            for step in range(32):
                at = first_bar + step * 300 + 30 + step % 2 * 75
                page.tap(kind, at, 55 if step % 4 == 2 else 0)
            page.wait(2000)
            expect(page.texts("dialog dd"), ["32 of 32", "30 ms late"])
            expect(page.texts("dialog .figure"), ["0", "+75"] * 4)

            # There are 20 clicks, and only a quick speaker echoes the taps.
            expect(len(page.starts()), 20 + 32 if latency == 10 else 20)


def test_headphones_that_are_put_on_before_a_take_make_up_no_delay(browser):
    with open_page(browser, latency=10) as page:
        page.press("Play")
        page.wait(1000)
        page.change({"latency": 180})
        first_bar = start_the_click(page)
        for step in range(32):
            page.tap("key", first_bar + step * 300 + 30, 0)
        page.wait(2000)
        expect(page.texts("dialog dd"), ["32 of 32", "30 ms late"])


if __name__ == "__main__":
    sys.exit(harness.run_tests(globals()))
