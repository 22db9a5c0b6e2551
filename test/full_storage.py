#!/usr/bin/env python3
"""Opens links in the built page, in Chromium, while the site's storage is nearly full.

The tests in site/src can only have every save fail or none. Here a small one can still fit.
"""
import base64
import contextlib
import json
import random
import sys

sys.dont_write_bytecode = True
from rig import harness


@contextlib.contextmanager
def open_tab(browser, visitor, address="", first_script=""):
    with harness.open_page(browser, "visitor", visitor, address, first_script) as tab:
        tab.ready()
        yield tab


def link_to(shoes=(), **dance):
    parcel = json.dumps({"dance": dance, "shoes": shoes}).encode()
    return "#dance=" + base64.urlsafe_b64encode(parcel).decode().rstrip("=")


def test_a_link_does_not_cost_someone_their_march(browser):
    link = link_to(lead="aunt-rosa")
    for room, is_new_tab in [(100, True)] + [(room, False) for room in [0, 100, 200, 250, 300, 400]]:
        with browser.visitor() as visitor:
            with open_tab(browser, visitor) as tab:
                tab.press("March")
                tab.leaveRoom(room)
                if is_new_tab:
                    with open_tab(browser, visitor, link):
                        pass
                else:
                    tab.follow(link)

            with open_tab(browser, visitor) as tab:
                is_back = tab.isOn("March") or (tab.press("Back to mine") and tab.isOn("March"))
                assert is_back, f"March is gone, with room for {room}"


def saved_tempos(tab):
    """Each dance is known by its tempo. The first is that of the one which a visit would show."""
    dances = [tab.stored("dance") or {"tempo": 120}] + (tab.stored("shelf") or {}).get("dances", [])
    return [dance["tempo"] for dance in dances]


def own(tempos):
    """A link's dance is slower than the page's first, and one that someone wrote is faster."""
    return {tempo for tempo in tempos if tempo > 120}


def follow_a_link(tab, tempo, draw):
    """Checks that the page says what became of the link, and of the dance that was showing."""
    before = tab.tempo()
    pattern = {"rows": [draw.choice([0, 99, 65535])] * 6}
    tab.follow(link_to(tempo=tempo, pattern=pattern))
    news, saved = tab.news(), saved_tempos(tab)
    if "wasn’t opened" in news:
        assert tab.tempo() == before and "sent you" not in news, f"it wasn't refused: {news}"
        return

    assert tab.tempo() == tempo and "sent you" in news, f"it wasn't opened: {news}"
    assert ("unsaved" in news) == (saved[0] != tempo), f"{saved} are saved, and it says: {news}"
    if "brings back your own." in news:
        assert own([before]) <= own(saved), f"{before} isn't saved, and it says: {news}"


def go_back(tab):
    before = tab.tempo()
    if tab.press("Back to mine") and "can’t" in tab.news():
        assert tab.tempo() == before, "it says that it can't go back, and did"


def test_whatever_room_there_is_no_link_and_no_going_back_loses_a_saved_dance(browser):
    for seed in range(12):
        draw = random.Random(seed)
        with browser.visitor() as visitor:
            for visit in range(3):
                with open_tab(browser, visitor) as tab:
                    for turn in range(12 * visit, 12 * visit + 12):
                        move = draw.choice(["write", "link", "back", "room"])
                        before = own(saved_tempos(tab))
                        if move == "write":
                            tab.setTempo(121 + turn)
                            tab.press(draw.choice(["March", "Boogie", "Clear", "Aunt Rosa"]))
                            continue
                        elif move == "room":
                            tab.leaveRoom(draw.choice([0, draw.randrange(30), draw.randrange(400)]))
                        elif move == "link":
                            follow_a_link(tab, 60 + turn, draw)
                        else:
                            go_back(tab)

                        lost = before - own(saved_tempos(tab))
                        assert not lost, f"seed {seed}, turn {turn}: '{move}' lost {lost}"

            # Once there's room again, all that's saved can be had back.
            with open_tab(browser, visitor) as tab:
                tab.freeRoom()
                saved, shown = saved_tempos(tab), [tab.tempo()]
                for _ in saved:
                    go_back(tab)
                    shown.append(tab.tempo())
                assert own(saved) == own(shown), f"seed {seed}: {saved} are saved, {shown} shown"


def test_going_back_is_undone_if_the_dance_that_comes_back_cannot_be_saved(browser):
    with browser.visitor() as visitor, open_tab(browser, visitor) as tab:
        tab.press("Boogie")
        tab.setTempo(130)
        tab.follow(link_to(tempo=60, pattern={"rows": [0] * 6}))
        tab.setTempo(61)
        tab.leaveRoom(0)
        tab.press("March")

        # The last two dances would both fit on the shelf, but the first not where they were.
        tab.press("Back to mine")
        assert "can’t go back" in tab.news() and tab.isOn("March"), "it went back"
        assert saved_tempos(tab) == [61, 130], f"{saved_tempos(tab)} are saved"


def test_a_link_whose_shoes_do_not_fit_is_open_unsaved_and_leaves_its_dance(browser):
    swing = [step * 300 + 30 + step % 2 * 75 for step in range(32)]
    tapped = {"pace": "brisk", "taps": sorted(swing * 10)}
    nana = {"id": "nana", "name": "Nana", "leather": "gold", "tapped": tapped}
    with browser.visitor() as visitor:
        with open_tab(browser, visitor) as tab:
            tab.leaveRoom(600)
            tab.follow(link_to(shoes=[nana], tempo=60, lead="nana"))
            assert tab.isOn("Nana"), "she isn't on Nana's shoes"
            assert "is open unsaved" in tab.news(), "it doesn't say that it's unsaved"

        with open_tab(browser, visitor) as tab:
            assert tab.tempo() == 60 and tab.isOn("Grandfather"), "the next visit has another dance"


def test_links_open_where_the_browser_allows_no_storage(browser):
    refusal = "Object.defineProperty(window, 'localStorage', { get() { throw new Error() } });"
    with browser.visitor() as visitor, open_tab(browser, visitor, "", refusal) as tab:
        tab.setTempo(130)
        tab.follow(link_to(tempo=60))
        news = tab.news()
        assert tab.tempo() == 60 and "unsaved" in news and "your own." not in news, news
        assert tab.press("Back to mine") and tab.tempo() == 130 and not tab.press("Back to mine")


if __name__ == "__main__":
    sys.exit(harness.run_tests(globals()))
