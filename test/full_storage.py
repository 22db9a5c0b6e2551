#!/usr/bin/env python3
"""Opens links in the built page, in Chromium, while the site's storage is nearly full.

The tests in site/src can only have every save fail or none. Here a small one can still fit.
"""
import base64
import contextlib
import json
import os
import pathlib
import sys

sys.dont_write_bytecode = True
from rig import chromium

VISITOR = (pathlib.Path(__file__).parent / "rig" / "visitor.js").read_text()


class Tab:
    """Each method calls the function of that name in visitor.js."""

    def __init__(self, run):
        self.run = run

    def __getattr__(self, name):
        return lambda *arguments: self.run(f"visitor.{name}(...{json.dumps(arguments)})")


@contextlib.contextmanager
def open_tab(browser, visitor, address=""):
    with browser.tab(visitor, VISITOR, address) as run:
        tab = Tab(run)
        tab.ready()
        yield tab


def link_to(**dance):
    parcel = json.dumps({"dance": dance, "shoes": []}).encode()
    return "#dance=" + base64.urlsafe_b64encode(parcel).decode().rstrip("=")


def test_a_link_does_not_cost_someone_their_march(browser):
    link = link_to(lead="aunt-rosa")
    for room, is_new_tab in [(100, True)] + [(room, False) for room in [0, 100, 200, 250, 300, 400]]:
        with browser.visitor() as visitor:
            with open_tab(browser, visitor) as tab:
                tab.press("March")
                tab.leaveRoom(room)
                if is_new_tab:
                    with open_tab(browser, visitor, link):
                        pass
                else:
                    tab.follow(link)

            with open_tab(browser, visitor) as tab:
                is_back = tab.isOn("March") or (tab.press("Back to mine") and tab.isOn("March"))
                assert is_back, f"March is gone, with room for {room}"


def main():
    if not chromium.find():
        pathlib.Path(os.environ["SKIP_FILE"]).write_text("Chromium wasn't found.")
        return 0

    failures = 0
    with chromium.showing(os.environ["SITE"], time_limit=240) as browser:
        for name, test in globals().items():
            if name.startswith("test_"):
                try:
                    test(browser)
                except AssertionError as problem:
                    failures += 1
                    print(f"FAILED {name}: {problem}")
    return 1 if failures else 0


if __name__ == "__main__":
    sys.exit(main())
