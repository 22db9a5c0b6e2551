"""What the scripts share: a page to call into, and a way to run their tests."""
import contextlib
import json
import os
import pathlib

from . import chromium

HERE = pathlib.Path(__file__).parent


class Page:
    """Each method calls the function of that name in a driver: rig, stopwatch or visitor."""

    def __init__(self, run, driver):
        self.run, self.driver = run, driver

    def __getattr__(self, name):
        return lambda *arguments: self.run(f"{self.driver}.{name}(...{json.dumps(arguments)})")


@contextlib.contextmanager
def open_page(browser, driver, visitor=None, address="", first_script=""):
    """Opens the page in a new tab. With no `visitor`, its storage is empty and its own."""
    scripts = [first_script] + [(HERE / f"{name}.js").read_text() for name in ["controls", driver]]
    with contextlib.nullcontext(visitor) if visitor else browser.visitor() as owner:
        with browser.tab(owner, ";\n".join(scripts), address) as run:
            yield Page(run, driver)


def expect_no_problems(problems):
    """Goes through them all before it fails, so that one doesn't hide the next."""
    if found := list(problems):
        raise AssertionError("\n  ".join(found))


def run_tests(names, time_limit=240):
    """Runs each of a script's `test_` functions on the built site, and gives the exit code."""
    if not chromium.find():
        pathlib.Path(os.environ["SKIP_FILE"]).write_text("Chromium wasn't found.")
        return 0

    failures = 0
    with chromium.showing(os.environ["SITE"], time_limit) as browser:
        for name, test in names.items():
            if name.startswith("test_"):
                try:
                    test(browser)
                except AssertionError as problem:
                    failures += 1
                    print(f"FAILED {name}: {problem}")
    return 1 if failures else 0
