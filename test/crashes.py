#!/usr/bin/env -S python3 -B
"""A change that was saved two seconds before the browser is killed is there at the next start."""
import contextlib
import tempfile
import time

from chromium import Browser, Tab, serve_site, wait_for

GAP_SWITCH = "Use: Leave 20 hours between marketing emails"

address = serve_site()


def new_profile():
    return tempfile.TemporaryDirectory(ignore_cleanup_errors=True)


@contextlib.contextmanager
def until_a_crash(profile):
    """Opens the page, and kills the browser two seconds after the last step."""
    with Browser(profile) as browser:
        tab = Tab(browser)
        tab.visit(address)
        yield tab
        time.sleep(2)


def expect_soon(tab, selector, texts):
    wait_for(f"{selector} to be {texts}", lambda: tab.texts(selector) == texts, seconds=10)


with new_profile() as profile:
    with until_a_crash(profile) as tab:
        tab.click(GAP_SWITCH)
    with until_a_crash(profile) as tab:
        expect_soon(tab, ".summary .count", ["1,120", "404", "378"])
        expect_soon(tab, ".off .sentence", ["Leave 20 hours between marketing emails"])
