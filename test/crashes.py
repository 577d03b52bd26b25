#!/usr/bin/env -S python3 -B
"""A change that was saved two seconds before the browser is killed is there at the next start."""
import contextlib
import tempfile
import time
from concurrent.futures import ThreadPoolExecutor

from chromium import Browser, Tab, serve_site, wait_for

GAP_SWITCH = "Use: Leave 20 hours between marketing emails"

address = serve_site()


def new_profile():
    return tempfile.TemporaryDirectory(ignore_cleanup_errors=True)


@contextlib.contextmanager
def until_a_crash(profile):
    """Opens the page, and kills the browser two seconds after the last step."""
    with Browser(profile) as browser:
        tab = Tab(browser)
        tab.visit(address)
        yield tab
        time.sleep(2)


def expect_soon(tab, selector, texts):
    wait_for(f"{selector} to be {texts}", lambda: tab.texts(selector) == texts, seconds=10)


def check_the_gap():
    with new_profile() as profile:
        with until_a_crash(profile) as tab:
            tab.click(GAP_SWITCH)
        with until_a_crash(profile) as tab:
            expect_soon(tab, ".summary .count", ["1,120", "404", "378"])
            expect_soon(tab, ".off .sentence", ["Leave 20 hours between marketing emails"])


# Each session ends in other clauses than it began with, and the last only looks.
SESSIONS = [
    ["Start from", "House rules", "Replace"],
    ["Add weekly cap", "Save", GAP_SWITCH, "Undo"],
    ["Edit: Leave 20 hours between marketing emails", "Remove", "Undo", "Redo"],
    [],
]


def check_every_session(old_text):
    """Begins with text that an older page left on the disk, and crashes after each session."""
    with new_profile() as profile:
        with Browser(profile) as browser:
            tab = Tab(browser)
            tab.visit(address)
            tab.run(f"localStorage.rulebook = {old_text!r}")
            browser.quit()

        left = None
        for labels in SESSIONS:
            with until_a_crash(profile) as tab:
                if left:
                    expect_soon(tab, ".clause, .alert", left)
                else:
                    assert len(tab.texts(".clause")) == 1 or tab.texts(".alert")
                for label in labels:
                    if label != "Replace" or tab.texts("dialog"):
                        tab.click(label)
                left = tab.texts(".clause, .alert")


with ThreadPoolExecutor() as pool:
    checks = [
        pool.submit(check_the_gap),
        pool.submit(check_every_session, '{"clauses":[{"id":4,"rule":{"gap":24},"waiver":6}]}'),
        pool.submit(check_every_session, '{"clauses":[{"id":4,"rule":{"gap":0}}]}'),
    ]
faults = [repr(check.exception()) for check in checks if check.exception()]
assert not faults, "\n" + "\n".join(faults)
