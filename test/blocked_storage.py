#!/usr/bin/env -S python3 -B
"""In a browser that lets no site store anything, changes take effect under the one warning."""
import json
import tempfile
from pathlib import Path

from chromium import Browser, Tab, serve_site

WARNING = "Your latest changes aren't saved on this device, and will be lost if you reload or leave."
BLOCK_SITE_DATA = {"profile": {"default_content_setting_values": {"cookies": 2}}}


def shown(tab):
    return tab.texts(".summary .count"), [text for text in tab.texts("[role=alert]") if text]


with tempfile.TemporaryDirectory(ignore_cleanup_errors=True) as profile:
    Path(profile, "Default").mkdir()
    Path(profile, "Default", "Preferences").write_text(json.dumps(BLOCK_SITE_DATA))
    with Browser(profile) as browser:
        tab = Tab(browser)
        tab.visit(serve_site())
        assert shown(tab) == (["962", "557", "383"], []), shown(tab)
        tab.click("Use: Leave 20 hours between marketing emails")
        assert shown(tab) == (["1,120", "404", "378"], [WARNING]), shown(tab)
        tab.click("Use: Send at most 4 marketing emails in any 7 days")
        assert shown(tab) == (["1,782", "50", "70"], [WARNING]), shown(tab)
