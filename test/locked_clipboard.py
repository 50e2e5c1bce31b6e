#!/usr/bin/env python3
"""The page says so when the browser refuses to copy a score."""
from support.chromium import open_site

with open_site() as tab:
    tab.call("Browser.setPermission", permission={"name": "clipboard-write"}, setting="denied")
    tab.click("Show a route")
    tab.type_die("YOPLUG")
    tab.click("Roll the sketch")
    tab.wait_for('document.querySelector(".result")')
    tab.click("Share")
    tab.wait_for('document.body.innerText.includes("This browser wouldn’t copy your score.")')
