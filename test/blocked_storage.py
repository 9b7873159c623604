#!/usr/bin/env python3
"""With storage blocked, the page says that a change isn't saved, and a copy still keeps the gym.

A page test can fill the storage but not block it, so this sets Chromium's own preference.
"""
import json
import pathlib
import tempfile
import time

from support.chromium import Browser, serve_site

BLOCKING = {"profile": {"default_content_setting_values": {"cookies": 2}}}
IS_WARNING = "document.body.innerText.includes('Not saved on this device')"


def add_set(browser):
    browser.click(".intro button:first-child")  # Add a set.
    for field, text in [("input[autofocus]", "Slopers"), ("input[inputmode]", "13")]:
        browser.wait_for(f"document.querySelector('dialog {field}').focus(), true", True)
        browser.call("Input.insertText", text=text)
    for button in ["[name=color]", "[name=answer-surface]", ".primary"]:
        browser.click(f"dialog {button}")
    browser.wait_for("document.querySelectorAll('.set').length", 13)


def saved_copy(browser, folder):
    browser.call("Page.setDownloadBehavior", behavior="allow", downloadPath=str(folder))
    browser.click(".buttons button:first-child")  # Save a copy.
    for _ in range(200):
        if (folder / "gym.json").exists() and (text := (folder / "gym.json").read_text()):
            return json.loads(text)
        time.sleep(0.1)
    raise AssertionError("no copy was saved")


address = serve_site()
for is_blocked in [True, False]:
    with tempfile.TemporaryDirectory(ignore_cleanup_errors=True) as profile:
        folder = pathlib.Path(profile, "Default")
        folder.mkdir()
        (folder / "Preferences").write_text(json.dumps(BLOCKING if is_blocked else {}))
        with Browser(profile, address) as browser:
            browser.open_screen("Wall")
            browser.click(".intro > button")  # Edit the gym.
            assert not browser.evaluate(IS_WARNING)
            add_set(browser)
            assert len(saved_copy(browser, folder)["sets"]) == 13
            assert browser.evaluate(IS_WARNING) == is_blocked
