#!/usr/bin/env python3
"""Confirmations outlast a browser that's killed, as a flat battery would kill it.

A page test can't do that, so this drives its own Chromium over the DevTools pipe.
"""
import tempfile
import time

from support.chromium import Browser, serve_site

address = serve_site()

with tempfile.TemporaryDirectory(ignore_cleanup_errors=True) as profile:
    with Browser(profile, address) as browser:
        for hold in ["bagel", "titan", "pip"]:
            browser.crate(hold)
        browser.expect_total("3 found + 49 missing = 52 off the wall")
        time.sleep(3)  # Chromium holds plain local storage back for five seconds or more.
    with Browser(profile, address) as browser:
        browser.expect_total("3 found + 49 missing = 52 off the wall")
