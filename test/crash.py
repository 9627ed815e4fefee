#!/usr/bin/env -S python3 -B
"""A change that's two seconds old outlasts a killed browser."""
import time

from support.chromium import Browser, expect_soon, serve

address = serve()


def pin(browser, words):
    photo = browser.run("""
      document.querySelector("#desktop [data-element$='Hero photo']").getBoundingClientRect().toJSON()
    """)
    for kind in ["mousePressed", "mouseReleased"]:
        point = {"x": photo["x"] + 10, "y": photo["y"] + 10}
        browser.call("Input.dispatchMouseEvent", type=kind, button="left", clickCount=1, **point)
    browser.settle()
    browser.type(words)
    browser.click("Pin remark")


def crash_and_reopen(browser):
    time.sleep(2)
    browser.kill()
    browser.start()
    browser.visit(address)


with Browser() as browser:
    browser.visit(address)
    for words in ["One", "Two", "Three"]:
        pin(browser, words)
        time.sleep(3)
    browser.click("Resolve 1 for phone")
    crash_and_reopen(browser)
    words = ":is(#remark-12, #remark-13, #remark-14, #remark-15) .words"
    expect_soon(lambda: browser.texts(words), ["One", "Two", "Three"])
    expect_soon(lambda: browser.texts(".resolver [aria-pressed=true]"), ["Phone"])
    assert browser.texts("#remark-1 .resolver [aria-pressed=true]") == ["Phone"]
    pin(browser, "Four")
    assert browser.texts("#remark-15 .words") == ["Four"]
