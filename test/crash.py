#!/usr/bin/env -S python3 -B
"""A change that's two seconds old outlasts a killed browser."""
import time

from support.chromium import Browser, expect_soon, serve

address = serve()


def pin(browser, words):
    browser.click_on("""return document.querySelector("#desktop [data-element$='Hero photo']")""")
    browser.type(words)
    browser.click("Pin remark")


def crash_and_reopen(browser):
    time.sleep(2)
    browser.kill()
    browser.start()
    browser.visit(address)


with Browser() as browser:
    browser.visit(address)
    for words in ["One", "Two", "Three"]:
        pin(browser, words)
        time.sleep(3)
    browser.click("Resolve 1 for phone")
    crash_and_reopen(browser)
    words = ":is(#remark-12, #remark-13, #remark-14, #remark-15) .words"
    expect_soon(lambda: browser.texts(words), ["One", "Two", "Three"])
    expect_soon(lambda: browser.texts(".resolver [aria-pressed=true]"), ["Phone"])
    assert browser.texts("#remark-1 .resolver [aria-pressed=true]") == ["Phone"]
    pin(browser, "Four")
    assert browser.texts("#remark-15 .words") == ["Four"]

# Each of these starts from the review that the crash before it left.
every_kind_of_change = [
    ["Edit 3", "Shows on phone", "Save"],
    ["Delete 4"],
    ["Delete 5", "Resolve 1 for tablet", "Undo"],
    ["Change list", "Choose 1", "Choose 6", "Join", "Save"],
    ["Change list", "Renumber"],
    ["More", "Start an empty review", "Delete them all"],
]


def shared_file(browser):
    """The whole review, as Share would save it."""
    browser.run("URL.createObjectURL = file => (window.saved = file, '#')")
    for name in ["Share", "Save the review to a file", "Done"]:
        browser.click(name)
    return browser.run("window.saved.text()")


with Browser() as browser:
    browser.visit(address)
    for presses in every_kind_of_change:
        before = shared_file(browser)
        for name in presses:
            browser.click(name)
        after = shared_file(browser)
        assert after != before, f"{presses} changed nothing"
        crash_and_reopen(browser)
        expect_soon(lambda: shared_file(browser), after)
