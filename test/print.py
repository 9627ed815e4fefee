#!/usr/bin/env -S python3 -B
"""On paper, each heading is on the same page as its first row, and each row is printed once."""
import base64

from support import pdf
from support.chromium import Browser, serve

address = serve()
letter, a4 = (8.5, 11), (8.27, 11.69)


def squeezed(text):
    return "".join(text.split())


def check(browser, paper):
    printed = browser.call("Page.printToPDF", paperWidth=paper[0], paperHeight=paper[1])
    pages = [squeezed(page) for page in pdf.pages(base64.b64decode(printed["data"]))]

    def page_of(words):
        start = squeezed(words)[:30]
        assert "".join(pages).count(start) == 1, f"on {paper}, {start} isn't printed just once"
        return next(page for page in pages if start in page)

    for words in browser.texts(".words"):
        page_of(words)
    for place, heading in enumerate(browser.texts("section > div"), 1):
        first_row = browser.texts(f"section:nth-of-type({place}) .words")[0]
        assert squeezed(heading) in page_of(first_row), f"on {paper}, {heading} is parted from its row"


def check_every_paper(browser):
    """The heights bring the end of a page to each place in the list."""
    for paper in [letter, a4] + [(8.5, 5 + step / 4) for step in range(24)]:
        check(browser, paper)


def retype(browser, text):
    browser.run("document.activeElement.select()")
    browser.type(text)
    browser.click("Save")


with Browser() as browser:
    browser.visit(address)
    browser.click("Change list")
    assert len(browser.texts("section h3")) == 8 and len(browser.texts(".words")) == 11
    check_every_paper(browser)

    browser.click("Desktop")
    check_every_paper(browser)

    for name in ["All widths", "Choose 5", "Choose 7", "Join"]:
        browser.click(name)
    retype(browser, "Cards")
    assert browser.texts(".joined h4") == ["Cards"]
    check_every_paper(browser)

    # A first row may nearly fill a page, or be longer than one, whether it's joined or not.
    for lines in [30, 80]:
        browser.click("Home")
        for number in [4, 5]:
            browser.click(f"Edit {number}")
            retype(browser, "\n".join(f"Line {line} of remark {number}" for line in range(lines)))
        browser.click("Change list")
        check_every_paper(browser)
