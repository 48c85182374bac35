#!/usr/bin/env -S python3 -B
"""Asks the built page for a link in a Chromium that refuses the clipboard, as no page test can."""
import os
import unittest

from chromium import open_browser

THREE = "/#1:0,3:2/.,0,.,2,.,4,.,./major/130/every_note/any"

# Gives the notices that show just after the press, and those that show eleven seconds later.
COPY_AND_WAIT = """(async () => {
  const sleep = ms => new Promise(resolve => setTimeout(resolve, ms));
  const notices = () =>
    [...document.querySelectorAll(".toast")].map(it => it.textContent.replace("×", "").trim());

  // The page takes a link out of the address once it has opened it.
  while (location.hash) await sleep(20);
  document.querySelector("[aria-label='Copy a link']").click();
  while (notices().length === 0) await sleep(20);
  const first = notices();
  await sleep(11_000);
  return [first, notices()];
})()"""


class RefusedClipboard(unittest.TestCase):
    def test_a_notice_gives_the_link_and_stays(self):
        with open_browser(os.environ["SITE"], time_limit=120) as browser:
            # This refuses every permission that it doesn't list.
            browser.call("Browser.grantPermissions", origin=browser.origin, permissions=[])
            first, later = browser.run(THREE, COPY_AND_WAIT)

        notice = f"This browser wouldn't copy the link, so here it is: {browser.origin}{THREE}"
        self.assertEqual(first, [notice])
        self.assertEqual(later, [notice])


unittest.main()
