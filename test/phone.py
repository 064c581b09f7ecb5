#!/usr/bin/env -S python3 -B
"""On a touch phone with animations on, the page fits the screen and no tap is lost."""
import time

from chromium import button, open_tab

PAGE_WIDTH = "Math.max(innerWidth, document.documentElement.scrollWidth)"


def one_tap_deals_case_2(tab, width, height, pick):
    tab.load(width, height, is_phone=True)
    tab.run(f"""
      var widest = 0;
      (function measure() {{
        widest = Math.max(widest, {PAGE_WIDTH});
        requestAnimationFrame(measure);
      }})();
      {button(pick)}.scrollIntoView({{ block: 'center' }})""")
    tab.tap(pick)
    tab.wait_for("document.querySelector('.verdict')")
    time.sleep(2)
    widest = tab.run("widest")
    assert widest == width, f"after {pick}, the page was {widest} wide on a screen of {width}"
    tab.tap("Next case")
    tab.wait_for("document.querySelector('.prompt .eyebrow').textContent.startsWith('Case 2 ')")


with open_tab() as tab:
    for size in [(390, 844), (360, 740), (412, 915)]:
        for pick in ["$1.84", "$1.87", "$1.96"]:
            one_tap_deals_case_2(tab, *size, pick)
