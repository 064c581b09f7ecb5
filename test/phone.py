#!/usr/bin/env -S python3 -B
"""On a touch phone with animations on, the page fits the screen and no tap is lost."""
import functools
import time

from chromium import button, open_tab

PAGE_WIDTH = "Math.max(innerWidth, document.documentElement.scrollWidth)"


def one_tap_deals_case_2(tab, width, height, pick):
    tab.load(width, height, is_phone=True)
    tab.run(f"""
      var widest = 0;
      (function measure() {{
        widest = Math.max(widest, {PAGE_WIDTH});
        requestAnimationFrame(measure);
      }})();
      {button(pick)}.scrollIntoView({{ block: 'center' }})""")
    tab.tap(pick)
    tab.wait_for("document.querySelector('.verdict')")
    time.sleep(2)
    widest = tab.run("widest")
    assert widest == width, f"after {pick}, the page was {widest} wide on a screen of {width}"
    tab.tap("Next case")
    tab.wait_for("document.querySelector('.prompt .eyebrow').textContent.startsWith('Case 2 ')")


def step_and_measure(tab, width, step):
    """Takes a step, and then stops each animation that it began at every tenth of its way."""
    widest = tab.run(f"""(async () => {{
      {step};
      await new Promise(requestAnimationFrame);
      const animations = document.getAnimations(), widths = [];
      for (let tenths = 0; tenths <= 10; tenths++) {{
        for (const it of animations) {{
          it.currentTime = it.effect.getComputedTiming().endTime * tenths / 10;
        }}
        widths.push({PAGE_WIDTH});
      }}
      return Math.max(...widths);
    }})()""")
    assert widest == width, f"the page was {widest} wide on a screen of {width}, after {step}"


def nothing_widens_the_page(tab, width, height, save):
    tab.load(width, height, is_phone=True, save=save)
    step = functools.partial(step_and_measure, tab, width)
    for turn in range(20):
        step("document.querySelector('#next')?.click()")
        step(f"const all = document.querySelectorAll('.pick'); all[{turn} % all.length].click()")
        tab.wait_for("document.querySelector('.verdict')")
        for end in ["min", "max"]:
            step(f"""for (const slider of document.querySelectorAll('[type=range]')) {{
              slider.value = slider.{end};
              slider.dispatchEvent(new Event('input', {{ bubbles: true }}));
            }}""")

    for screen in ["Why it matters", "Audit", "Drill", "Your habits"]:
        step(f"{button(screen)}.click()")
    step("document.querySelector('.history .link').click()")
    tab.wait_for("document.querySelector('dialog .verdict')")


with open_tab() as tab:
    for size in [(320, 568), (390, 844), (740, 360)]:
        for save in [None, "in_tenths.json", "passed_ahead.json"]:
            nothing_widens_the_page(tab, *size, save)

    for size in [(390, 844), (360, 740), (412, 915)]:
        for pick in ["$1.84", "$1.87", "$1.96"]:
            one_tap_deals_case_2(tab, *size, pick)
