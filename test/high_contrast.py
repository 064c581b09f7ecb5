#!/usr/bin/env -S python3 -B
"""With forced colors, the page still shows an analyst's run and their mistake."""
import json

from chromium import button, open_tab

# How an element is painted, leaving out its place and its words.
LOOK = """element => {
  const style = getComputedStyle(element), paper = getComputedStyle(document.body).backgroundColor;
  const fill = style.backgroundColor;
  return JSON.stringify({
    is_filled: fill != paper && !fill.startsWith('rgba'),
    has_icon: element.querySelector('svg') != null,
    weight: style.fontWeight,
    lines: [style.textDecorationLine, style.borderStyle, style.outlineStyle],
  });
}"""


def step(tab, script):
    tab.run(script)
    tab.run("new Promise(requestAnimationFrame)")
    tab.run("document.getAnimations().forEach(it => it.finish())")


def click(tab, label):
    step(tab, f"{button(label)}.click()")


def looks(tab, selector):
    return tab.run(f"[...document.querySelectorAll({json.dumps(selector)})].map({LOOK})")


def filled(tab, selector):
    return [json.loads(look)["is_filled"] for look in looks(tab, selector)]


def an_earned_dot_is_filled(tab, **media):
    tab.load(1280, 800, **media)
    click(tab, "$1.85")
    assert filled(tab, ".tracker li:nth-child(3) .pips span") == [True, False, False]
    click(tab, "Your habits")
    assert filled(tab, ".habit:nth-child(3) .pips span") == [True, False, False]


def a_wrong_pick_is_told_from_the_right_value(tab, **media):
    tab.load(1280, 800, **media)
    click(tab, "$1.87")
    right, revision, wrong, *others = looks(tab, ".flag")
    assert len(others) == 3 and right != wrong and not {right, wrong} & {revision, *others}


def expect_nothing_told_by_color_alone(tab, is_forced):
    """Marks that mean different things look different, and no shape is lost with its color."""
    for mark in [".flag", ".release"]:
        # A release's look is its label's.
        label = " > span" if mark == ".release" else ""
        wrong, known, neither = (
            set(looks(tab, mark + state + label))
            for state in [".picked", ".known:not(.picked)", ":not(.picked, .known)"])
        assert not wrong & (known | neither), f"a wrong pick's {mark} looks like another"
        assert not (is_forced and known & neither), f"a known {mark} looks like another"

    assert all(filled(tab, ".pips .filled")) and not any(filled(tab, ".pips :not(.filled)"))
    for look in map(json.loads, looks(tab, ".period, .session, .covered")):
        assert look["is_filled"] or set(look["lines"]) != {"none"}, "a bar can't be seen"

    keys = tab.run("""[...document.querySelectorAll('.reading')]
      .map(it => getComputedStyle(it).borderLeftColor)""")
    assert len(set(keys)) == len(keys), "two of the chart's keys look the same"


def every_screen_can_be_read(tab, forced_colors, **media):
    def look_after(script):
        step(tab, script)
        expect_nothing_told_by_color_alone(tab, forced_colors == "active")

    tab.load(1280, 800, save="passed_ahead.json", forced_colors=forced_colors, **media)
    for turn in range(30):
        look_after("document.querySelector('#next').click()")
        look_after(f"document.querySelectorAll('.pick')[{turn % 10}].click()")
        look_after("""for (const slider of document.querySelectorAll('[aria-label="Time of day"]')) {
          slider.value = slider.max;
          slider.dispatchEvent(new Event('input', { bubbles: true }));
        }""")

    for label in ["Why it matters", "Your habits", "Review case 44", "Close", "Audit"]:
        look_after(f"{button(label)}.click()")

    # Each row is given a different record, and all six timelines are opened.
    step(tab, """document.querySelectorAll('select').forEach((select, row) => {
      select.value = row + 1;
      select.dispatchEvent(new Event('change', { bubbles: true }));
    })""")
    step(tab, "document.querySelector('[type=radio]').click()")
    for label in ["Hand in", *(f"Timeline for row {row}" for row in range(1, 7))]:
        look_after(f"{button(label)}.click()")
    assert looks(tab, ".marked .picked") and looks(tab, ".marked .release")


with open_tab() as tab:
    every_screen_can_be_read(tab, forced_colors="none")
    for scheme in ["light", "dark"]:
        for check in [an_earned_dot_is_filled, a_wrong_pick_is_told_from_the_right_value,
                      every_screen_can_be_read]:
            check(tab, forced_colors="active", prefers_color_scheme=scheme)
