#!/usr/bin/env -S python3 -B
"""With forced colors, the page still shows an analyst's run and their mistake."""
import json

from chromium import button, open_tab

# How an element is painted, leaving out its place and its words.
LOOK = """element => {
  const style = getComputedStyle(element), paper = getComputedStyle(document.body).backgroundColor;
  const fill = style.backgroundColor;
  return JSON.stringify({
    is_filled: fill != paper && !fill.endsWith(', 0)'),
    has_icon: element.querySelector('svg') != null,
    weight: style.fontWeight,
    lines: [style.textDecorationLine, style.borderStyle, style.outlineStyle],
  });
}"""


def click(tab, label):
    tab.run(f"{button(label)}.click()")
    tab.run("new Promise(requestAnimationFrame)")
    tab.run("document.getAnimations().forEach(it => it.finish())")


def looks(tab, selector):
    return tab.run(f"[...document.querySelectorAll({json.dumps(selector)})].map({LOOK})")


def filled(tab, selector):
    return [json.loads(look)["is_filled"] for look in looks(tab, selector)]


def an_earned_dot_is_filled(tab, **media):
    tab.load(1280, 800, **media)
    click(tab, "$1.85")
    assert filled(tab, ".tracker li:nth-child(3) .pips span") == [True, False, False]
    click(tab, "Your habits")
    assert filled(tab, ".habit:nth-child(3) .pips span") == [True, False, False]


def a_wrong_pick_is_told_from_the_right_value(tab, **media):
    tab.load(1280, 800, **media)
    click(tab, "$1.87")
    right, revision, wrong, *others = looks(tab, ".flag")
    assert len(others) == 3 and right != wrong and not {right, wrong} & {revision, *others}


with open_tab() as tab:
    for scheme in ["light", "dark"]:
        for check in [an_earned_dot_is_filled, a_wrong_pick_is_told_from_the_right_value]:
            check(tab, forced_colors="active", prefers_color_scheme=scheme)
