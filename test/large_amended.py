#!/usr/bin/env python3
"""Runs the built program on very many repeals, descriptions, introductions and lists of exceptions."""
import sys

from program import act, run

count = int(sys.argv[1]) if len(sys.argv) > 1 else 5000


def packet(name, *sections):
    body = "".join(f"<section><num>{n}</num>{inside}</section>" for n, inside in enumerate(sections, 1))
    return " ".join(word for word in run(act(body), name, "--wording").split() if word != ">")


sentence = "section <span status='removed'>2</span>3, " * count
printed = packet("1", f"<p>{sentence}</p>", "Two.", "Three.")
assert printed.count("[repealed: 2]3") == count and "Three." in printed and "Two." not in printed

description = "(late fees " * count + ")" * count
unclosed = "section 2 (late fees " * count
printed = packet("1", f"<p>sections 2 {description} – 4; {unclosed}</p>", "Two.", "Three.", "Four.")
assert "Three." in printed

items = "".join(f"<point><num>({n})</num>item;</point>" for n in range(count))
conditions = "<li>condition,</li>" * count
printed = packet(f"1({count - 1})", f"<intro><ul>{conditions}</ul></intro><level>Nobody may—</level>{items}")
assert printed.count("condition,") == count and "Nobody may—" in printed and printed.count("item;") == 1

definitions = "".join(
    f"<blockList><listIntroduction><def>term{n}</def> means—</listIntroduction><item>a house,</item></blockList>"
    f"<blockList><listIntroduction>but not—</listIntroduction><item>hotel{n};</item></blockList>"
    for n in range(count)
)
printed = packet("1", "term0", definitions)
assert printed.count("hotel") == printed.count("hotel0;") == 1
