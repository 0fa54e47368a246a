#!/usr/bin/env python3
"""Runs the built program on a large law in which every item refers to the requested section."""
import sys

from program import act, on_one_line, run

count = int(sys.argv[1]) if len(sys.argv) > 1 else 3000
letters = "abcdefgh"


def section(n):
    items = "".join(
        f"<paragraph><num>({letter})</num><content><p>Despite <ref href='#s0'>that rule</ref>, a "
        "notice under section 0 is given in writing.</p></content></paragraph>"
        for letter in letters
    )
    return f"<section eId='s{n}'><num>{n}</num><heading>Topic {n}</heading>{items}</section>"


law = act("".join(map(section, range(count))))
marked, worded = ("that rule", ""), ("section 0", " (read from its wording)")
for options, references in [([], [marked]), (["--wording"], [marked, worded])]:
    _, entries = run(law, "0", *options).split("\nOther references to this provision\n")
    assert on_one_line(entries) == " ".join(
        f"- “{words}”, in section {n}({letter}), under “Topic {n}”{source}."
        for n in range(1, count)
        for letter in letters
        for words, source in references
    )

# A provision with no number is slow to cite, so that mustn't be done for each of its references.
lines = "".join(f"<p><ref href='#s0'>line {n}</ref></p>" for n in range(count * 30))
law = act(section(0), after_body=f"<attachment eId='forms'>{lines}</attachment>")
output = run(law, "0", timeout=40)
assert output.endswith("".join(f"- “line {n}”, in forms.\n" for n in range(count * 30)))
