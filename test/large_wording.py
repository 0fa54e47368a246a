#!/usr/bin/env python3
"""Runs the built program with --wording on a large law that marks no scopes and no references."""
import re
import sys

from program import act, on_one_line, run

count = int(sys.argv[1]) if len(sys.argv) > 1 else 3000


def section(n):
    items = "".join(
        f"<paragraph><num>({letter})</num><content><p>item{n}{letter}. A person within paragraph (a) "
        "during the relevant period must give notice under section 7 of the Rates Act."
        "</p></content></paragraph>"
        for letter in "abcdefgh"
    )
    return (
        f"<section><num>{n}</num><subsection><num>(1)</num><intro><p>Subject to subsection (1) of "
        f"section {(n + 1) % count}:</p></intro>{items}</subsection><subsection><num>(2)</num>"
        "<content><p>In this section, <def>relevant period</def> means a week.</p></content>"
        "</subsection></section>"
    )


law = act("".join(map(section, range(count))))
for depth, quoted in [(2, 3), (count, count)]:
    output = on_one_line(run(law, "0", "--wording", "--depth", depth))
    packet, _, others = output.partition(" Other references to this provision ")
    last = f"- “subsection (1) of section 0”, in section {count - 1}(1) (read from its wording)."
    assert others == ("" if quoted == count else last)
    items = re.findall(r"item\d+[a-h]\.", packet)
    assert len(items) == len(set(items)) == quoted * 8
    assert packet.count("(read from its wording)") == quoted
    assert packet.count("only for section") == count - quoted
    assert packet.count("it may be in another law") == quoted * 8
