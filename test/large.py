#!/usr/bin/env python3
"""Runs the built program on a law the size of a large code, whose sections form one long chain."""
import re
import sys

from program import act, run

count = int(sys.argv[1]) if len(sys.argv) > 1 else 3000


def section(n):
    items = "".join(
        f"<paragraph><num>({letter})</num><content><p>item{n}{letter}. A person who holds a class "
        f"{n} permit during the relevant period must give notice of it to the office without delay."
        "</p></content></paragraph>"
        for letter in "abcdefgh"
    )
    # Every section has its own "relevant period", and one in ten defines "notice" for the whole law.
    notice = "<p><def>notice</def> means a letter.</p>" if n % 10 == 0 else ""
    return (
        f"<section eId='s{n}'><num>{n}</num><subsection><num>(1)</num><intro><p>Subject to "
        f"<ref href='#s{(n + 1) % count}'>the next section</ref>:</p></intro>{items}</subsection>"
        f"<subsection><num>(2)</num><content><p><def scope='#s{n}'>relevant period</def> means a week."
        f"</p><p><def>class {n} permit</def> means a card.</p>{notice}</content></subsection></section>"
    )


law = act("".join(map(section, range(count))))


def quoted_items(depth):
    return re.findall(r"item\d+[a-h]\.", run(law, "0", "--depth", depth, from_file=True))


assert len(quoted_items(2)) == 3 * 8
everything = quoted_items(count)
assert len(everything) == len(set(everything)) == count * 8
