#!/usr/bin/env python3
"""Runs the built program on a law whose definitions list thousands of sections as their scopes."""
from program import act, run

count = 3000


def definers(*scopes):
    """Which of the definitions with these scopes are quoted for section 6."""
    sections = [f"<section eId='s{n}'><p>{'a day, ' * 4}</p></section>" for n in range(count)]
    for at, scope in enumerate(scopes):
        hrefs = " ".join(f"#s{n}" for n in scope)
        sections.append(f"<section><p><def scope='{hrefs}'>day</def> is meaning{at}</p></section>")

    packet = run(act("".join(sections)), "s6", timeout=20)
    return [at for at in range(len(scopes)) if f"meaning{at}" in packet]


assert definers(range(count)) == [0]
assert definers(range(count), range(0, count, 2)) == [1]
assert definers(reversed(range(0, count, 2)), reversed(range(count))) == [0]
assert definers(range(count - 1), range(1, count)) == [0, 1]
