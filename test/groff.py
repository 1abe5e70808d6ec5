#!/usr/bin/env python3
# Compresses a book that a real typesetter made, with its kerns, ligatures, hyphens and justified
# lines, and compares what was inferred with what groff says about its own font.
import os
import random
import re
import shutil
import string
import subprocess
import sys
from pathlib import Path

NAMED_GLYPHS = {"fi": "ﬁ", "fl": "ﬂ", "hy": "‐"}


def groff(source):
    return subprocess.run(["groff", "-Z", "-Tps"], input=source, text=True, capture_output=True, check=True)


def font_widths():
    chars = [char for char in string.printable[:94] if char != "\\"]
    source = "".join(f".nr w \\w\a{char}\a\n.tm \\nw\n" for char in chars)
    return dict(zip(chars, map(int, groff(source).stderr.split())))


def typeset(source, widths):
    """Follows groff's drawing commands, and returns the list of letters."""
    lines, x, y = [], 0, 0
    for command in groff(source).stdout.splitlines():
        command = command.lstrip("w") or "x"
        kind, argument = command[0], command[1:]
        if kind == "p":
            lines.append("page")
        elif kind in "Hh":
            x = int(argument) + (x if kind == "h" else 0)
        elif kind in "Vv":
            y = int(argument) + (y if kind == "v" else 0)
        elif kind == "C":
            lines.append(f"{x} {y} {NAMED_GLYPHS[argument]}")
        elif kind == "t":
            for char in argument:
                lines.append(f"{x} {y} {char}")
                x += widths[char]
    return "".join(line + "\n" for line in lines).encode()


def run(*arguments, input):
    return subprocess.run([os.environ["PROGRAM"], *arguments], input=input, stdout=subprocess.PIPE, check=True).stdout


def main():
    if not shutil.which("groff"):
        Path(os.environ["SKIP_FILE"]).write_text("groff isn't installed")
        return

    words = (Path(sys.argv[0]).parent.parent / "examples/harbour.txt").read_text().split()
    rng = random.Random(1)
    paragraphs = [" ".join(rng.choices(words, k=rng.randrange(20, 200))) for _ in range(200)]
    widths = font_widths()
    book = typeset(".ll 4.5i\n" + "".join(f".ti 2m\n{text}\n" for text in paragraphs), widths)

    packed = run("compress", "-", "-", input=book)
    assert run("decompress", "-", "-", input=packed) == book

    report = run("inspect", "-", input=packed).decode()
    facts = dict(re.findall(r"^ *(.+):? (-?\d+)$", report.replace(":", ""), re.MULTILINE))
    assert facts["line spacing"] == "12000" and facts["word space"] == "2500", report
    assert facts["hand adjustments"] == "0", report
    assert len(packed) < int(facts["text"]) * 1.03, report
    for char in "acdefghilmnoprstuwy":
        assert int(facts[char]) == widths[char], (char, report)


if __name__ == "__main__":
    main()
