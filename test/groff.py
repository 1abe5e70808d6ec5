#!/usr/bin/env python3
# Compresses books that a real typesetter made, with its kerns, ligatures, hyphens and justified
# lines, and compares what was inferred with what groff says about its own fonts.
import functools
import os
import random
import re
import shutil
import string
import subprocess
import sys
from pathlib import Path

NAMED_GLYPHS = {"fi": "ﬁ", "fl": "ﬂ", "hy": "‐"}

# By font and size.
TYPES = {("TB", 18): "title", ("TI", 8): "epigraph", ("TR", 10): "plain", ("TI", 10): "italic", ("TR", 7): "note"}


def groff(source):
    return subprocess.run(["groff", "-Z", "-Tps"], input=source, text=True, capture_output=True, check=True)


@functools.cache
def font_widths(font="TR", size=10):
    chars = [char for char in string.printable[:94] if char != "\\"]
    source = f".ft {font}\n.ps {size}\n" + "".join(f".nr w \\w\a{char}\a\n.tm \\nw\n" for char in chars)
    return dict(zip(chars, map(int, groff(source).stderr.split())))


def typeset(source):
    """Follows groff's drawing commands, and returns the list of letters."""
    lines, x, y = [], 0, 0
    fonts, font, size, listed_type = {}, None, None, "plain"
    for command in groff(source).stdout.splitlines():
        command = command.lstrip("w") or "x"
        kind, argument = command[0], command[1:]
        if kind in "Ct" and TYPES[font, size] != listed_type:
            listed_type = TYPES[font, size]
            lines.append(f"type {listed_type}")
        if command.startswith("x font"):
            _, _, position, name = command.split()
            fonts[position] = name
        elif kind == "f":
            font = fonts[argument]
        elif kind == "s":
            size = int(argument) // 1000
        elif kind == "p":
            lines.append("page")
        elif kind in "Hh":
            x = int(argument) + (x if kind == "h" else 0)
        elif kind in "Vv":
            y = int(argument) + (y if kind == "v" else 0)
        elif kind == "C":
            lines.append(f"{x} {y} {NAMED_GLYPHS[argument]}")
        elif kind == "t":
            for char in argument:
                lines.append(f"{x} {y} {char}")
                x += font_widths(font, size)[char]
    return "".join(line + "\n" for line in lines).encode()


def run(*arguments, input):
    return subprocess.run([os.environ["PROGRAM"], *arguments], input=input, stdout=subprocess.PIPE, check=True).stdout


def facts_in(report):
    return dict(re.findall(r"^ *(.+):? (-?\d+)$", report.replace(":", ""), re.MULTILINE))


def check_prose(words):
    rng = random.Random(1)
    paragraphs = [" ".join(rng.choices(words, k=rng.randrange(20, 200))) for _ in range(200)]
    widths = font_widths()
    book = typeset(".ll 4.5i\n" + "".join(f".ti 2m\n{text}\n" for text in paragraphs))

    packed = run("compress", "-", "-", input=book)
    assert run("decompress", "-", "-", input=packed) == book

    report = run("inspect", "-", input=packed).decode()
    facts = facts_in(report)
    assert facts["line spacing"] == "12000" and facts["word space"] == "2500", report
    assert facts["hand adjustments"] == "0", report
    assert len(packed) < int(facts["text"]) * 1.03, report
    for char in "acdefghilmnoprstuwy":
        assert int(facts[char]) == widths[char], (char, report)


def collection(words):
    """Returns 60 poems in five types, as groff's source and as the words that it sets."""
    rng = random.Random(1)
    source, set_words = ".ll 4.5i\n.nh\n", []

    def line(least, most, has_italics=False):
        chosen = rng.choices(words, k=rng.randint(least, most))
        set_words.extend(chosen)
        return " ".join(f"\\fI{word}\\fR" if has_italics and rng.random() < 0.04 else word for word in chosen)

    for _ in range(60):
        source += f".nf\n.ft B\n.ps 18\n.vs 22\n.ce\n{line(2, 4)}\n"
        source += f".ft I\n.ps 8\n.vs 13\n.sp\n{line(6, 10)}\n.ft R\n.ps 10\n"
        for _ in range(rng.randint(3, 6)):
            source += ".sp\n" + "".join(f"{line(5, 8, has_italics=True)}\n" for _ in range(4))
        source += f".sp\n.fi\n.ps 7\n.vs 9\n{line(20, 60)}\n.bp\n"
    return source, set_words


def check_collection(words):
    source, set_words = collection(words)
    book = typeset(source)
    packed = run("compress", "-", "-", input=book)
    assert run("decompress", "-", "-", input=packed) == book

    text = run("text", "-", input=packed).decode()
    assert text.replace("ﬁ", "fi").replace("ﬂ", "fl").split() == set_words

    in_one_type = typeset(re.sub(r"\\f.|\.(ft|ps) \w+\n", "", source))
    assert len(packed) <= len(run("compress", "-", "-", input=in_one_type)) * 1.2

    report = run("inspect", "-", input=packed).decode()
    sections = dict(section.split("\n", 1) for section in report.split("\ntype ")[1:])
    for (font, size), name in TYPES.items():
        facts = facts_in(sections[name])
        assert int(facts["word space"]) == 250 * size, (name, report)
        for char in "adehlnost":
            assert int(facts[char]) == font_widths(font, size)[char], (name, char, report)


def main():
    if not shutil.which("groff"):
        Path(os.environ["SKIP_FILE"]).write_text("groff isn't installed")
        return

    words = (Path(sys.argv[0]).parent.parent / "examples/harbour.txt").read_text().split()
    check_prose(words)
    check_collection(words)


if __name__ == "__main__":
    main()
