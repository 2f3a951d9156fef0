#!/usr/bin/env python3
"""Reads awkward titles back from the built program's files, with Python's XML and HTML parsers."""
import html.parser
import os
import pathlib
import subprocess
import xml.etree.ElementTree as xml

TITLES = [
    "Tom & Jo <3",
    "Zoë's \"fête\" 1/2",
    "</text></svg><script>alert(1)</script>",
    "<!-- ]]> &amp; &#60; <![CDATA[ {title} \\n",
    "\U0001f469\u200d\U0001f467 生日快乐 e\u0301",
    "\u05de\u05d6\u05dc \u05d8\u05d5\u05d1!",
    "&" * 60,
]


def run(folder, title, *options):
    command = [os.environ["PROGRAM"], folder, "--seed", "1", "--title", title, *options]
    return subprocess.run(command, capture_output=True)


def read_svg(path):
    root = xml.parse(path).getroot()
    return [part.tag for part in root.iter()], [part.text for part in root.iter()]


def read_html(path):
    tags, texts = [], []
    parser = html.parser.HTMLParser()
    parser.handle_starttag = lambda tag, _: tags.append(tag)
    parser.handle_data = texts.append
    parser.feed(path.read_text(encoding="utf-8"))
    return tags, texts


def changed_texts(name):
    """The texts that differ from those of the plain file, which must have the same elements."""
    read = read_svg if name.endswith(".svg") else read_html
    tags, texts = read(pathlib.Path("titled", f"medium-3x4-1-a4-{name}"))
    plain_tags, plain_texts = read(pathlib.Path("plain", f"medium-3x4-1-a4-{name}"))
    assert tags == plain_tags and len(texts) == len(plain_texts), name
    return [text for text, plain in zip(texts, plain_texts) if text != plain]


def make_all(folder, title):
    for options in ([], ["--guests", "2"]):
        assert run(folder, title.encode(), *options).returncode == 0, title


make_all("plain", "Plain")
for title in TITLES:
    make_all("titled", title)
    assert changed_texts("front.svg") == [title]
    assert changed_texts("back.svg") == []
    assert changed_texts("key.svg") == [f"{title}: the key"]
    assert changed_texts("for-2-guests.html") == [title] * 2
    assert changed_texts("for-2-host.html") == [f"{title}: hints"] + [f"{title}: the key"] * 2

refused = run("refused", "Zoë".encode("latin-1"))
assert refused.returncode == 2 and b"--title" in refused.stderr and not os.path.exists("refused")
