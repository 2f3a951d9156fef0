#!/usr/bin/env python3
"""Prints packs to PDF in Chromium, and checks that each page fills one side at true size.

It needs Chromium, so the gate doesn't run it:
    stet build && slow/print_packs.py tmp/main
"""
import pathlib
import re
import subprocess
import sys
import tempfile
import zlib

PAPERS = {"a4": (210, 297), "letter": (215.9, 279.4)}
MM_PER_POINT = 25.4 / 72


def printed(page):
    pdf = page.with_suffix(".pdf")
    flags = ["--headless", "--no-sandbox", "--no-pdf-header-footer", f"--print-to-pdf={pdf}"]
    subprocess.run(["chromium", *flags, page.as_uri()], check=True, capture_output=True)
    return pdf.read_bytes()


def placements(pdf):
    """For each side that has a back's tint, the size of a unit and where x = 0 falls, in mm."""
    for stream in re.findall(rb"stream\n(.*?)\nendstream", pdf, re.S):
        drawing = zlib.decompressobj().decompress(stream)[:300] if stream[:1] == b"x" else b""
        if b"1 .9137 .702 rg" in drawing:
            outer, inner = re.findall(rb"(\S+) 0 0 \S+ (\S+) \S+ cm", drawing)[:2]
            dot = float(outer[0]) * MM_PER_POINT
            yield float(inner[0]) * dot, float(inner[1]) * dot


def check(page, width, height, backs):
    pdf = printed(page)
    sides = re.findall(rb"/MediaBox \[0 0 (\S+) (\S+)\]", pdf)
    assert len(sides) == page.read_text().count("<svg "), "a page was added or lost"
    for across, down in sides:
        assert abs(float(across) * MM_PER_POINT - width) < 0.2, "the paper's width is wrong"
        assert abs(float(down) * MM_PER_POINT - height) < 0.2, "the paper's height is wrong"

    found = list(placements(pdf))
    assert len(found) == backs, "the backs weren't all found"
    for unit, middle in found:
        assert abs(unit - 0.1) < 0.0001, "a back isn't at true size"
        assert abs(middle - width / 2) < 0.1, "a back is off center"
    print(f"{page.name}: {len(sides)} sides")


with tempfile.TemporaryDirectory() as folder:
    for paper, (width, height) in PAPERS.items():
        for guests in (1, 100):
            options = ["--guests", str(guests), "--grade", "hard", "--paper", paper, "--seed", "1"]
            names = subprocess.check_output([sys.argv[1], folder, *options], text=True).split()
            check(pathlib.Path(folder, names[0]), width, height, backs=guests)
            check(pathlib.Path(folder, names[1]), width, height, backs=0)
