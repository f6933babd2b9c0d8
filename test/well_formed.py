#!/usr/bin/env python3
"""Checks that $PROGRAM and Python's XML parser accept the same files, one typo from a sample."""
import os
import re
import subprocess
from concurrent.futures import ThreadPoolExecutor
from xml.parsers import expat

SAMPLES = [
    """<?xml version="1.0" encoding='UTF-8' standalone="yes"?><!DOCTYPE a PUBLIC "p" 's'><!-- c -->"""
    """<?p q?><a x="&amp;" y='&#65;'>t<![CDATA[z]]><b/><c></c ></a><!-- e -->""",
    """<?xml-stylesheet href="encoding" type="t"?><!DOCTYPE a SYSTEM "s" ><a>é</a>""",
]
TYPOS = "<>&;\"'=/!?-[] x1é×“\u200b"


def near(sample):
    for at in range(len(sample) + 1):
        yield sample[:at] + sample[at + 1:]
        for typo in TYPOS:
            yield sample[:at] + typo + sample[at:]


def is_well_formed(text):
    try:
        expat.ParserCreate("UTF-8").Parse(text.encode(), True)
    except expat.ExpatError:
        return False

    # Expat is looser than XML 1.0 about the version number.
    version = re.match(r"""<\?xml\s+version\s*=\s*"([^"]*)""", text)
    return not version or bool(re.fullmatch(r"1\.[0-9]+", version[1]))


def is_accepted(text):
    """The samples aren't ADM, which the program only says of XML that it has read to the end."""
    done = subprocess.run([os.environ["PROGRAM"], "-"], input=text.encode(), capture_output=True)
    assert done.returncode == 1, (text, done.returncode, done.stderr)
    return b"this isn't ADM" in done.stdout


texts = sorted({text for sample in SAMPLES for text in near(sample)})
with ThreadPoolExecutor(4) as pool:
    answers = list(pool.map(is_accepted, texts))

wrong = [(answer, text) for text, answer in zip(texts, answers) if answer != is_well_formed(text)]
passed = sum(answer for answer, _ in wrong)
assert not wrong, f"of {len(texts)}, {passed} wrongly pass and {len(wrong) - passed} are wrongly refused: {wrong[:5]}"
print(f"{len(texts)} files, of which {sum(answers)} are well-formed")
