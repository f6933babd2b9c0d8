#!/usr/bin/env python3
"""Runs the built program, $PROGRAM, on large and deep files. Arguments scale the film and the
number of UIDs that share a track."""
import os
import subprocess
import sys
import time

BLOCKS_PER_OBJECT = int(sys.argv[1]) if len(sys.argv) > 1 else 2000
SHARERS = int(sys.argv[2]) if len(sys.argv) > 2 else 10_000
DEPTH = 50_000
NO_TRACKS = "mix.xml:1:1: error: the mix has no tracks\n"


def run(title, parts, code, *expected, rows=None, options=()):
    with open("mix.xml", "w") as file:
        file.write("<audioFormatExtended>")
        file.writelines(parts)
        file.write("</audioFormatExtended>")
    command = [os.environ["PROGRAM"], "mix.xml", *options]
    if rows is not None:
        with open("chna.txt", "w") as file:
            file.writelines(f"{number} ATU_{uid:08x} AC_00031001 AP_00031001\n" for number, uid in rows)
        command += ["--tracks", "chna.txt"]
    began = time.time()
    done = subprocess.run(command, capture_output=True, text=True)
    print(f"{title}: {os.path.getsize('mix.xml') / 1e6:.1f} MB in {time.time() - began:.1f} s")
    assert done.returncode == code, (done.returncode, done.stderr, done.stdout[-500:])
    for text in expected:
        assert text in done.stdout, (text[:200], done.stdout[-500:])


def define(element, id, inside, attributes=""):
    return f'<{element} {element}ID="{id}" {element}Name="n" {attributes}>{inside}</{element}>'


def ref(element, id):
    return f"<{element}IDRef>{id}</{element}IDRef>"


def block(digits, number, start, duration):
    return (
        f'<audioBlockFormat audioBlockFormatID="AB_{digits}_{number + 1:08x}" rtime="{start}" '
        f'duration="{duration}"><position coordinate="azimuth">{number % 180}</position>'
        '<position coordinate="elevation">0</position></audioBlockFormat>'
    )


def film():
    """128 objects on one line, with blocks of 40 ms. The very last is one sample too long."""
    objects = 'typeDefinition="Objects"'
    for track in range(1, 129):
        digits, uid = f"0003{0x1000 + track:04x}", f"ATU_{track:08x}"
        pack, channel = ref("audioPackFormat", f"AP_{digits}"), ref("audioChannelFormat", f"AC_{digits}")
        blocks = []
        for n in range(BLOCKS_PER_OBJECT):
            start = f"{n // 90000:02}:{n // 1500 % 60:02}:{n // 25 % 60:02}.{n % 25 * 4000:05}"
            samples = 1921 if (track, n) == (128, BLOCKS_PER_OBJECT - 1) else 1920
            blocks.append(block(digits, n, start, f"00:00:00.{samples:05}S48000"))
        inside = f"{pack}<audioTrackUIDRef>{uid}</audioTrackUIDRef>"
        yield define("audioObject", f"AO_{digits[4:]}", inside, f'duration="{BLOCKS_PER_OBJECT}S25"')
        yield define("audioPackFormat", f"AP_{digits}", channel, objects)
        yield define("audioChannelFormat", f"AC_{digits}", "".join(blocks), objects)
        yield f'<audioTrackUID UID="{uid}">{channel}{pack}</audioTrackUID>'


def gappy(gap):
    """128 channels of 470 blocks. The nth gap in the file lasts gap(n) hundred-thousandths of a second."""
    objects = 'typeDefinition="Objects"'
    for track in range(128):
        digits = f"0003{0x1001 + track:04x}"
        both = ref("audioPackFormat", f"AP_{digits}") + ref("audioChannelFormat", f"AC_{digits}")
        blocks = [block(digits, n, f"{n}.0", f"0.{100_000 - gap(track * 469 + n):05}") for n in range(470)]
        yield define("audioChannelFormat", f"AC_{digits}", "".join(blocks), objects)
        yield define("audioPackFormat", f"AP_{digits}", ref("audioChannelFormat", f"AC_{digits}"), objects)
        yield define("audioStreamFormat", f"AS_{digits}", both, 'formatDefinition="PCM"')
        yield f'<audioTrackUID UID="ATU_{track + 1:08x}">{both}</audioTrackUID>'


def run_brief():
    totals, streams = "128 tracks, 60,032 errors, 128 warnings", "and not both (and 127 more like it)\n"
    rounded = gappy(lambda n: 50_000 if n == 40_000 else 1)
    run("rounded", rounded, 1, "(and 60,030 more like it)\n", streams, "gap of 0.5 s", totals, options=["-b"])
    run("no two gaps alike", gappy(lambda n: n + 1), 1, "gap of 0.60032 s", streams, totals, options=["-b"])


def wide_bed():
    """A correct mix, with far more tracks than any real one."""
    speakers, pack = 'typeLabel="0001"', ref("audioPackFormat", "AP_00011001")
    channels, tracks = [], []
    for n in range(1, 20_001):
        digits, uid = f"0001{0x1000 + n:04x}", f"ATU_{n:08x}"
        channels.append(ref("audioChannelFormat", f"AC_{digits}"))
        tracks.append(f"<audioTrackUIDRef>{uid}</audioTrackUIDRef>")
        yield define("audioChannelFormat", f"AC_{digits}", block(digits, 0, "0.0", "1.0"), speakers)
        yield f'<audioTrackUID UID="{uid}">{channels[-1]}{pack}</audioTrackUID>'
    yield define("audioPackFormat", "AP_00011001", "".join(channels), speakers)
    yield define("audioObject", "AO_1001", pack + "".join(tracks))


def circle():
    for n in range(DEPTH):
        yield define("audioObject", f"AO_{n:04X}", ref("audioObject", f"AO_{(n + 1) % DEPTH:04X}"))


def diamonds():
    """Packs with 2^200 paths from the top to the two that list their one channel."""
    speakers = 'typeLabel="0001"'
    for n in range(400):
        below = [ref("audioPackFormat", f"AP_00011{n // 2 * 2 + k:03}") for k in (2, 3)]
        inside = "".join(below) if n < 398 else ref("audioChannelFormat", "AC_00011001")
        yield define("audioPackFormat", f"AP_00011{n:03}", inside, speakers)
    yield define("audioChannelFormat", "AC_00011001", block("00011001", 0, "0.0", "1.0"), speakers)
    yield define("audioObject", "AO_1001", ref("audioPackFormat", "AP_00011000"))


def downmixes(count):
    """A correct object whose pack nests many packs of one channel, each with its own track."""
    speakers, channel = 'typeLabel="0001"', ref("audioChannelFormat", "AC_00011001")
    packs, tracks = [], []
    for n in range(1, count + 1):
        id, uid = f"AP_0001{0x1000 + n:04x}", f"ATU_{n:08x}"
        packs.append(ref("audioPackFormat", id))
        tracks.append(f"<audioTrackUIDRef>{uid}</audioTrackUIDRef>")
        yield define("audioPackFormat", id, channel, speakers)
        yield f'<audioTrackUID UID="{uid}">{channel}{packs[-1]}</audioTrackUID>'
    yield define("audioChannelFormat", "AC_00011001", block("00011001", 0, "0.0", "1.0"), speakers)
    yield define("audioPackFormat", "AP_00011000", "".join(packs), speakers)
    yield define("audioObject", "AO_1001", ref("audioPackFormat", "AP_00011000") + "".join(tracks))


def typos():
    """Objects that each contain themselves, and name a missing pack."""
    for n in range(DEPTH):
        inside = ref("audioObject", f"AO_{n:04X}") + ref("audioPackFormat", "AP_00011001")
        yield define("audioObject", f"AO_{n:04X}", inside)


def crowd():
    """Tracks that all share one track format."""
    format, stream = ref("audioTrackFormat", "AT_00011001_01"), ref("audioStreamFormat", "AS_00011001")
    yield define("audioTrackFormat", "AT_00011001_01", stream)
    for n in range(1, 20_001):
        yield f'<audioTrackUID UID="ATU_{n:08x}">{format}</audioTrackUID>'


def long_times():
    zeros = "0" * 20_000
    blocks = block("00031001", 0, "0.0", "1.0") + block("00031001", 1, f"1.{zeros}1", "1.0")
    blocks += block("00031001", 2, f"3{zeros}1S1{zeros}7", "1.0")
    yield define("audioChannelFormat", "AC_00031001", blocks, 'typeLabel="0003"')


def turns(uses, programmes=0):
    """An object for each UID, start and duration in `uses`. They're dealt out among the programmes."""
    objects, pack = 'typeLabel="0003"', ref("audioPackFormat", "AP_00031001")
    untimed = block("00031001", 0, "", "").replace(' rtime="" duration=""', "")
    yield define("audioPackFormat", "AP_00031001", ref("audioChannelFormat", "AC_00031001"), objects)
    yield define("audioChannelFormat", "AC_00031001", untimed, objects)
    for n, (uid, start, duration) in enumerate(uses):
        inside = f"{pack}<audioTrackUIDRef>ATU_{uid:08x}</audioTrackUIDRef>"
        yield define("audioObject", f"AO_{n:04x}", inside, f'start="{start}" duration="{duration}"')
    for n in range(programmes):
        held = "".join(ref("audioObject", f"AO_{k:04x}") for k in range(n, len(uses), programmes))
        yield define("audioContent", f"ACO_{n:04x}", held)
        yield define("audioProgramme", f"APR_{n:04x}", ref("audioContent", f"ACO_{n:04x}"))


def many_ways():
    """2^5,000 ways to one object. All but one run through a group of 1 s, and that one lasts 3 s."""
    yield from turns([(2, "2.0", "5.0")])
    track = ref("audioPackFormat", "AP_00031001") + "<audioTrackUIDRef>ATU_00000001</audioTrackUIDRef>"
    yield define("audioObject", "AO_0001", track)
    below = ref("audioObject", "AO_0001")
    for n in range(2, 10_002, 2):
        yield define("audioObject", f"AO_{n:04x}", below, 'duration="1.0"')
        yield define("audioObject", f"AO_{n + 1:04x}", below, 'duration="3.0"')
        below = ref("audioObject", f"AO_{n:04x}") + ref("audioObject", f"AO_{n + 1:04x}")


def run_shared_tracks():
    uids = range(1, SHARERS + 1)
    rows, passes = [(3, uid) for uid in reversed(uids)], f"{SHARERS:,} tracks, 0 errors, 0 warnings"

    # Each UID has a second, written at a rate of its own.
    in_turn = [(uid, f"{uid * uid}S{uid}", "48000S48000") for uid in uids]
    run("taking turns", turns(in_turn, 1), 0, passes, rows=rows)

    late = [(1, "1.0", "48001S48000")] + in_turn[1:]
    overlap = f"chna.txt:{SHARERS}:1: error: overlap of 1/48000 s on track 3: ATU_00000002 and ATU_00000001"
    run("one sample late", turns(late, 1), 1, overlap, "1 error, 0 warnings", rows=rows)

    at_once = [(uid, "0.0", "1.0") for uid in uids]
    run("all at once", turns(at_once, 1), 1, f"{SHARERS - 1:,} errors, 0 warnings", rows=rows)
    run("all alternatives", turns(at_once, SHARERS), 0, passes, rows=rows)

    rounds = [(n % SHARERS + 1, f"{n}.0", "1.0") for n in range(min(5 * SHARERS, 65_536))]
    run("several turns each", turns(rounds, 1), 0, passes, rows=rows)


run("film", film(), 1, "overrun of 1/48000 s", "128 tracks, 1 error, 0 warnings")
run("wide bed", wide_bed(), 0, "20,000 tracks, 0 errors, 0 warnings")
run("circle", circle(), 1, "circular nesting: AO_0000 -> AO_0001", NO_TRACKS, "0 tracks, 2 errors, 0 warnings")
run("diamonds", diamonds(), 1, "AO_1001 has no track for AC_00011001, AC_00011001\n0 tracks, 2 errors", NO_TRACKS)
run("downmixes", downmixes(4000), 0, "4,000 tracks, 0 errors, 0 warnings")
run("typos", typos(), 1, f"-> AO_{DEPTH - 1:04X}\n", f"AO_{DEPTH - 1:04X} refers to", options=["-b"])
run("many ways", many_ways(), 1, "overlap of 1 s on track 3", rows=[(3, 1), (3, 2)])
run("crowd", crowd(), 1, "20,000 tracks, 1 error, 20,000 warnings")
run("long times", long_times(), 1, "gap of 0." + "0" * 20_000 + "1 s", NO_TRACKS, "3 errors, 0 warnings")
run("deep XML", ["<a>" * 1_000_000, "</a>" * 1_000_000], 1, NO_TRACKS, "0 tracks, 1 error, 1 warning")
run("every number", turns([]), 0, "65,535 tracks, 0 errors", rows=[(n, n) for n in range(1, 65_536)])
run_shared_tracks()
run_brief()
