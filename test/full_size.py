#!/usr/bin/env python3
"""Runs the built program on a made-up festival of real size, and checks what it prints against a
plain calculation. The arguments, if any, are the numbers of choirs and songs."""
import csv
import io
import os
import random
import re
import subprocess
import sys
import time
from collections import Counter

CHOIRS, SONGS = map(int, sys.argv[1:]) if sys.argv[1:] else (1000, 200)
LIMIT, GAP, MAX_STRAIN = 2 * 3600, 45, 120_000
CENTERS = {"Soprano": 70, "Alto": 64, "Tenor": 58, "Bass": 50, "Treble": 68}
KINDS = [["Soprano", "Alto", "Tenor", "Bass"]] * 3 + [["Soprano", "Alto"], ["Tenor", "Bass"], ["Treble"]]
rng = random.Random(1869)


def make_choirs():
    """Returns each choir's promise, and each section's size and range."""
    promises, sections = {}, {}
    with open("choirs.csv", "w") as out:
        print("choir,promised,section,singers,lowest,easy_low,easy_high,highest", file=out)
        for number in range(CHOIRS):
            choir, width = f"Choir {number}", rng.randint(4, 8)
            promises[choir] = rng.randint(2, 14) if number else SONGS  # One is sure to fall short.
            for voice in rng.choice(KINDS):
                low = CENTERS[voice] - width - rng.randint(0, 1)
                high = CENTERS[voice] + width + rng.randint(0, 1)
                row = (rng.randint(3, 30), low - rng.randint(1, 4), low, high, high + rng.randint(1, 4))
                sections[choir, voice] = row
                print(choir, promises[choir], voice, *row, sep=",", file=out)
    return promises, sections


def make_songs():
    """Returns each song's seconds, and its parts' voices and notes."""
    songs = {}
    with open("songs.txt", "w") as out:
        for number in range(SONGS):
            title, seconds, parts = f"Song {number}", rng.randint(100, 400), {}
            print(f"song: {title}\nlength: {seconds // 60}:{seconds % 60:02}", file=out)
            print("tempo: 60\nkey: C\nallowed:", *range(-6, 6), file=out)
            for voice in rng.choice(KINDS):
                for line in range(rng.randint(1, 2)):
                    middle, spread = CENTERS[voice] + rng.randint(-2, 2), rng.randint(4, 10)
                    pitches = (rng.triangular(middle - spread, middle + spread) for _ in range(seconds))
                    notes = [(round(pitch), rng.choice([250, 500, 1000])) for pitch in pitches]
                    parts[f"{voice} {line + 1}"] = (voice, notes)
                    print(f"part: {voice} {line + 1}\nsung by: {voice}\nneeds: {CHOIRS // 5}", file=out)
                    print("notes:", *(f"{pitch}:{ms}/1000" for pitch, ms in notes), file=out)
            songs[title] = (seconds, parts)
    return songs


def plain_strain(notes, shift, section):
    _, lowest, low, high, highest = section
    if not all(lowest <= pitch + shift <= highest for pitch, _ in notes):
        return None
    return sum(ms * max(low - pitch - shift, pitch + shift - high, 0) ** 2 for pitch, ms in notes)


def run(command, *options):
    start = time.monotonic()
    words = [os.environ["PROGRAM"], command, "choirs.csv", "songs.txt", *options]
    text = subprocess.run(words, check=True, stdout=subprocess.PIPE, encoding="utf-8").stdout
    print(f"{command} took {time.monotonic() - start:.2f} s")
    return text


promises, sections = make_choirs()
songs = make_songs()
options = ["--time", f"{LIMIT}s", "--gap", f"{GAP}s"]
report = run("plan", *options)
assert run("plan", *options) == report, "two runs gave different programs"
assert run("keys").count("\n") == SONGS * 15 - 1

voices, singing = {}, {}
for row in csv.DictReader(io.StringIO(run("parts", *options))):
    title, section = row["song"], sections[row["choir"], row["section"]]
    voices.setdefault(title, Counter())
    if row["part"]:
        voice, notes = songs[title][1][row["part"]]
        assert voice == row["section"], row
        assert plain_strain(notes, int(row["shift"]), section) == int(row["strain"]) <= MAX_STRAIN, row
        voices[title][row["part"]] += section[0]
        singing.setdefault(title, set()).add(row["choir"])

seconds = sum(songs[title][0] + GAP for title in voices) - GAP
assert LIMIT - 100 - GAP < seconds <= LIMIT, seconds

blocks = report.split("\n\n")
for block, title in zip(blocks[1:], voices):
    assert re.match(rf"\d+\. {title} in ", block), block
    assert ", ".join(f"{part}: {voices[title][part]}" for part in songs[title][1]) + "\n" in block
    assert all(voices[title][part] >= CHOIRS // 5 for part in songs[title][1]), title
    assert set(re.findall(r"Choir \d+", block)) == set(promises) - singing[title], title

sung = Counter(choir for choirs in singing.values() for choir in choirs)
short = [(choir, str(sung[choir])) for choir in promises if sung[choir] < promises[choir]]
assert short and re.findall(r"(Choir \d+) +sings (\d+)", blocks[-1]) == short

# All the scores would take gigabytes, so this reads the first few songs' and closes the pipe.
words = [os.environ["PROGRAM"], "strain", "choirs.csv", "songs.txt"]
with subprocess.Popen(words, stdout=subprocess.PIPE, encoding="utf-8") as child:
    expected = ((title, shift, part, section) for title in songs for shift in range(-6, 6)
                for part in songs[title][1] for section in sections)
    for number, row, (title, shift, part, section) in zip(range(300_000), csv.DictReader(child.stdout), expected):
        assert (row["song"], int(row["shift"]), row["part"]) == (title, shift, part), row
        assert (row["choir"], row["section"]) == section, row
        if number % 37 == 0:
            score = plain_strain(songs[title][1][part][1], shift, sections[section])
            assert row["strain"] == ("out of reach" if score is None else str(score)), row

# A large file is read in pieces, and a pipe is read whole. Here each song has a part that's a
# millisecond either side of half its length, or exactly half.
with open("songs.txt") as whole:
    texts = re.split(r"(?m)^(?=song: )", whole.read())[1:]
warnings = []
for number, (title, (seconds, parts)) in enumerate(songs.items()):
    lengths = {part: sum(ms for _, ms in notes) for part, (_, notes) in parts.items()}
    lengths["Solo"] = 500 * seconds + number % 3 - 1
    texts[number] += f"part: Solo\nsung by: Alto\nnotes: 64:0.25 r:{lengths['Solo'] - 250}/1000\n"
    shortest = min(lengths, key=lengths.get)
    if lengths[shortest] < 500 * seconds:
        length, written = (f"{s // 60}:{s % 60:02}" for s in (seconds, lengths[shortest] // 1000))
        warnings.append(f"reach: warning: {title} lasts {length}, but its part {shortest} "
                        f"is written out for only {written}")
with open("solos.txt", "w") as out:
    out.writelines(texts)
for path, piped in ("solos.txt", ""), ("/dev/stdin", "".join(texts)):
    words = [os.environ["PROGRAM"], "keys", "choirs.csv", path]
    result = subprocess.run(words, input=piped, check=True, capture_output=True, encoding="utf-8")
    assert warnings and result.stderr.splitlines() == warnings, result.stderr
