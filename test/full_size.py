#!/usr/bin/env python3
"""Runs the built program on a made-up festival of real size, and checks what it prints against a
plain calculation. The arguments, if any, are the numbers of choirs and songs."""
import csv
import io
import os
import random
import re
import subprocess
import sys
import time
from collections import Counter

CHOIRS, SONGS = map(int, sys.argv[1:]) if sys.argv[1:] else (1000, 200)
LIMIT, GAP, MAX_STRAIN = 2 * 3600, 45, 120_000
CENTERS = {"Soprano": 70, "Alto": 64, "Tenor": 58, "Bass": 50, "Treble": 68}
KINDS = [["Soprano", "Alto", "Tenor", "Bass"]] * 3 + [["Soprano", "Alto"], ["Tenor", "Bass"], ["Treble"]]
rng = random.Random(1869)


def make_choirs():
    """Returns each choir's promise, and each section's size and range."""
    promises, sections = {}, {}
    with open("choirs.csv", "w") as out:
        print("choir,promised,section,singers,lowest,easy_low,easy_high,highest", file=out)
        for number in range(CHOIRS):
            choir, width = f"Choir {number}", rng.randint(4, 8)
            promises[choir] = rng.randint(2, 14) if number else SONGS  # One is sure to fall short.
            for voice in rng.choice(KINDS):
                low = CENTERS[voice] - width - rng.randint(0, 1)
                high = CENTERS[voice] + width + rng.randint(0, 1)
                row = (rng.randint(3, 30), low - rng.randint(1, 4), low, high, high + rng.randint(1, 4))
                sections[choir, voice] = row
                print(choir, promises[choir], voice, *row, sep=",", file=out)
    return promises, sections


def make_songs():
    """Returns each song's seconds, and its parts' voices and notes."""
    songs = {}
    with open("songs.txt", "w") as out:
        for number in range(SONGS):
            title, seconds, parts = f"Song {number}", rng.randint(100, 400), {}
            print(f"song: {title}\nlength: {seconds // 60}:{seconds % 60:02}", file=out)
            print("tempo: 60\nkey: C\nallowed:", *range(-6, 6), file=out)
            for voice in rng.choice(KINDS):
                for line in range(rng.randint(1, 2)):
                    middle, spread = CENTERS[voice] + rng.randint(-2, 2), rng.randint(4, 10)
                    pitches = (rng.triangular(middle - spread, middle + spread) for _ in range(seconds))
                    notes = [(round(pitch), rng.choice([250, 500, 1000])) for pitch in pitches]
                    parts[f"{voice} {line + 1}"] = (voice, notes)
                    print(f"part: {voice} {line + 1}\nsung by: {voice}\nneeds: {CHOIRS // 5}", file=out)
                    print("notes:", *(f"{pitch}:{ms}/1000" for pitch, ms in notes), file=out)
            songs[title] = (seconds, parts)
    return songs


def plain_strain(notes, shift, section):
    _, lowest, low, high, highest = section
    if not all(lowest <= pitch + shift <= highest for pitch, _ in notes):
        return None
    return sum(ms * max(low - pitch - shift, pitch + shift - high, 0) ** 2 for pitch, ms in notes)


def run_in_full(command, *options, songs_file="songs.txt"):
    start = time.monotonic()
    words = [os.environ["PROGRAM"], command, "choirs.csv", songs_file, *options]
    result = subprocess.run(words, capture_output=True, encoding="utf-8")
    print(f"{command} took {time.monotonic() - start:.2f} s")
    assert result.returncode == 0, result.stderr
    return result


def run(*words, **files):
    return run_in_full(*words, **files).stdout


promises, sections = make_choirs()
songs = make_songs()
options = ["--time", f"{LIMIT}s", "--gap", f"{GAP}s"]
report = run("plan", *options)
assert run("plan", *options) == report, "two runs gave different programs"
assert run("keys").count("\n") == SONGS * 15 - 1

voices, singing = {}, {}
for row in csv.DictReader(io.StringIO(run("parts", *options))):
    title, section = row["song"], sections[row["choir"], row["section"]]
    voices.setdefault(title, Counter())
    if row["part"]:
        voice, notes = songs[title][1][row["part"]]
        assert voice == row["section"], row
        assert plain_strain(notes, int(row["shift"]), section) == int(row["strain"]) <= MAX_STRAIN, row
        voices[title][row["part"]] += section[0]
        singing.setdefault(title, set()).add(row["choir"])

seconds = sum(songs[title][0] + GAP for title in voices) - GAP
assert LIMIT - 100 - GAP < seconds <= LIMIT, seconds

blocks = report.split("\n\n")
for block, title in zip(blocks[1:], voices):
    assert re.match(rf"\d+\. {title} in ", block), block
    assert ", ".join(f"{part}: {voices[title][part]}" for part in songs[title][1]) + "\n" in block
    assert all(voices[title][part] >= CHOIRS // 5 for part in songs[title][1]), title
    assert set(re.findall(r"Choir \d+", block)) == set(promises) - singing[title], title

sung = Counter(choir for choirs in singing.values() for choir in choirs)
short = [(choir, str(sung[choir])) for choir in promises if sung[choir] < promises[choir]]
assert short and re.findall(r"(Choir \d+) +sings (\d+)", blocks[-1]) == short

broken = "".join(f"reach: warning: {choir} sings {count} of {promises[choir]} promised\n" for choir, count in short)
for words in ["parts"], ["timetable", "--start", "19:00"]:
    assert run_in_full(*words, *options).stderr == run_in_full("plan", *options).stderr + broken, words

# All the scores would take gigabytes, so this reads the first few songs' and closes the pipe.
words = [os.environ["PROGRAM"], "strain", "choirs.csv", "songs.txt"]
with subprocess.Popen(words, stdout=subprocess.PIPE, encoding="utf-8") as child:
    expected = ((title, shift, part, section) for title in songs for shift in range(-6, 6)
                for part in songs[title][1] for section in sections)
    for number, row, (title, shift, part, section) in zip(range(300_000), csv.DictReader(child.stdout), expected):
        assert (row["song"], int(row["shift"]), row["part"]) == (title, shift, part), row
        assert (row["choir"], row["section"]) == section, row
        if number % 37 == 0:
            score = plain_strain(songs[title][1][part][1], shift, sections[section])
            assert row["strain"] == ("out of reach" if score is None else str(score)), row

# A large file is read in pieces, and a pipe is read whole. Here each song has a part that's a
# millisecond either side of half its length, or exactly half.
with open("songs.txt") as whole:
    texts = re.split(r"(?m)^(?=song: )", whole.read())[1:]
warnings = []
for number, (title, (seconds, parts)) in enumerate(songs.items()):
    lengths = {part: sum(ms for _, ms in notes) for part, (_, notes) in parts.items()}
    lengths["Solo"] = 500 * seconds + number % 3 - 1
    texts[number] += f"part: Solo\nsung by: Alto\nnotes: 64:0.25 r:{lengths['Solo'] - 250}/1000\n"
    shortest = min(lengths, key=lengths.get)
    if lengths[shortest] < 500 * seconds:
        length, written = (f"{s // 60}:{s % 60:02}" for s in (seconds, lengths[shortest] // 1000))
        warnings.append(f"reach: warning: {title} lasts {length}, but its part {shortest} "
                        f"is written out for only {written}")
with open("solos.txt", "w") as out:
    out.writelines(texts)
for path, piped in ("solos.txt", ""), ("/dev/stdin", "".join(texts)):
    words = [os.environ["PROGRAM"], "keys", "choirs.csv", path]
    result = subprocess.run(words, input=piped, check=True, capture_output=True, encoding="utf-8")
    assert warnings and result.stderr.splitlines() == warnings, result.stderr

# A concert around required songs, with intervals. The first and last are at the wrong ends of the file.
CONCERT, STRETCH, INTERVAL, START = 4 * 3600, 50 * 60, 15 * 60, 22 * 3600 + 30 * 60
titles = list(songs)
no_voices = set(re.findall(r"(Song \d+) +(?:too few|no key)", report))
usable = [title for title in titles if title not in no_voices]
required = {title: "yes" for title in rng.sample(usable, 10)} | {usable[-1]: "first", usable[0]: "last"}


def write_concert(required):
    with open("songs.txt") as whole, open("concert.txt", "w") as out:
        out.write(re.sub(r"song: (.*)", lambda line: f"{line[0]}\nrequired: {required.get(line[1], 'no')}", whole.read()))


def in_order(chosen):
    turns = {"first": 0, "last": 2}
    return sorted(chosen, key=lambda title: (turns.get(required.get(title), 1), titles.index(title)))


def stretches_of(order, longest):
    stretches = [[]]
    for title in order:
        if sum(songs[one][0] + GAP for one in stretches[-1]) + songs[title][0] > longest:
            stretches.append([])
        stretches[-1].append(title)
    return stretches


def time_of(chosen):
    intervals = len(stretches_of(in_order(chosen), STRETCH)) - 1
    return sum(songs[title][0] + GAP for title in chosen) - GAP + intervals * (INTERVAL - GAP)


write_concert(required)
options = ["--time", f"{CONCERT}s", "--gap", f"{GAP}s", "--stretch", f"{STRETCH}s", "--interval", f"{INTERVAL}s"]
report = run("plan", *options, songs_file="concert.txt")
rows = csv.DictReader(io.StringIO(run("parts", *options, songs_file="concert.txt")))
shifts = {row["song"]: int(row["shift"]) for row in rows}
order = list(shifts)
assert order == in_order(order) and set(required) <= set(order) and time_of(order) <= CONCERT

no_time = re.findall(r"(Song \d+) +no time for it", report)
assert no_time == [title for title in usable if title not in order]
assert all(time_of(order + [title]) > CONCERT for title in no_time)

fewest = len(stretches_of(order, STRETCH))
tries = (stretches_of(order, longest) for longest in range(max(songs[title][0] for title in order), STRETCH + 1))
stretches = next(way for way in tries if len(way) == fewest)
keys = dict(re.findall(r"(?m)^\d+\. (Song \d+) in (.*),", report))
assert all(keys[title].endswith(f" ({shift:+})") if shift else keys[title] == "C" for title, shift in shifts.items())

cues, now = [], START
for stretch in stretches:
    if cues:
        cues.append((now, "Interval"))
        now += INTERVAL
    for at, title in enumerate(stretch):
        now += GAP if at else 0
        cues.append((now, f"{title} in {keys[title]}"))
        now += songs[title][0]
assert fewest > 1 and now == START + time_of(order)
assert re.findall(r"\n\n(?:\d+\. )?(Interval|Song \d+ in .*), ", report) == [what for _, what in cues]
timetable = run("timetable", *options, "--start", "22:30", songs_file="concert.txt")
assert timetable.splitlines() == [f"{time.strftime('%H:%M:%S', time.gmtime(at))}  {what}" for at, what in cues + [(now, "End")]]


def shortened(report, most):
    """Cuts the report's lists by hand, as the committee used to."""
    def cut(found):
        heading, indent, lines = found["heading"], found["outer"] + "  ", found["rows"].splitlines()
        shown = [re.split(" {2,}", line.strip()) for line in lines[:most]]
        width = max(len(name) for name, _ in shown)
        rows = [f"{name:{width}}  {reason}" for name, reason in shown]
        closing = [f"and {len(lines) - most:,} more"] if len(lines) > most else []
        return heading + "".join(f"{indent}{row}\n" for row in rows + closing)

    return re.sub(r"(?m)^(?P<heading>(?P<outer> *)(?:Resting|Songs left out):\n)(?P<rows>(?:.+\n)+)", cut, report)


assert shortened(report, 1) != report == shortened(report, CHOIRS + SONGS)
for most in 1, 5, CHOIRS // 2, CHOIRS + SONGS:
    assert run("plan", *options, "--rows", str(most), songs_file="concert.txt") == shortened(report, most), most

# These two are in different pieces of the file.
write_concert({titles[0]: "first", titles[-1]: "first"})
with open("concert.txt") as concert:
    line = concert.read().splitlines().index(f"song: {titles[-1]}") + 2
result = subprocess.run([os.environ["PROGRAM"], "keys", "choirs.csv", "concert.txt"], capture_output=True, encoding="utf-8")
assert (result.returncode, result.stderr) == (1, f"reach: concert.txt, line {line}: another song is already first\n")
