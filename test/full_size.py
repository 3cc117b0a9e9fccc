#!/usr/bin/env python3
"""Runs the built program on a made-up festival of real size, and checks what it prints against a
plain calculation. The arguments, if any, are the numbers of choirs and songs.

Each check is a function of its own, and they're listed at the end."""
import csv
import io
import os
import random
import re
import subprocess
import sys
import time
from collections import Counter
from functools import cache

CHOIRS, SONGS = map(int, sys.argv[1:]) if sys.argv[1:] else (1000, 200)
CENTERS = {"Soprano": 70, "Alto": 64, "Tenor": 58, "Bass": 50, "Treble": 68}
CHOIR_TYPES = [["Soprano", "Alto", "Tenor", "Bass"]] * 3 + [["Soprano", "Alto"], ["Tenor", "Bass"], ["Treble"]]
rng = random.Random(1869)

# Most checks are of a plain program. The concert has required songs and intervals too.
LIMIT, GAP, MAX_STRAIN = 2 * 3600, 45, 120_000
PLAIN_OPTIONS = ["--time", f"{LIMIT}s", "--gap", f"{GAP}s"]
CONCERT, STRETCH, INTERVAL, START = 4 * 3600, 50 * 60, 15 * 60, 22 * 3600 + 30 * 60
CONCERT_OPTIONS = ["--time", f"{CONCERT}s", "--gap", f"{GAP}s",
                   "--stretch", f"{STRETCH}s", "--interval", f"{INTERVAL}s"]


def make_choirs():
    """Returns each choir's promise, and each section's size and range."""
    promises, sections = {}, {}
    with open("choirs.csv", "w") as out:
        print("choir,promised,section,singers,lowest,easy_low,easy_high,highest", file=out)
        for number in range(CHOIRS):
            choir, width = f"Choir {number}", rng.randint(4, 8)
            promises[choir] = rng.randint(2, 14) if number else SONGS  # One is sure to fall short.
            for kind in rng.choice(CHOIR_TYPES):
                low = CENTERS[kind] - width - rng.randint(0, 1)
                high = CENTERS[kind] + width + rng.randint(0, 1)
                row = (rng.randint(3, 30), low - rng.randint(1, 4), low, high, high + rng.randint(1, 4))
                sections[choir, kind] = row
                print(choir, promises[choir], kind, *row, sep=",", file=out)
    return promises, sections


def make_songs():
    """Returns each song's seconds, and its parts' kinds of section and notes."""
    songs = {}
    with open("songs.txt", "w") as out:
        for number in range(SONGS):
            title, seconds, parts = f"Song {number}", rng.randint(100, 400), {}
            print(f"song: {title}\nlength: {seconds // 60}:{seconds % 60:02}", file=out)
            print("tempo: 60\nkey: C\nallowed:", *range(-6, 6), file=out)
            for kind in rng.choice(CHOIR_TYPES):
                for line in range(rng.randint(1, 2)):
                    middle, spread = CENTERS[kind] + rng.randint(-2, 2), rng.randint(4, 10)
                    pitches = (rng.triangular(middle - spread, middle + spread) for _ in range(seconds))
                    notes = [(round(pitch), rng.choice([250, 500, 1000])) for pitch in pitches]
                    parts[f"{kind} {line + 1}"] = (kind, notes)
                    print(f"part: {kind} {line + 1}\nsung by: {kind}\nneeds: {CHOIRS // 5}", file=out)
                    print("notes:", *(f"{pitch}:{ms}/1000" for pitch, ms in notes), file=out)
            songs[title] = (seconds, parts)
    return songs


promises, sections = make_choirs()
songs = make_songs()
titles = list(songs)


def start(command, *options, songs_file="songs.txt"):
    words = [os.environ["PROGRAM"], command, "choirs.csv", songs_file, *options]
    pipe = subprocess.PIPE
    return subprocess.Popen(words, stdin=pipe, stdout=pipe, stderr=pipe, encoding="utf-8")


def run(command, *options, songs_file="songs.txt", piped="", exit_code=0):
    """Runs the program to its end, and returns its stdout and stderr."""
    began = time.monotonic()
    child = start(command, *options, songs_file=songs_file)
    stdout, stderr = child.communicate(piped)
    print(f"  {command} took {time.monotonic() - began:.2f} s")
    assert child.returncode == exit_code, (child.returncode, stderr)
    return subprocess.CompletedProcess(child.args, exit_code, stdout, stderr)


def rows_of(result):
    return csv.DictReader(io.StringIO(result.stdout))


def write_songs(path, required):
    """Writes a copy of the songs file, with these values of `required` by title."""
    def with_required(line):
        return f"{line[0]}\nrequired: {required.get(line[1], 'no')}"

    with open("songs.txt") as whole, open(path, "w") as out:
        out.write(re.sub(r"song: (.*)", with_required, whole.read()))


# The plain program


def plain_strain(notes, shift, section):
    _, lowest, low, high, highest = section
    if not all(lowest <= pitch + shift <= highest for pitch, _ in notes):
        return None
    return sum(ms * max(low - pitch - shift, pitch + shift - high, 0) ** 2 for pitch, ms in notes)


@cache
def plain_plan():
    return run("plan", *PLAIN_OPTIONS)


@cache
def plain_seats():
    """Returns the rows of `parts` in which a section sings, for each song in the running order."""
    seats = {}
    for row in rows_of(run("parts", *PLAIN_OPTIONS)):
        seats.setdefault(row["song"], [])
        if row["part"]:
            seats[row["song"]].append(row)
    return seats


def shortfalls():
    """Returns each choir that `parts` leaves below its promise, with the songs that it sings."""
    sung = Counter(choir for seats in plain_seats().values() for choir in {row["choir"] for row in seats})
    return [(choir, str(sung[choir])) for choir in promises if sung[choir] < promises[choir]]


def check_two_runs_give_the_same_program():
    assert run("plan", *PLAIN_OPTIONS).stdout == plain_plan().stdout


def check_keys_has_a_line_for_each_key():
    assert run("keys").stdout.count("\n") == SONGS * 15 - 1


def check_each_seat_is_allowed_and_has_its_plain_strain():
    for title, seats in plain_seats().items():
        for row in seats:
            kind, notes = songs[title][1][row["part"]]
            assert kind == row["section"], row
            strain = plain_strain(notes, int(row["shift"]), sections[row["choir"], row["section"]])
            assert strain == int(row["strain"]) <= MAX_STRAIN, row


def check_the_program_fits_and_fills_its_time():
    seconds = sum(songs[title][0] + GAP for title in plain_seats()) - GAP
    assert LIMIT - 100 - GAP < seconds <= LIMIT, seconds


def check_plan_shows_the_voices_and_rests_of_the_seats():
    blocks = plain_plan().stdout.split("\n\n")
    for block, (title, seats) in zip(blocks[1:], plain_seats().items()):
        voices = Counter()
        for row in seats:
            voices[row["part"]] += sections[row["choir"], row["section"]][0]
        assert re.match(rf"\d+\. {title} in ", block), block
        assert ", ".join(f"{part}: {voices[part]}" for part in songs[title][1]) + "\n" in block, block
        assert all(voices[part] >= CHOIRS // 5 for part in songs[title][1]), title
        resting = set(promises) - {row["choir"] for row in seats}
        assert set(re.findall(r"Choir \d+", block)) == resting, title


def check_plan_names_the_choirs_below_their_promise():
    last_block = plain_plan().stdout.split("\n\n")[-1]
    assert shortfalls() and re.findall(r"(Choir \d+) +sings (\d+)", last_block) == shortfalls()


def check_parts_and_timetable_warn_of_broken_promises():
    broken = "".join(f"reach: warning: {choir} sings {count} of {promises[choir]} promised\n"
                     for choir, count in shortfalls())
    for command in ["parts"], ["timetable", "--start", "19:00"]:
        assert run(*command, *PLAIN_OPTIONS).stderr == plain_plan().stderr + broken, command


def check_strain_prints_the_plain_scores():
    """All the scores would take gigabytes, so this reads the first few songs' and closes the pipe."""
    expected = ((title, shift, part, section) for title in songs for shift in range(-6, 6)
                for part in songs[title][1] for section in sections)
    with start("strain") as child:
        rows = zip(range(300_000), csv.DictReader(child.stdout), expected)
        for number, row, (title, shift, part, section) in rows:
            assert (row["song"], int(row["shift"]), row["part"]) == (title, shift, part), row
            assert (row["choir"], row["section"]) == section, row
            if number % 37 == 0:
                score = plain_strain(songs[title][1][part][1], shift, sections[section])
                assert row["strain"] == ("out of reach" if score is None else str(score)), row


# Reading a large file, which is cut into chunks unless it's a pipe


def check_unfinished_songs_are_warned_of_in_a_file_or_a_pipe():
    """Each song gets a part that's a millisecond either side of half its length, or exactly half."""
    with open("songs.txt") as whole:
        texts = re.split(r"(?m)^(?=song: )", whole.read())[1:]
    warnings = []
    for number, (title, (seconds, parts)) in enumerate(songs.items()):
        lengths = {part: sum(ms for _, ms in notes) for part, (_, notes) in parts.items()}
        lengths["Solo"] = 500 * seconds + number % 3 - 1
        texts[number] += f"part: Solo\nsung by: Alto\nnotes: 64:0.25 r:{lengths['Solo'] - 250}/1000\n"
        shortest = min(lengths, key=lengths.get)
        if lengths[shortest] < 500 * seconds:
            length, written = (f"{s // 60}:{s % 60:02}" for s in (seconds, lengths[shortest] // 1000))
            warnings.append(f"reach: warning: {title} lasts {length}, but its part {shortest} "
                            f"is written out for only {written}")
    with open("solos.txt", "w") as out:
        out.writelines(texts)
    for path, piped in ("solos.txt", ""), ("/dev/stdin", "".join(texts)):
        stderr = run("keys", songs_file=path, piped=piped).stderr
        assert warnings and stderr.splitlines() == warnings, stderr


def check_a_second_first_song_is_refused_in_another_chunk():
    write_songs("two_firsts.txt", {titles[0]: "first", titles[-1]: "first"})
    with open("two_firsts.txt") as whole:
        line = whole.read().splitlines().index(f"song: {titles[-1]}") + 2
    stderr = run("keys", songs_file="two_firsts.txt", exit_code=1).stderr
    assert stderr == f"reach: two_firsts.txt, line {line}: another song is already first\n", stderr


# The concert


def usable_titles():
    no_voices = set(re.findall(r"(Song \d+) +(?:too few|no key)", plain_plan().stdout))
    return [title for title in titles if title not in no_voices]


@cache
def required_songs():
    """The first and last are at the wrong ends of the file."""
    usable = usable_titles()
    return {title: "yes" for title in rng.sample(usable, 10)} | {usable[-1]: "first", usable[0]: "last"}


def run_concert(command, *options):
    write_songs("concert.txt", required_songs())
    return run(command, *CONCERT_OPTIONS, *options, songs_file="concert.txt")


@cache
def concert_plan():
    return run_concert("plan").stdout


@cache
def concert_shifts():
    """Returns each song's shift in `parts`, in the running order."""
    return {row["song"]: int(row["shift"]) for row in rows_of(run_concert("parts"))}


def concert_keys():
    """Returns each song's key as `plan` names it."""
    return dict(re.findall(r"(?m)^\d+\. (Song \d+) in (.*),", concert_plan()))


def in_order(chosen):
    turns = {"first": 0, "last": 2}
    return sorted(chosen, key=lambda title: (turns.get(required_songs().get(title), 1), titles.index(title)))


def stretches_of(order, longest):
    stretches = [[]]
    for title in order:
        if sum(songs[one][0] + GAP for one in stretches[-1]) + songs[title][0] > longest:
            stretches.append([])
        stretches[-1].append(title)
    return stretches


def time_of(chosen):
    intervals = len(stretches_of(in_order(chosen), STRETCH)) - 1
    return sum(songs[title][0] + GAP for title in chosen) - GAP + intervals * (INTERVAL - GAP)


def plain_cues():
    """Returns when each song and interval starts, and then the end, with the most even stretches."""
    order, keys = list(concert_shifts()), concert_keys()
    fewest = len(stretches_of(order, STRETCH))
    longest_song = max(songs[title][0] for title in order)
    tries = (stretches_of(order, longest) for longest in range(longest_song, STRETCH + 1))
    cues, now = [], START
    for stretch in next(way for way in tries if len(way) == fewest):
        if cues:
            cues.append((now, "Interval"))
            now += INTERVAL
        for at, title in enumerate(stretch):
            now += GAP if at else 0
            cues.append((now, f"{title} in {keys[title]}"))
            now += songs[title][0]
    assert fewest > 1 and now == START + time_of(order)
    return cues + [(now, "End")]


def shortened(report, most):
    """Cuts the report's lists by hand, as the committee used to."""
    def cut(found):
        heading, indent, lines = found["heading"], found["outer"] + "  ", found["rows"].splitlines()
        shown = [re.split(" {2,}", line.strip()) for line in lines[:most]]
        width = max(len(name) for name, _ in shown)
        rows = [f"{name:{width}}  {reason}" for name, reason in shown]
        closing = [f"and {len(lines) - most:,} more"] if len(lines) > most else []
        return heading + "".join(f"{indent}{row}\n" for row in rows + closing)

    return re.sub(r"(?m)^(?P<heading>(?P<outer> *)(?:Resting|Songs left out):\n)(?P<rows>(?:.+\n)+)", cut, report)


def check_the_concert_has_its_required_songs_in_order_and_fits():
    order = list(concert_shifts())
    assert order == in_order(order) and set(required_songs()) <= set(order), order
    assert time_of(order) <= CONCERT, time_of(order)


def check_there_is_no_time_for_a_song_that_is_left_out():
    order = list(concert_shifts())
    no_time = re.findall(r"(Song \d+) +no time for it", concert_plan())
    assert no_time == [title for title in usable_titles() if title not in order], no_time
    for title in no_time:
        assert time_of(order + [title]) > CONCERT, title


def check_plan_and_parts_give_the_same_keys():
    keys = concert_keys()
    for title, shift in concert_shifts().items():
        assert keys[title].endswith(f" ({shift:+})") if shift else keys[title] == "C", title


def check_plan_and_timetable_place_the_intervals_evenly():
    cues = plain_cues()
    headings = re.findall(r"\n\n(?:\d+\. )?(Interval|Song \d+ in .*), ", concert_plan())
    assert headings == [what for _, what in cues[:-1]], headings
    lines = run_concert("timetable", "--start", "22:30").stdout.splitlines()
    assert lines == [f"{time.strftime('%H:%M:%S', time.gmtime(at))}  {what}" for at, what in cues], lines


def check_rows_cuts_the_lists_and_nothing_else():
    report = concert_plan()
    assert shortened(report, 1) != report == shortened(report, CHOIRS + SONGS)
    for most in 1, 5, CHOIRS // 2, CHOIRS + SONGS:
        assert run_concert("plan", "--rows", str(most)).stdout == shortened(report, most), most


for check in [
    check_two_runs_give_the_same_program,
    check_keys_has_a_line_for_each_key,
    check_each_seat_is_allowed_and_has_its_plain_strain,
    check_the_program_fits_and_fills_its_time,
    check_plan_shows_the_voices_and_rests_of_the_seats,
    check_plan_names_the_choirs_below_their_promise,
    check_parts_and_timetable_warn_of_broken_promises,
    check_strain_prints_the_plain_scores,
    check_unfinished_songs_are_warned_of_in_a_file_or_a_pipe,
    check_a_second_first_song_is_refused_in_another_chunk,
    check_the_concert_has_its_required_songs_in_order_and_fits,
    check_there_is_no_time_for_a_song_that_is_left_out,
    check_plan_and_parts_give_the_same_keys,
    check_plan_and_timetable_place_the_intervals_evenly,
    check_rows_cuts_the_lists_and_nothing_else,
]:
    print(check.__name__, flush=True)
    check()
