#!/usr/bin/env python3
"""Plans concerts of 1,000 choirs and 200 songs that have nearly 200,000 candidate programs, most of
them for the required songs' keys. Each has to be the best, and be found quickly."""
import os
import random
import re
import subprocess
from functools import cache

# A release has to take under a second. The tests' build is about four times slower.
MAX_SECONDS = 2
rng = random.Random(1869)

# Each choir has one section, whose range is an octave, so each key of a song suits different choirs.
choirs = [(rng.randint(0, 2), rng.randint(3, 40), rng.randint(44, 68)) for _ in range(1000)]
owed = [sum(1 << at for at, choir in enumerate(choirs) if choir[0] >= songs) for songs in (1, 2)]
with open("choirs.csv", "w") as out:
    print("choir,promised,section,singers,lowest,easy_low,easy_high,highest", file=out)
    for at, (promised, singers, low) in enumerate(choirs):
        print(f"Choir {at}", promised, "Alto", singers, low, low, low + 12, low + 12, sep=",", file=out)


def make_songs(count, keys, required="no"):
    """They all last three minutes, and have a low note and a high one."""
    return [(required, range(-6, keys - 6), rng.randint(58, 61), rng.randint(64, 68)) for _ in range(count)]


@cache
def voices(low, high):
    """Returns the choirs that can sing these notes, as a set of bits, and their singers."""
    able = [at for at, choir in enumerate(choirs) if choir[2] <= low and high <= choir[2] + 12]
    return sum(1 << at for at in able), sum(choirs[at][1] for at in able)


def keys_of(song):
    _, shifts, low, high = song
    return {shift: voices(low + shift, high + shift) for shift in shifts}


def best_merit(choices):
    """Takes one key from each of the choices, and returns the most promised songs and then singers."""
    programs = [(0, 0, 0)]  # The choirs that sing once, those that sing twice, and the singers.
    for keys in choices:
        programs = [(once | able, twice | once & able, total + singers)
                    for once, twice, total in programs for able, singers in keys]
    return max((bin(once & owed[0]).count("1") + bin(twice & owed[1]).count("1"), total)
               for once, twice, total in programs)


def check(songs, options, has_time_for_one):
    with open("songs.txt", "w") as out:
        for at, (required, shifts, low, high) in enumerate(songs):
            print(f"song: Song {at}\nrequired: {required}\nlength: 3:00\ntempo: 60\nkey: C", file=out)
            print("allowed:", *shifts, f"\npart: Alto\nnotes: {low}:90 {high}:90", file=out)

    # This is the processor's time, which a busy machine adds little to.
    start = os.times().children_user
    words = [os.environ["PROGRAM"], "plan", "choirs.csv", "songs.txt", *options.split()]
    report = subprocess.run(words, check=True, stdout=subprocess.PIPE, encoding="utf-8").stdout
    seconds = os.times().children_user - start
    print(f"plan {options} took {seconds:.2f} s")
    assert seconds < MAX_SECONDS and report.startswith("The best program has"), (seconds, report[:80])

    choices = [list(keys_of(song).values()) for song in songs if song[0] != "no"]
    if has_time_for_one:
        choices.append([key for song in songs if song[0] == "no" for key in keys_of(song).values()])
    pieces = re.findall(r"(?m)^\d+\. Song (\d+) in \S+?(?: \((.*)\))?,", report)
    sung = [[keys_of(songs[int(at)])[int(shift or 0)]] for at, shift in pieces]
    assert len(sung) == len(choices) and best_merit(sung) == best_merit(choices), pieces


songs = make_songs(1, 7, "first") + make_songs(197, 12) + make_songs(1, 6, "yes") + make_songs(1, 2, "last")
check(songs, "--time 12m", has_time_for_one=True)
check(songs, "--time 20m --stretch 12m --interval 10m", has_time_for_one=True)

songs = make_songs(189, 12) + make_songs(11, 3, "yes")
check(songs, "--time 33m", has_time_for_one=False)
check(songs, "--time 40m --stretch 33m --interval 10m", has_time_for_one=False)
