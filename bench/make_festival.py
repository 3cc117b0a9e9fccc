#!/usr/bin/env python3
"""make_festival.py FOLDER CHOIRS SONGS [SEED]

Writes choirs.csv and songs.txt for a made-up festival, as a committee might type them."""
import os
import random
import sys

CENTERS = {"Soprano": 70, "Alto": 64, "Tenor": 58, "Bass": 51, "Treble": 68}
MIXED = ["Soprano", "Alto", "Tenor", "Bass"]
KINDS = [("Segakoor", MIXED)] * 4 + [("Naiskoor", MIXED[:2])] * 2 + [
    ("Meeskoor", MIXED[2:]), ("Lastekoor", ["Treble"]), ("Lastekoor", ["Treble", "Alto"])]
TOWNS = "Tallinna Tartu Pärnu Võru Viljandi Jõgeva Rakvere Kärdla Põlva Narva Türi Elva".split()
TITLES = "Koit Kodutee Põhjatäht Hommikutuul Ööbik Sõnajalg Meri Tuljak".split()
NAMES = "C C# D Eb E F F# G Ab A Bb B".split()
BARS = ["1 1 1 1", "2 1 1", "1.5 0.5 1 1", "0.5 0.5 1 2", "2 2", "4", "3 1", "1/3 1/3 1/3 1 2",
        "0.5 0.5 0.5 0.5 1 1", "0.75 0.25 1 1 1", "1 0.5 0.5 1 1"]


def pitch_name(pitch):
    return f"{NAMES[pitch % 12]}{pitch // 12 - 1}"


def write_choirs(out, rng, count):
    print("choir,promised,section,singers,lowest,easy_low,easy_high,highest", file=out)
    for number in range(count):
        kind, voices = rng.choice(KINDS)
        name, promised = f"{rng.choice(TOWNS)} {number + 1}. {kind}", rng.randint(4, 10)
        width = rng.randint(5, 8)
        for voice in voices:
            low = CENTERS[voice] - width + rng.randint(-1, 1)
            high = CENTERS[voice] + width + rng.randint(-1, 1)
            pitches = (low - rng.randint(1, 4), low, high, high + rng.randint(1, 4))
            print(name, promised, voice, rng.randint(3, 40), *map(pitch_name, pitches), sep=",", file=out)
            promised = ""


def write_notes(out, rng, middle, bar_count):
    spread, pitch, bars = rng.randint(4, 8), middle, []
    for _ in range(bar_count):
        words = []
        for beats in rng.choice(BARS).split():
            pitch += round(rng.gauss((middle - pitch) / 3, 2.5))
            pitch = max(middle - spread, min(middle + spread, pitch))
            words.append(f"{'r' if rng.random() < 0.05 else pitch_name(pitch)}:{beats}")
        bars.append(" ".join(words))
    for at in range(0, bar_count, 4):
        print("  notes:", " | ".join(bars[at:at + 4]), file=out)


def write_songs(out, rng, count, choir_count):
    for number in range(count):
        seconds, tempo, key = rng.randint(120, 360), rng.randint(60, 110), rng.randrange(12)
        key_count = rng.randint(3, 12)
        keys = [NAMES[(key + shift - key_count // 2) % 12] for shift in range(key_count)]
        print(f"song: {rng.choice(TITLES)} {number + 1}\nlength: {seconds // 60}:{seconds % 60:02}", file=out)
        print(f"tempo: {tempo}\nkey: {NAMES[key]}\nallowed: {' '.join(keys)}\n", file=out)
        voices = rng.choice(KINDS)[1]
        for voice in voices:
            with_children = voice == "Soprano" and rng.random() < 0.3
            for name in [f"{voice} 1", f"{voice} 2"] if rng.random() < 0.35 else [voice]:
                print(f"part: {name}\n  sung by: {voice}{', Treble' if with_children else ''}", file=out)
                print(f"  needs: {1 + rng.randint(choir_count // 10, choir_count // 2)}", file=out)
                write_notes(out, rng, CENTERS[voice] + rng.randint(-1, 1), seconds * tempo // 240)
        print(file=out)


def make_festival(folder, choir_count, song_count, seed=1869):
    rng = random.Random(seed)
    os.makedirs(folder, exist_ok=True)
    with open(f"{folder}/choirs.csv", "w", encoding="utf-8") as out:
        write_choirs(out, rng, choir_count)
    with open(f"{folder}/songs.txt", "w", encoding="utf-8") as out:
        write_songs(out, rng, song_count, choir_count)


if __name__ == "__main__":
    make_festival(sys.argv[1], *map(int, sys.argv[2:]))
