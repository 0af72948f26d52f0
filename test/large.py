#!/usr/bin/env python3
# Runs the built program on a year of pictures from a large reserve, and checks its figures against
# a plain model that shares no code with it. The model takes exact times and no slots.
import bisect
import collections
import csv
import datetime
import itertools
import math
import os
import random
import re
import subprocess
import xml.etree.ElementTree as xml

DAYS, CAMERAS, SPECIES, BURSTS = 365, 100, 30, 200_000
DAY = 86_400
rng = random.Random(1)


def stamp(second):
    return str(datetime.datetime(2026, 1, 1) + datetime.timedelta(seconds=second))


def save(name, header, rows):
    with open(name, "w") as file:
        file.write("\n".join([header, *rows]) + "\n")


# Sunrises and sunsets in turn, with one more date at each end. Days run from 8 to 16 hours.
events = []
for day in range(-1, DAYS + 1):
    half = round(6 * 3600 - 2 * 3600 * math.cos(math.tau * day / 365))
    events += [day * DAY + 45_000 - half, day * DAY + 45_000 + half]
sunrise = sum(t % DAY for t in events[2:-2:2]) // DAYS
sunset = sum(t % DAY for t in events[3:-2:2]) // DAYS


def angle(second):
    at = bisect.bisect_right(events, second) - 1
    part = (second - events[at]) / (events[at + 1] - events[at])
    start, end = (sunset, sunrise + DAY) if at % 2 else (sunrise, sunset)
    return math.tau * (start + part * (end - start)) / DAY


# One camera in four works all day, and the rest are off from 08:00 to 16:00.
def is_working(camera, second):
    return 0 <= second < DAYS * DAY and (camera % 4 == 0 or not 8 <= second % DAY / 3600 < 16)


periods = []
for camera, day in itertools.product(range(CAMERAS), range(DAYS)):
    for start, end in [(0, 24)] if camera % 4 == 0 else [(0, 8), (16, 24)]:
        periods.append(f"C{camera},{stamp(day * DAY + start * 3600)},{stamp(day * DAY + end * 3600)}")

pictures = []
for _ in range(BURSTS):
    species, camera = rng.randrange(SPECIES), rng.randrange(CAMERAS)
    second = rng.randrange(DAYS) * DAY + round(rng.gauss(species * DAY / SPECIES, 7200))
    for _ in range(5):
        pictures.append((species, camera, second))
        second += rng.choice([0, 2, 60, 1800, 1801])
rng.shuffle(pictures)

save("sun.csv", "date,sunrise,sunset",
     [f"{stamp(a).replace(' ', ',')},{stamp(b)[11:]}" for a, b in zip(events[::2], events[1::2])])
save("cameras.csv", "camera,start,end", periods)
save("seen.csv", "camera,species,time", [f"C{c},S{s},{stamp(t)}" for s, c, t in pictures])


def run_with(*options):
    return subprocess.run(
        [os.environ["PROGRAM"], "seen.csv", "--sun", "sun.csv", "--cameras", "cameras.csv", *options],
        capture_output=True, check=True, timeout=60)


run = run_with()

counted = [picture for picture in pictures if is_working(*picture[1:])]
assert f"Left out: {len(pictures) - len(counted):,} pictures" in run.stderr.decode(), run.stderr
in_order, bursts, visits = sorted(pictures), [], [[] for _ in range(SPECIES)]
for before, now in zip([(-1, -1, 0)] + in_order, in_order):
    if before[:2] != now[:2] or now[2] - before[2] > 1800:
        bursts.append([])
    if is_working(*now[1:]):
        bursts[-1].append(now)
at_all_day_cameras = [0] * SPECIES
for (species, camera, second), *_ in filter(None, bursts):
    visits[species].append(angle(second))
    at_all_day_cameras[species] += camera % 4 == 0

# Each card has a title, a caption, a detail, and perhaps a warning.
captions, marks = {}, {}
for card in xml.fromstring(run.stdout).findall("{*}g"):
    title, caption, _, *mark = ("".join(text.itertext()) for text in card.findall("{*}text"))
    names = frozenset(re.findall(r"S\d+", title))
    captions[names], marks[names] = caption, mark
assert len(captions) == 1 + SPECIES + SPECIES * (SPECIES - 1) // 2, len(captions)
assert captions[frozenset()] == f"{DAYS * (25 * 24 + 75 * 16):,} camera-hours"
for species in range(SPECIES):
    assert captions[frozenset([f"S{species}"])] == f"{len(visits[species]):,} visits", species


def smoothed(weighted_angles, places=[math.tau * step / 96 for step in range(96)]):
    sharpness = (math.tau * 45 * 60 / DAY) ** -2
    return [
        sum(weight * math.exp(sharpness * (math.cos(a - place) - 1))
            for a, weight in weighted_angles)
        for place in places]


samples = range(600, DAYS * DAY, 1200)
watched = smoothed([(angle(t), 100 if is_working(1, t) else 25) for t in samples])
shares = {}
for species in [0, 3, 9, 12, 15, 28]:
    rates = [n / w for n, w in zip(smoothed([(a, 1) for a in visits[species]]), watched)]
    shares[species] = [rate / sum(rates) for rate in rates]

# The chart rounds to a whole percent.
for a, b in itertools.combinations(shares, 2):
    expected = 100 * sum(map(min, shares[a], shares[b]))
    printed = int(captions[frozenset([f"S{a}", f"S{b}"])].split("%")[0])
    assert abs(printed - expected) < 0.7, (a, b, printed, expected)

# Cameras with the same hours can be taken together. No species here is near the limit.
all_day = smoothed([(angle(t), 1) for t in samples])
part_day = smoothed([(angle(t), 1) for t in samples if is_working(1, t)])
doubtful = set()
for species, count in enumerate(at_all_day_cameras):
    rates = count / 24, (len(visits[species]) - count) / 16
    steady = [(rates[0] * a + rates[1] * p) / w for a, p, w in zip(all_day, part_day, watched)]
    ratio = min(steady) / max(steady)
    assert abs(ratio - 2 / 3) > 0.005, (species, ratio)
    if ratio < 2 / 3:
        doubtful.add(f"S{species}")

assert 0 < len(doubtful) < SPECIES, doubtful
for names, mark in marks.items():
    assert mark == (["may reflect the cameras' hours"] if names & doubtful else []), names
assert run.stderr.decode().splitlines()[1:] == [
    f"waterhole: {name}'s curve may reflect the cameras' hours, and not its habits"
    for names in marks if len(names) == 1 for name in names & doubtful]

# Parts. One waterhole for each camera makes well over 100,000 comparisons.
firsts = [burst[0] for burst in bursts if burst]


def table_of(parts):
    save("parts.csv", "part,camera,from,to", parts)
    return list(csv.DictReader(run_with("--parts", "parts.csv", "--table").stdout.decode().splitlines()))


rows = table_of([f"At {camera},C{camera},," for camera in range(CAMERAS)])
counts = collections.Counter((f"At {camera}", f"S{species}") for species, camera, _ in firsts)
assert {(row["part"], row["species"]): (row["visits"], row["hours"]) for row in rows if row["visits"]} == {
    (f"At {camera}", f"S{species}"):
        (str(counts[f"At {camera}", f"S{species}"]), f"{DAYS * (16 if camera % 4 else 24)}.0")
    for camera in range(CAMERAS) for species in range(SPECIES)}
assert sum(row["species"] == row["other_species"] for row in rows) > 100_000

# The cameras that are off at midday, in two seasons, which hatch different hours.
SEASONS = {"Early": range(0, 90 * DAY), "Late": range(90 * DAY, 270 * DAY)}
rows = table_of([
    f"{name},C{camera},{stamp(season[0])[:10]},{stamp(season[-1])[:10]}"
    for name, season in SEASONS.items() for camera in range(CAMERAS) if camera % 4])
minutes = {name: [angle(t) for t in season[30::60] if is_working(1, t)] for name, season in SEASONS.items()}
slots = [collections.Counter(int(a / math.tau * 288) % 288 for a in own) for own in minutes.values()]
in_both = sorted(slots[0].keys() & slots[1].keys())
assert len(in_both) < max(map(len, slots))


def at_shared_slots(weighted_angles):
    return smoothed(weighted_angles, [math.tau * (slot + 0.5) / 288 for slot in in_both])


watched = [at_shared_slots([(math.tau * (slot + 0.5) / 288, n) for slot, n in own.items()]) for own in slots]
for species in [0, 9, 12, 21]:
    curves = []
    for season, hours in zip(SEASONS.values(), watched):
        seen = at_shared_slots([(angle(t), 1) for s, c, t in firsts if s == species and c % 4 and t in season])
        rates = [n / w for n, w in zip(seen, hours)]
        curves.append([rate / sum(rates) for rate in rates])
    [printed] = [row["overlap"] for row in rows if row["species"] == row["other_species"] == f"S{species}"]
    assert abs(int(printed) - 100 * sum(map(min, *curves))) < 0.7, (species, printed)

# A peak is blank just when it's within 45 minutes, or 9 slots, of one that the season never watched.
# The model's peak may be a slot from the program's, but none of these is at the limit.
peaks, judged = {(row["part"], row["species"]): row["peak"] for row in rows if row["visits"]}, set()
for (name, season), own in zip(SEASONS.items(), slots):
    places = [math.tau * (slot + 0.5) / 288 for slot in own]
    hours = smoothed(list(zip(places, own.values())), places)
    for species in range(0, SPECIES, 3):
        seen = smoothed([(angle(t), 1) for s, c, t in firsts if s == species and c % 4 and t in season], places)
        _, peak = max((n / w, slot) for n, w, slot in zip(seen, hours, own))
        clear = min(min((peak - slot) % 288, (slot - peak) % 288) for slot in range(288) if slot not in own)
        assert clear not in (9, 10), (name, species)
        assert (peaks[name, f"S{species}"] == "") == (clear <= 9), (name, species, clear)
        judged.add(clear <= 9)
assert judged == {False, True}

# The chart has those rows' figures, in their order.
drawn = run_with("--parts", "parts.csv").stdout.decode()
assert re.findall(r">(\d+)% overlap<", drawn) == [row["overlap"] for row in rows if row["overlap"]]
xml.fromstring(drawn)

# Shares by night. A camera that works all day gives a plain count, and one that's off at midday none.
def is_night(second):
    return bisect.bisect_right(events, second) % 2 == 0


def shares_by_night(*options):
    table = csv.DictReader(run_with("--night", "--table", *options).stdout.decode().splitlines())
    return {(row["part"], row["species"]): row["night"] for row in table if row["visits"]}


save("parts.csv", "part,camera,from,to", [f"At {camera},C{camera},," for camera in range(CAMERAS)])
by_night = collections.Counter((f"At {c}", f"S{s}") for s, c, t in firsts if is_night(t))
assert shares_by_night("--parts", "parts.csv") == {
    key: str((200 * by_night[key] + counts[key]) // (2 * counts[key])) if camera % 4 == 0 else ""
    for camera in range(CAMERAS) for key in [(f"At {camera}", f"S{s}") for s in range(SPECIES)]}


# Together, they weight each visit by how many cameras were working in its slot, on average.
def slot_at(second):
    return int(angle(second) / math.tau * 288) % 288


working = collections.defaultdict(list)
for second in range(30, DAYS * DAY, 60):
    working[slot_at(second)].append(100 if is_working(1, second) else 25)
weights = {slot: len(own) / sum(own) for slot, own in working.items()}
assert max(weights.values()) / min(weights.values()) / min(map(len, visits)) < 0.1  # So none is withheld.
night_and_day = collections.Counter()
for species, _, second in firsts:
    night_and_day[species, is_night(second)] += weights[slot_at(second)]
printed = shares_by_night()
for species in range(SPECIES):
    night, light = night_and_day[species, True], night_and_day[species, False]
    assert abs(int(printed["", f"S{species}"]) - 100 * night / (night + light)) < 0.55, species
assert re.findall(r">(\d+)% by night<", run_with("--night").stdout.decode()) == list(printed.values())
