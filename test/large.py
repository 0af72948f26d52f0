#!/usr/bin/env python3
# Runs the built program on a year of pictures from a large reserve, and checks its figures against
# a plain model that shares no code with it. The model takes exact times and no slots.
import bisect
import collections
import csv
import datetime
import functools
import itertools
import math
import os
import random
import re
import subprocess
import xml.etree.ElementTree as xml

DAYS, CAMERAS, SPECIES, BURSTS = 365, 100, 30, 200_000
DAY, SLOTS = 86_400, 288
SEASONS = {"Early": range(0, 90 * DAY), "Late": range(90 * DAY, 270 * DAY)}
MARK = "may reflect the cameras' hours"


# The survey. A picture is a species, a camera and a second of the year.

def sun_events():
    """Returns sunrises and sunsets in turn, with one more date at each end. Days run from 8 to 16 hours."""
    events = []
    for day in range(-1, DAYS + 1):
        half = round(6 * 3600 - 2 * 3600 * math.cos(math.tau * day / 365))
        events += [day * DAY + 45_000 - half, day * DAY + 45_000 + half]
    return events


EVENTS = sun_events()
SUNRISE = sum(t % DAY for t in EVENTS[2:-2:2]) // DAYS
SUNSET = sum(t % DAY for t in EVENTS[3:-2:2]) // DAYS


def works_all_day(camera):
    """One camera in four does, and the rest are off from 08:00 to 16:00."""
    return camera % 4 == 0


def is_working(camera, second):
    return 0 <= second < DAYS * DAY and (works_all_day(camera) or not 8 <= second % DAY / 3600 < 16)


def all_are_working(second):
    return is_working(1, second)


def cameras_working(second):
    return 100 if all_are_working(second) else 25


def make_pictures():
    rng, pictures = random.Random(1), []
    for _ in range(BURSTS):
        species, camera = rng.randrange(SPECIES), rng.randrange(CAMERAS)
        second = rng.randrange(DAYS) * DAY + round(rng.gauss(species * DAY / SPECIES, 7200))
        for _ in range(5):
            pictures.append((species, camera, second))
            second += rng.choice([0, 2, 60, 1800, 1801])
    rng.shuffle(pictures)
    return pictures


def stamp(second):
    return str(datetime.datetime(2026, 1, 1) + datetime.timedelta(seconds=second))


def save(name, header, rows):
    with open(name, "w") as file:
        file.write("\n".join([header, *rows]) + "\n")


def save_survey(pictures):
    """Saves the three files, and a parts file for the waterholes and one for the seasons."""
    save("sun.csv", "date,sunrise,sunset",
         [f"{stamp(a).replace(' ', ',')},{stamp(b)[11:]}" for a, b in zip(EVENTS[::2], EVENTS[1::2])])
    save("cameras.csv", "camera,start,end", [
        f"C{camera},{stamp(day * DAY + start * 3600)},{stamp(day * DAY + end * 3600)}"
        for camera, day in itertools.product(range(CAMERAS), range(DAYS))
        for start, end in ([(0, 24)] if works_all_day(camera) else [(0, 8), (16, 24)])])
    save("seen.csv", "camera,species,time", [f"C{c},S{s},{stamp(t)}" for s, c, t in pictures])
    save("waterholes.csv", "part,camera,from,to", [f"At {camera},C{camera},," for camera in range(CAMERAS)])

    # The seasons have only the cameras that are off at midday, so they hatch different hours.
    save("seasons.csv", "part,camera,from,to", [
        f"{name},C{camera},{stamp(season[0])[:10]},{stamp(season[-1])[:10]}"
        for name, season in SEASONS.items() for camera in range(CAMERAS) if not works_all_day(camera)])


# The model.

def find_visits(pictures):
    """Returns each burst's first picture from its camera's hours."""
    in_order, bursts = sorted(pictures), []
    for before, now in zip([(-1, -1, 0)] + in_order, in_order):
        if before[:2] != now[:2] or now[2] - before[2] > 1800:
            bursts.append([])
        if is_working(*now[1:]):
            bursts[-1].append(now)
    return [burst[0] for burst in bursts if burst]


def angle(second):
    at = bisect.bisect_right(EVENTS, second) - 1
    part = (second - EVENTS[at]) / (EVENTS[at + 1] - EVENTS[at])
    start, end = (SUNSET, SUNRISE + DAY) if at % 2 else (SUNRISE, SUNSET)
    return math.tau * (start + part * (end - start)) / DAY


def slot_at(second):
    return int(angle(second) / math.tau * SLOTS) % SLOTS


def middle_of(slot):
    return math.tau * (slot + 0.5) / SLOTS


def is_night(second):
    return bisect.bisect_right(EVENTS, second) % 2 == 0


def smoothed(weighted_angles, places=[math.tau * step / 96 for step in range(96)]):
    sharpness = (math.tau * 45 * 60 / DAY) ** -2
    return [
        sum(weight * math.exp(sharpness * (math.cos(a - place) - 1))
            for a, weight in weighted_angles)
        for place in places]


def scaled(rates):
    return [rate / sum(rates) for rate in rates]


@functools.cache
def year_watched(weight_at):
    """Smooths the year's watching, which is sampled every 20 minutes."""
    return smoothed([(angle(t), weight_at(t)) for t in range(600, DAYS * DAY, 1200)])


@functools.cache
def minutes_by_slot(season):
    return collections.Counter(slot_at(t) for t in season[30::60] if all_are_working(t))


def season_rates(visits, species, season, slots):
    """Returns a species' curve in a season, at the middles of these slots."""
    places = [middle_of(slot) for slot in slots]
    seen = [(angle(t), 1) for s, c, t in visits if s == species and not works_all_day(c) and t in season]
    watched = [(middle_of(slot), minutes) for slot, minutes in minutes_by_slot(season).items()]
    return [n / w for n, w in zip(smoothed(seen, places), smoothed(watched, places))]


# The program.

def run_with(*options):
    """Returns standard output and standard error."""
    run = subprocess.run(
        [os.environ["PROGRAM"], "seen.csv", "--sun", "sun.csv", "--cameras", "cameras.csv", *options],
        capture_output=True, check=True, timeout=60)
    return run.stdout.decode(), run.stderr.decode()


def table_with(*options):
    table, _ = run_with("--table", *options)
    return list(csv.DictReader(table.splitlines()))


def species_cells(rows, column):
    return {(row["part"], row["species"]): row[column] for row in rows if row["visits"]}


def read_cards(svg):
    """Returns each card's caption, and its marks of doubt, by the species in its title."""
    captions, marks = {}, {}
    for card in xml.fromstring(svg).findall("{*}g"):
        title, caption, _detail, *mark = ("".join(text.itertext()) for text in card.findall("{*}text"))
        names = frozenset(re.findall(r"S\d+", title))
        captions[names], marks[names] = caption, mark
    return captions, marks


# The checks.

def check_counts(pictures, visits, captions, stderr):
    left_out = sum(not is_working(camera, second) for _, camera, second in pictures)
    assert f"Left out: {left_out:,} pictures" in stderr, stderr
    assert len(captions) == 1 + SPECIES + SPECIES * (SPECIES - 1) // 2, len(captions)
    assert captions[frozenset()] == f"{DAYS * (25 * 24 + 75 * 16):,} camera-hours"
    counts = collections.Counter(species for species, _, _ in visits)
    for species in range(SPECIES):
        assert captions[frozenset([f"S{species}"])] == f"{counts[species]:,} visits", species


def check_overlaps(visits, captions):
    curves = {}
    for species in [0, 3, 9, 12, 15, 28]:
        seen = smoothed([(angle(t), 1) for s, _, t in visits if s == species])
        curves[species] = scaled([n / w for n, w in zip(seen, year_watched(cameras_working))])

    # The chart rounds to a whole percent.
    for a, b in itertools.combinations(curves, 2):
        expected = 100 * sum(map(min, curves[a], curves[b]))
        printed = int(captions[frozenset([f"S{a}", f"S{b}"])].split("%")[0])
        assert abs(printed - expected) < 0.7, (a, b, printed, expected)


def check_doubts(visits, marks, stderr):
    # Cameras with the same hours can be taken together. No species here is near the limit.
    all_day, part_day = year_watched(lambda _: 1), year_watched(all_are_working)
    pooled = year_watched(cameras_working)
    counts = collections.Counter((species, works_all_day(camera)) for species, camera, _ in visits)
    doubtful = set()
    for species in range(SPECIES):
        rates = counts[species, True] / 24, counts[species, False] / 16
        steady = [(rates[0] * a + rates[1] * p) / w for a, p, w in zip(all_day, part_day, pooled)]
        ratio = min(steady) / max(steady)
        assert abs(ratio - 2 / 3) > 0.005, (species, ratio)
        if ratio < 2 / 3:
            doubtful.add(f"S{species}")

    assert 0 < len(doubtful) < SPECIES, doubtful
    for names, mark in marks.items():
        assert mark == ([MARK] if names & doubtful else []), names
    assert stderr.splitlines()[1:] == [
        f"waterhole: {name}'s curve {MARK}, and not its habits"
        for names in marks if len(names) == 1 for name in names & doubtful]


def check_waterholes(visits):
    """One waterhole for each camera makes well over 100,000 comparisons."""
    rows = table_with("--parts", "waterholes.csv")
    counts = collections.Counter((camera, species) for species, camera, _ in visits)
    assert {(row["part"], row["species"]): (row["visits"], row["hours"]) for row in rows if row["visits"]} == {
        (f"At {camera}", f"S{species}"):
            (str(counts[camera, species]), f"{DAYS * (24 if works_all_day(camera) else 16)}.0")
        for camera in range(CAMERAS) for species in range(SPECIES)}
    assert sum(row["species"] == row["other_species"] for row in rows) > 100_000


def check_season_overlaps(visits, rows):
    early, late = (minutes_by_slot(season) for season in SEASONS.values())
    in_both = sorted(early.keys() & late.keys())
    assert len(in_both) < max(len(early), len(late))
    for species in [0, 9, 12, 21]:
        curves = [scaled(season_rates(visits, species, season, in_both)) for season in SEASONS.values()]
        [printed] = [row["overlap"] for row in rows if row["species"] == row["other_species"] == f"S{species}"]
        assert abs(int(printed) - 100 * sum(map(min, *curves))) < 0.7, (species, printed)


def check_season_peaks(visits, rows):
    """A peak is blank just when it's within 45 minutes, or 9 slots, of one that the season never watched."""
    peaks, judged = species_cells(rows, "peak"), set()
    for name, season in SEASONS.items():
        slots = minutes_by_slot(season).keys()
        hatched = [slot for slot in range(SLOTS) if slot not in slots]
        for species in range(0, SPECIES, 3):
            _, peak = max(zip(season_rates(visits, species, season, slots), slots))
            clear = min(min((peak - slot) % SLOTS, (slot - peak) % SLOTS) for slot in hatched)

            # The model's peak may be a slot from the program's, but none of these is at the limit.
            assert clear not in (9, 10), (name, species)
            assert (peaks[name, f"S{species}"] == "") == (clear <= 9), (name, species, clear)
            judged.add(clear <= 9)
    assert judged == {False, True}


def check_season_chart(rows):
    """The chart has the rows' figures, in their order."""
    svg, _ = run_with("--parts", "seasons.csv")
    assert re.findall(r">(\d+)% overlap<", svg) == [row["overlap"] for row in rows if row["overlap"]]
    xml.fromstring(svg)


def check_waterhole_shares(visits):
    """A camera that works all day gives a plain count, and one that's off at midday no share."""
    counts = collections.Counter((f"At {c}", f"S{s}") for s, c, _ in visits)
    by_night = collections.Counter((f"At {c}", f"S{s}") for s, c, t in visits if is_night(t))
    assert species_cells(table_with("--night", "--parts", "waterholes.csv"), "night") == {
        key: str((200 * by_night[key] + counts[key]) // (2 * counts[key])) if works_all_day(camera) else ""
        for camera in range(CAMERAS) for key in [(f"At {camera}", f"S{s}") for s in range(SPECIES)]}


def check_pooled_shares(visits):
    """Together, the cameras weight each visit by how many were working in its slot, on average."""
    working = collections.defaultdict(list)
    for second in range(30, DAYS * DAY, 60):
        working[slot_at(second)].append(cameras_working(second))
    weights = {slot: len(own) / sum(own) for slot, own in working.items()}
    fewest_visits = min(collections.Counter(species for species, _, _ in visits).values())
    assert max(weights.values()) / min(weights.values()) / fewest_visits < 0.1  # So none is withheld.

    night_and_day = collections.Counter()
    for species, _, second in visits:
        night_and_day[species, is_night(second)] += weights[slot_at(second)]
    shares = species_cells(table_with("--night"), "night")
    for species in range(SPECIES):
        night, light = night_and_day[species, True], night_and_day[species, False]
        assert abs(int(shares["", f"S{species}"]) - 100 * night / (night + light)) < 0.55, species

    svg, _ = run_with("--night")
    assert re.findall(r">(\d+)% by night<", svg) == list(shares.values())


def main():
    pictures = make_pictures()
    save_survey(pictures)
    visits = find_visits(pictures)

    svg, stderr = run_with()
    captions, marks = read_cards(svg)
    check_counts(pictures, visits, captions, stderr)
    check_overlaps(visits, captions)
    check_doubts(visits, marks, stderr)

    check_waterholes(visits)
    season_rows = table_with("--parts", "seasons.csv")
    check_season_overlaps(visits, season_rows)
    check_season_peaks(visits, season_rows)
    check_season_chart(season_rows)

    check_waterhole_shares(visits)
    check_pooled_shares(visits)


main()
