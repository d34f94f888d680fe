"""Writes a planner's what-ifs for a gala day: python3 bench/load.py FOLDER [COUNT] [SEED]

FOLDER/runs gets the arguments for one run on each line. Every other plan is built around a path
for the special, so about half have workable timings, and the rest have only misses.
"""
import os
import random
import sys

DAY = 1440
FIRST = "Ash Birch Coombe Dray East Fern Glen High Iron Kings Long Mill".split()
LAST = ["well", "leigh", "ford", " Halt", " Quarry", " Junction"]


def clock(time):
    return "%02d:%02d" % (time % DAY // 60, time % 60)


def quoted(name):
    return '"%s"' % name if " " in name else name


def cells(calls, margin):
    """Yields each track and minute that's held. Track 2p is place p, and the odd ones are sections."""
    for (place, arrive, depart), after in zip(calls, calls[1:] + [None]):
        for time in range(arrive, depart + margin):
            yield 2 * place, time % DAY
        if after:
            for time in range(depart, after[1] + margin):
                yield place + after[0], time % DAY


def any_train(rng, runs):
    place, step = rng.randrange(len(runs) + 1), rng.choice([-1, 1])
    now = rng.randrange(DAY) if rng.random() < 0.3 else rng.randrange(6 * 60, 22 * 60)
    calls = []
    for _ in range(rng.randint(9, 40)):
        depart = now + rng.choice([0, 0, 1, 1, 2, 5])
        calls.append((place, now, depart))
        if not 0 <= place + step <= len(runs):
            step = -step
        now = depart + max(runs[min(place, place + step)][step < 0] + rng.randint(-1, 1), 1)
        place += step
    return calls


def any_plan(rng, has_path):
    size, margin, max_wait = rng.randint(12, 40), rng.randint(2, 20), rng.randint(10, 120)
    names = [quoted(name) for name in rng.sample([a + b for a in FIRST for b in LAST], size)]
    loops = [rng.choice([90, 140, 180, 250]) if rng.random() < 0.75 else 0 for _ in names]
    runs = [(rng.randint(2, 7), rng.randint(2, 7)) for _ in names[1:]]
    width = rng.choice([180, DAY - 1, rng.randint(180, DAY - 1), rng.randint(180, DAY - 1)])
    earliest = rng.randrange(DAY)
    water = rng.randrange(1, size - 1), rng.randrange(1, size - 1)

    # The stops, by their stage of the route.
    route = list(range(size)) + list(range(size - 2, -1, -1))
    stops = {0: ("stop", 10), water[0]: ("water", 6), size - 1: ("stop", 15)}
    stops.update({2 * size - 2 - water[1]: ("water", 6), 2 * size - 2: ("stop", 5)})

    path, now = [], earliest + rng.randint(0, width) - 10
    for stage, place in enumerate(route):
        if stage > 0:
            now += runs[min(place, route[stage - 1])][stage >= size]
        wait = rng.randint(0, 10) if 0 < stage < len(route) - 1 and rng.random() < 0.1 else 0
        depart = now + stops.get(stage, ("", 0))[1] + wait
        path.append((place, now, depart))
        now = depart
    kept_clear = set(cells(path, margin)) if has_path else set()

    timetable, sidings = [], {route[0], route[-1]}
    for number in range(rng.randint(30, 240)):
        calls = any_train(rng, runs)
        while not kept_clear.isdisjoint(cells(calls, margin)):
            calls = any_train(rng, runs)
        kind, length = rng.choice([("Steam", 130), ("Railcar", 40), ("Diesel", 85), ("Goods", 160)])
        sidings.update([calls[0][0], calls[-1][0]])
        timetable.append('\ntrain "%s %s %d" length %d' % (clock(calls[0][2]), kind, number, length))
        for place, arrive, depart in calls:
            times = clock(arrive) + ("-" + clock(depart) if depart > arrive else "")
            timetable.append("  at %s %s" % (names[place], times))

    lines = ["margin %d" % margin]
    for place, name in enumerate(names):
        if place > 0:
            lines.append("section %d %d" % runs[place - 1])
        loop = " loop %d" % loops[place] if loops[place] else ""
        lines.append("place " + name + loop + (" siding" if place in sidings else ""))
    lines += timetable

    wanted = earliest + rng.randint(0, width)
    lines.append('\nspecial "Wedding special" length 110')
    lines.append("  leave %s window %s-%s" % (clock(wanted), clock(earliest), clock(earliest + width)))
    lines.append("  wait %d" % max_wait)
    for stage in sorted(stops):
        lines.append("  %s %s %d" % (stops[stage][0], names[route[stage]], stops[stage][1]))
    return "\n".join(lines) + "\n"


def main(folder, count=200, seed=1):
    rng = random.Random(int(seed))
    os.makedirs(folder, exist_ok=True)
    with open(os.path.join(folder, "runs"), "w") as runs:
        for number in range(int(count)):
            path = os.path.join(folder, "%d.plan" % number)
            with open(path, "w") as plan:
                plan.write(any_plan(rng, has_path=number % 2 == 0))
            runs.write("%s -n %d\n" % (path, rng.randint(3, 20)))


main(*sys.argv[1:])
