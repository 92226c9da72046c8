"""Prints the scans of an invented town hall, whose desks have known habits.

Usage: python3 town_hall.py DAYS FOLDERS_A_DAY
examples/town-hall.csv was made with 12 and 8.
"""
import random
import sys
from datetime import datetime, timedelta

MONDAY = datetime(2026, 11, 2)
DAY = 24 * 60
COURIER_HOURS = [8, 11, 14]
rng = random.Random(1)

# In the order that folders visit them: a name, the weekdays and hours of its sittings, and how it
# picks from a pile of (arrived, folder, is_urgent).
DESKS = [
    ("Intake", range(5), [10, 15], min),
    ("Planning", range(5), [10.5], max),
    ("Treasury", range(5), [9, 13], rng.choice),
    ("Mayor", [1, 4], [16], lambda pile: min(pile, key=lambda item: (not item[2], item))),
]


def scan(minute, folder, desk, event, is_urgent=False):
    time = MONDAY + timedelta(minutes=minute)
    return f"{time:%Y-%m-%d %H:%M},{folder},{desk},{event},{'urgent' if is_urgent else ''}"


def next_delivery(minute):
    midnight = minute - minute % DAY
    rounds = [midnight + day * DAY + hour * 60 for day in (0, 1) for hour in COURIER_HOURS]
    return min(start for start in rounds if start > minute) + rng.randrange(5, 20)


def sitting(trays, index, now):
    name, _, _, pick = DESKS[index]
    for _ in range(7 if name == "Planning" else 24):
        pile = [item for item in trays[index] if item[0] < now]
        if not pile:
            return
        item = pick(pile)
        trays[index].remove(item)
        _, folder, is_urgent = item
        yield scan(now, folder, name, "stamp")
        if index + 1 < len(DESKS):
            arrived = next_delivery(now)
            trays[index + 1].append((arrived, folder, is_urgent))
            yield scan(arrived, folder, DESKS[index + 1][0], "in")
        now += rng.randrange(2, 6)


def scans(days, folders_a_day):
    trays = [[] for _ in DESKS]
    count = 0
    for day in range(days):
        for _ in range(folders_a_day if day % 7 < 5 else 0):
            count += 1
            arrived = day * DAY + rng.randrange(8 * 60, 16 * 60)
            folder, is_urgent = f"F{count:03}", rng.random() < 0.3
            trays[0].append((arrived, folder, is_urgent))
            yield scan(arrived, folder, "Intake", "in", is_urgent)
        for index, (_, weekdays, hours, _) in enumerate(DESKS):
            for hour in hours if day % 7 in weekdays else []:
                yield from sitting(trays, index, day * DAY + int(hour * 60) + rng.randrange(5))


print("time,folder,desk,event,urgency")
print("\n".join(sorted(scans(int(sys.argv[1]), int(sys.argv[2])))))
