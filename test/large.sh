#!/bin/sh
# Runs the built program, $PROGRAM, on five large logs: years of a town hall, a deep pile, many stuck
# folders, a desk that only leans, and a log with all three slips.
set -eu

# About 200,000 scans, from desks whose habits are known.
python3 "$(dirname "$0")/town_hall.py" 6000 6 > long.csv
"$PROGRAM" long.csv desks --csv > desks
cut -d, -f1,2 desks > habits
diff - habits <<END
"desk","habit"
Intake,oldest first
Mayor,most urgent first
Planning,newest first
Treasury,no clear habit
END

"$PROGRAM" long.csv folders --csv > folders
awk -F, 'NR > 1 && ($4 != $5 + $6 + $8 + $9 || $7 > $6) { print "wrong parts: " $0; exit 1 }' folders
test "$(grep -c '^F' folders)" = "$(grep -c ',Intake,in,' long.csv)"

# The table is more than a pipe holds, so head is gone before it's all written.
echo '2027-01-04 11:40,X1,Mayor,stamp,' >> long.csv
"$PROGRAM" long.csv folders 2> warning | head -n 3 > /dev/null
echo 'piles: the waits leave out 1 folder with a missed scan: see gaps' | diff - warning

# 150,000 folders arrive a minute apart, and then each has a sitting to itself, the newest first.
# Anything that looked through the pile at every stamp would take far too long.
python3 - > deep.csv <<END
from datetime import datetime, timedelta
print("time,folder,desk,event")
for i in range(150_000):
    print(f"{datetime(2000, 1, 1) + timedelta(minutes=i)},F{i},Attic,in")
    print(f"{datetime(2020, 1, 1) - timedelta(hours=i)},F{i},Attic,stamp")
END
for command in "" desks folders visits habits sittings gaps "trays 2001-01-01T00:00"; do
  "$PROGRAM" deep.csv $command > "out.${command%% *}"
done
grep -q 'Attic  newest first  *150000  *150000' out.desks
test "$(grep -c Attic out.trays)" = 150000

# 50,000 folders lie in the tray for good. Each of 50,000 later ones is held for a minute, and then
# has a sitting to itself. Looking through the sittings for each folder would take far too long.
python3 - > stuck.csv <<END
from datetime import datetime, timedelta
print("time,folder,desk,event")
for i in range(50_000):
    print(f"{datetime(2000, 1, 1) + timedelta(minutes=i)},L{i},Attic,in")
    for minute, event in enumerate(["in", "out", "in", "stamp"]):
        print(f"{datetime(2010, 1, 1) + timedelta(hours=i, minutes=minute)},F{i},Attic,{event}")
END
"$PROGRAM" stuck.csv stuck --csv > stuck
test "$(grep -c '^L.*,50000,' stuck)" = 50000
"$PROGRAM" stuck.csv --skip-stuck > summary 2> warning
grep -q '^on hold  *50,000  *33%' summary
diff - warning <<END
piles: the waits leave out 50,000 folders that may be stuck: see stuck
piles: no scans from 2000-02-04 17:19 to 2010-01-01 00:00: check those dates
END

# 50,000 piles of two, of which seven in ten are taken in order.
python3 - > leaning.csv <<END
from datetime import datetime, timedelta
print("time,folder,desk,event")
for i in range(50_000):
    order = "ON" + ("ON" if i % 10 < 7 else "NO")
    for minute, event in enumerate(["in", "in", "stamp", "stamp"]):
        time = datetime(2000, 1, 1) + timedelta(hours=i, minutes=minute)
        print(f"{time},{order[minute]}{i},Attic,{event}")
END
for command in "" desks habits; do
  "$PROGRAM" leaning.csv $command --leanings > leaning
  grep -qF 'leans oldest first (35000 of 50000)' leaning
done

# 100,000 folders come straight back, one of them by way of 50,000 other desks in that instant. Only
# the last row has an urgency, under another heading, and its year is mistyped.
python3 - > slips.csv <<END
from datetime import datetime, timedelta
print("time,folder,desk,event,note,priority")
for i in range(100_000):
    for minute, event in [(0, "in"), (1, "stamp"), (1, "in")]:
        print(f"{datetime(2000, 1, 1) + timedelta(minutes=i + minute)},F{i},Attic,{event},permit,")
for i in range(50_000):
    print(f"2000-01-01 00:01,F0,D{i},in,,\n2000-01-01 00:01,F0,D{i},stamp,,")
print("2062-11-13 09:00,G,Attic,in,,high")
END
"$PROGRAM" slips.csv > summary 2> warning
diff - warning <<END
piles: column 6 holds urgencies, but is ignored: head it urgency
piles: no scans from 2000-03-10 10:40 to 2062-11-13 09:00: check those dates
piles: 100,000 finished folders may be back in a tray, such as F0
END
