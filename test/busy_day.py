#!/usr/bin/env python3
"""Plays a day of a large fleet to the built server, and compares its log with what really happened.

Three receivers forward each broadcast, and one of them damages some. Positions jitter, and boats run
late, skip piers and are replaced. Managers then correct every sailing, every boat gets a new
number, and they restore them all. HOURS and ROUTES make the day longer and the fleet larger.
"""
import functools, itertools, json, operator, os, random, socket, subprocess, time
from concurrent.futures import ThreadPoolExecutor

HOURS = int(os.environ.get("HOURS", 4))
ROUTES = int(os.environ.get("ROUTES", 10))  # Each has three piers, two boats and a spare.
PORT = int(os.environ["PORT"])
TOKEN = "0123456789abcdef0123456789abcdef"
DAY, MIDNIGHT = "2026-03-02", 1772398800  # In Istanbul.
SPACING = 2000  # Metres between piers.
rng = random.Random(1)


def sealed(body):
    return f"{body}*{functools.reduce(operator.xor, body.encode()):02X}"


def place(line, north):
    return 41 + north / 111195, 28 + line / 50


def sentence(mmsi, at, line, north, tenths):
    latitude, longitude = place(line, north)
    bits = 0
    for value, width in [(1, 6), (mmsi, 32), (tenths, 22), (round(longitude * 600000), 29),
                         (round(latitude * 600000), 27), (at % 60, 27), (rng.getrandbits(19), 25)]:
        bits = bits << width | value
    sextets = [bits >> shift & 63 for shift in range(162, -1, -6)]
    payload = "".join(chr(six + (48 if six < 40 else 56)) for six in sextets)
    return f"\\{sealed(f'c:{MIDNIGHT + at}')}\\!{sealed(f'AIVDM,1,1,,A,{payload},0')}"


def clock(seconds):
    return f"{seconds // 3600:02}:{seconds // 60 % 60:02}"


def signed(seconds):
    return f"{'-' if seconds < 0 else '+'}{abs(seconds) // 60}:{abs(seconds) % 60:02}"


config = {"receivers": ["127.0.0.1"], "vessels": [], "piers": [], "timetable": []}
expected, departures, broadcasts, call_count = {}, {}, [], 0


def sail(name, line, stays):
    """Broadcasts a boat's day. Each stay is a pier, an arrival and a departure."""
    global call_count
    mmsi = 271000001 + len(config["vessels"])
    config["vessels"].append({"name": name, "mmsi": mmsi})
    call_count += len(stays)
    for (pier, arrived, left), following in zip(stays, stays[1:] + [None]):
        for at in range(arrived, left, 10):
            is_wild = at % 60 == 0 and arrived + 30 < at < left - 10 and rng.random() < 0.1
            north = pier * SPACING + (SPACING if is_wild else rng.uniform(-60, 60))
            broadcasts.append((at, sentence(mmsi, at, line, north, rng.randrange(6))))
        for at in range(left, following[1], 10) if following else []:
            north = (pier + (following[0] - pier) * (at - left) / (following[1] - left)) * SPACING
            broadcasts.append((at, sentence(mmsi, at, line, north, 130)))


for line in range(ROUTES):
    for pier in range(3):
        latitude, longitude = place(line, pier * SPACING)
        config["piers"].append({"name": f"p{line}-{pier}", "latitude": latitude, "longitude": longitude})
    for duty in range(2):
        rostered, spare = f"boat{line}-{duty}", f"spare{line}"
        boat, stays, arrived = rostered, [], 0
        for trip in range(3 * HOURS - 2):
            route = [2, 1, 0] if trip % 2 else [0, 1, 2]
            due = 600 + 600 * duty + 1200 * trip
            if duty == 0 and trip == 4:  # The spare takes over for the rest of the day.
                sail(boat, line, stays + [(route[0], arrived, arrived + 600)])
                boat, stays, arrived = spare, [], due - 300
            name = f"s{line}-{duty}-{trip}"
            stops = [{"pier": f"p{line}-{pier}", "time": clock(due + 420 * at)} for at, pier in enumerate(route)]
            config["timetable"].append({"name": name, "vessel": rostered, "stops": stops})
            delay, skips = 10 * rng.randrange(-3, 30), rng.random() < 0.2
            stays.append((route[0], arrived, due + delay))
            departures[name] = f"{boat} {clock(due + delay)}:{(due + delay) % 60:02}"
            if not skips:
                stays.append((1, due + delay + 360, due + delay + 420))
            arrived = due + delay + 780
            expected[name] = [f"{clock(due)}:00", "completed", boat, rostered if boat == spare else "-",
                              signed(delay), signed(delay - 60), f"p{line}-1" if skips else "-"]
        sail(boat, line, stays + [(route[2], arrived, arrived + 60)])


def write_config():
    with open("config.json", "w") as file:
        json.dump(config, file)


broadcasts.sort()
write_config()


def batches():
    """Each spans under two minutes, since a copy that's three minutes behind is called late."""
    for _, group in itertools.groupby(broadcasts, lambda broadcast: broadcast[0] // 120):
        lines = [line for _, line in group]
        yield from (lines[first:first + 250] for first in range(0, len(lines), 250))


def start():
    server = subprocess.Popen(
        [os.environ["PROGRAM"], "--config", "config.json", "--data", "data",
         "--ais", f"127.0.0.1:{PORT}", "--listen", f"127.0.0.1:{PORT}"],
        env={**os.environ, "TOKENS": f"manager:{TOKEN}"}, stdout=subprocess.PIPE)
    assert server.stdout.readline().startswith(b"listening"), "the server didn't start"
    return server


class Manager:
    def __init__(self):
        self.stream = socket.create_connection(("127.0.0.1", PORT), timeout=120).makefile("rw")
        self.ask(f"LOGIN {TOKEN}")

    def ask(self, command):
        print(command, file=self.stream, flush=True)
        status, count = self.stream.readline().split(maxsplit=1)
        assert status == "OK", count
        return [self.stream.readline().split() for _ in range(int(count))][1:]

    def wait_for_lines(self, total):
        deadline = time.time() + 30
        while sum((stats := {fate: int(n) for fate, n in self.ask("STATS")}).values()) < total:
            assert time.time() < deadline, f"of {total} lines, it has only dealt with {stats}"
            time.sleep(0.002)
        return {fate: n for fate, n in stats.items() if n}


def check_log(canceled=()):
    manager = Manager()
    sailings = {name: rest for name, *rest in manager.ask(f"SAILINGS {DAY}")}
    for name, row in expected.items():
        if name in canceled:
            row = [row[0], "canceled"] + ["-"] * 5
        assert sailings[name] == row, f"{name} is {sailings[name]} and not {row}"
    assert len(manager.ask(f"CALLS {DAY}")) == call_count


def correct(commands):
    """Eight managers share the commands."""
    def send(share):
        manager = Manager()
        for command in commands[share::8]:
            manager.ask(command)

    began = time.time()
    with ThreadPoolExecutor(8) as pool:
        list(pool.map(send, range(8)))
    print(f"{len(commands)} corrections in {time.time() - began:.1f} s")


server = start()
try:
    began, manager = time.time(), Manager()
    receivers = [socket.socket(type=socket.SOCK_DGRAM) for _ in range(3)]
    sent = damaged = 0
    for lines in batches():  # Waiting after each keeps the kernel from dropping any.
        noisy = [line.replace(",A,1", ",A,3") if at % 10 == 0 else line for at, line in enumerate(lines)]
        for receiver, heard in zip(receivers, [lines, noisy, lines]):
            receiver.sendto("\r\n".join(heard).encode(), ("127.0.0.1", PORT))
            sent += len(heard)
        damaged += len(lines[::10])
        stats = manager.wait_for_lines(sent)
    copies = sent - damaged - len(broadcasts)
    assert stats == {"counted": len(broadcasts), "duplicate": copies, "bad_checksum": damaged}, stats
    print(f"{sent} lines in {time.time() - began:.1f} s")

    receivers[0].sendto(b"x\n" * 32753 + b"x", ("127.0.0.1", PORT))  # The largest datagram.
    assert manager.wait_for_lines(sent + 32754)["malformed"] == 32754

    with ThreadPoolExecutor(8) as pool:
        list(pool.map(lambda _: check_log(), range(8)))

    began = time.time()
    year = manager.ask("PUNCTUALITY 2025-12-31 2026-12-31")
    assert len(year) == 367 and year[-1][:2] == ["total", str(len(expected))], year[-1]
    print(f"a year of {len(expected)} sailings a day in {time.time() - began:.1f} s")

    canceled = set(list(expected)[::2])
    correct([f"ASSIGN {DAY} {name} {departure}" for name, departure in departures.items()])
    correct([f"CANCEL {DAY} {name} {'x' * 64}" for name in sorted(canceled)])

    server.kill()
    server.wait()
    server = start()
    check_log(canceled)
    assert Manager().ask(f"PUNCTUALITY {DAY} {DAY}")[0][-2] == str(len(canceled))

    calls = Manager().ask(f"CALLS {DAY}")
    server.kill()
    server.wait()
    for vessel in config["vessels"]:  # The new numbers are in the opposite order.
        vessel.update(mmsi=543000000 - vessel["mmsi"], former_mmsis=[vessel["mmsi"]])
    write_config()
    server = start()
    check_log(canceled)
    assert Manager().ask(f"CALLS {DAY}") == calls
    correct([f"RESTORE {DAY} {name}" for name in expected])
    assert len(Manager().ask(f"CORRECTIONS {DAY}")) == 2 * len(expected) + len(canceled)
    check_log()
    server.terminate()
    assert server.wait(15) == 0, "the server didn't stop cleanly"
finally:
    server.kill()
