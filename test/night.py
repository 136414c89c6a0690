#!/usr/bin/env python3
"""Plays two nights of 300 players against the built server, over a bad network and through a kill.
Then they all ask for jobs at once, and retest what's left. Last, designers close many new spots.

The test runner sets PROGRAM and PORT. An argument sets the minutes that each player roams a night.
"""
import math
import os
import random
import selectors
import socket
import subprocess
import sys
import time
from collections import Counter
from concurrent.futures import ThreadPoolExecutor
from itertools import chain

PROGRAM, PORT = os.environ["PROGRAM"], int(os.environ["PORT"])
ROAMING_SECONDS = 60 * int(sys.argv[1] if sys.argv[1:] else 5)
PLAYERS, LAPS, REPORTS_PER_DATAGRAM = 300, 4, 40
WORLD = 800_000  # 8 km, in centimeters
TILE = 2_400
rng = random.Random(1)
roamed_tiles = set()

# Where each bug is, its kind, and its chance in builds 1 and 2. Two are a floor apart.
BUGS = {
    (0, -9000, 0): ("fell", 0.3, 0),
    (0, -9000, 300): ("stuck", 0.1, 0.1),
    (0, -19000, 0): ("stuck", 0.5, 0.02),
}


def start_server(*flags):
    address = f"127.0.0.1:{PORT}"
    command = [PROGRAM, "--players", address, "--designers", address, *flags]
    server = subprocess.Popen(command, stdout=subprocess.PIPE)
    server.stdout.readline()  # This is the ready line, unless the server has exited.
    return server


def ask(query):
    with socket.create_connection(("127.0.0.1", PORT), timeout=60) as connection:
        connection.sendall(f"{query}\n".encode())
        lines = connection.makefile()
        word, count = lines.readline().split()
        assert word == "OK", (query, count)
        return [lines.readline().split() for _ in range(int(count))]


def fields(words):
    return dict(word.split("=") for word in words if "=" in word)


def events(build, incidents, clean):
    """Yields one player's night, a second at a time, and counts what should come of it."""
    for _ in range(LAPS):
        for bug, (kind, *chances) in BUGS.items():
            x, y, z = bug
            yield "spawn", x - 1250, y, z
            yield "at", x - 750, y, z
            yield "at", x - 250, y, z
            if rng.random() < chances[build - 1]:
                incidents[bug, build] += 1
                for second in range(20):
                    yield kind, x, y, z - (second * 1000 if kind == "fell" else 0)
            else:
                clean[bug, build] += 1
                for second in range(8):
                    yield "at", x + 250 + second * 500, y, z

    x, y, heading = rng.uniform(0, WORLD), rng.uniform(0, WORLD), 0
    for second in range(ROAMING_SECONDS):
        heading += rng.gauss(0, 0.3)
        x, y = (x + 500 * math.cos(heading)) % WORLD, (y + 500 * math.sin(heading)) % WORLD
        hills = 2000 * math.sin(x / 20_000) * math.cos(y / 20_000)
        roamed_tiles.add((int(x) // TILE, int(y) // TILE))
        yield "at" if second else "spawn", int(x), int(y), int(hills)


class Player:
    """Sends a datagram until it's acknowledged, and then the next."""

    def __init__(self, name, build, events):
        self.name, self.build, self.events, self.number = name, build, enumerate(events), 0
        self.socket = socket.socket(socket.AF_INET, socket.SOCK_DGRAM)
        self.advance()

    def advance(self):
        batch = zip(range(REPORTS_PER_DATAGRAM), self.events)
        lines = [f"{second * 1000} {what} {x} {y} {z}" for _, (second, (what, x, y, z)) in batch]
        self.number += 1
        header = f"REPORT {self.name} {self.build} {self.build} {self.number}"
        self.datagram = "\n".join([header, *lines]).encode() if lines else None
        self.due = 0

    def send(self):
        for _ in range(rng.choices([0, 1, 2], [2, 90, 8])[0]):  # lost, sent or duplicated
            self.socket.sendto(self.datagram, ("127.0.0.1", PORT))
        self.due = time.monotonic() + 0.5

    def receive(self):
        reply = self.socket.recv(100).decode()
        assert reply.startswith("ACK "), reply
        if reply == f"ACK {self.build} {self.number}\n" and rng.random() > 0.02:
            self.advance()


def play_night(build, incidents, clean, interruption):
    players = [Player(f"bot-{i}", build, events(build, incidents, clean)) for i in range(PLAYERS)]
    play(players, interruption)


def play(players, interruption=None):
    """Returns once all of the players' datagrams have been acknowledged."""
    selector = selectors.DefaultSelector()
    for player in players:
        selector.register(player.socket, selectors.EVENT_READ, player)
    deadline = time.monotonic() + 120 + ROAMING_SECONDS / 20
    while busy := [player for player in players if player.datagram]:
        assert time.monotonic() < deadline, "the night took too long"
        for player in busy:
            if player.due <= time.monotonic():
                player.send()
        if interruption and any(player.number > 3 for player in busy):
            interruption = interruption()
        for key, _ in selector.select(0.05):
            key.data.receive()
    for player in players:
        player.socket.close()


def job_events(job):
    """Yields the walks of a reply to JOB. Each goes straight on until its crossing is clean."""
    steps = [tuple(map(int, line[2].split(","))) for line in job[1:]]
    incident = steps[-1]
    last_far = max(i for i, step in enumerate(steps) if math.dist(step, incident) > 100)
    start, end = steps[last_far : last_far + 2]
    stride = [500 * (b - a) / math.dist(start, end) for a, b in zip(start, end)]
    onward = [[round(a + d * second) for a, d in zip(incident, stride)] for second in range(1, 8)]
    for _ in range(int(fields(job[0])["walks"])):
        yield "spawn", *steps[0]
        for point in steps[1:] + onward:
            yield "at", *point


def kill_and_restart():
    global server
    server.kill()
    server.wait()
    server = start_server()


def check_spots(incidents, clean):
    unfixed, fixed = ask("WORST"), ask("FIXED")
    assert [fields(spot)["at"] for spot in unfixed] == ["0,-9000,300", "0,-19000,0"], unfixed
    assert [fields(spot)["at"] for spot in fixed] == ["0,-9000,0"], fixed
    for spot in unfixed + fixed:
        bug = tuple(map(int, fields(spot)["at"].split(",")))
        first, second = [fields(line) for line in ask(f"SPOT {spot[1]}") if line[0] == "build"]
        assert int(first["incidents"]) == incidents[bug, 1], (bug, first)
        assert int(second["incidents"]) == incidents[bug, 2], (bug, second)
        assert int(second["clean"]) == clean[bug, 2], (bug, second)

        # Crossings before a spot was found are estimated from the grid.
        assert abs(int(first["crossings"]) - PLAYERS * LAPS) <= PLAYERS * LAPS / 100, (bug, first)


def check_untested():
    listed = set()
    for area in map(fields, ask(f"UNTESTED 0,0,-2000 {WORLD},{WORLD},2000")):
        from_x, from_y, to_x, to_y = map(int, f"{area['from']},{area['to']}".split(","))
        xs, ys = range(from_x, to_x, TILE), range(from_y, to_y, TILE)
        listed.update((x // TILE, y // TILE) for x in xs for y in ys)
    assert not listed & roamed_tiles

    # The rest are the few tiles whose corners were cut between two reports.
    unaccounted = math.ceil(WORLD / TILE) ** 2 - len(listed) - len(roamed_tiles)
    assert unaccounted <= len(roamed_tiles) / 20, unaccounted


def check_largest_requests():
    # This is as large as UDP allows, and every stride is as long as a stride can be.
    datagram, second = "REPORT giant 3 1 1", 0
    while len(datagram) < 65_480:
        datagram += f"\n{second * 1000} at {second * 2000} -50000 0"
        second += 1
    with socket.socket(socket.AF_INET, socket.SOCK_DGRAM) as player:
        player.settimeout(30)
        player.sendto(datagram.encode(), ("127.0.0.1", PORT))
        assert player.recv(100) == b"ACK 1 1\n"

    edge = 100_000_000
    everywhere = f"UNTESTED -{edge},-{edge},-{edge} {edge},{edge},{edge}"
    assert len(ask(f"{everywhere} 3")) == 4  # the four sides of the giant's path


def check_retests(build):
    wanted = {line[1]: int(fields(line)["wanted"]) for line in ask(f"RETESTS {build}")}
    assert list(wanted) == [spot[1] for spot in ask("WORST")], wanted
    names = [f"bot-{i}" for i in range(PLAYERS)]
    with ThreadPoolExecutor(PLAYERS) as pool:
        replies = pool.map(ask, [f"JOB {name} {build}" for name in names])
        jobs = {name: job for name, job in zip(names, replies) if job}
    given = Counter()
    for heading, *_ in jobs.values():
        given[heading[1]] += int(fields(heading)["walks"])
    assert given == wanted, (given, wanted)

    kill_and_restart()
    assert {line[1]: int(fields(line)["booked"]) for line in ask(f"RETESTS {build}")} == wanted
    play([Player(name, build, job_events(job)) for name, job in jobs.items()])
    assert ask("WORST") == ask(f"RETESTS {build}") == []


def check_closing(build, count):
    """Finds this many new spots, and has fifty designers close all but the last five at once."""
    known = len(ask("FIXED"))
    points = [(i % 400 * 1000, -100_000 - i // 400 * 1000, 0) for i in range(count)]
    falls = [[("spawn", *at), ("fell", *at)] for at in points]
    play([Player(f"bot-{i}", build, chain(*falls[i::PLAYERS])) for i in range(PLAYERS)])
    ids = [str(known + 1 + i) for i in range(count)]
    closed, newest = ids[:-5], 2**63 - 1

    def close(share):
        with socket.create_connection(("127.0.0.1", PORT), timeout=60) as connection:
            replies = connection.makefile()
            for spot in share:
                connection.sendall(f"CLOSE {spot} {newest}\n".encode())
                assert replies.readline() == "OK 0\n"

    with ThreadPoolExecutor(50) as pool:
        list(pool.map(close, [closed[i::50] for i in range(50)]))
    assert ask(f"REOPEN {closed[0]}") == []
    kill_and_restart()
    assert ask("CLOSED") == [["closed", spot, f"build={newest}"] for spot in closed[1:]]
    for query in ["WORST", f"RETESTS {build + 1}"]:
        assert [line[1] for line in ask(query)] == ids[:1] + ids[-5:], query


server = start_server("--radius", "200")
try:
    incidents, clean = Counter(), Counter()
    play_night(1, incidents, clean, interruption=None)
    assert len(ask("WORST")) == len(BUGS)
    play_night(2, incidents, clean, interruption=kill_and_restart)
    check_spots(incidents, clean)
    check_untested()
    check_largest_requests()
    check_retests(build=4)
    check_closing(build=5, count=120_000)

    server.terminate()
    assert server.wait(30) == 0
    server = start_server("--radius", "300")
    assert server.wait(30) == 2, "it started with another radius"
finally:
    server.kill()
