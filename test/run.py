#!/usr/bin/env python3
# Runs the built server on real sockets: on old data, through a whole trip with a kill in the
# middle, and then at a household's limits. The test runner sets PROGRAM and PORT.
import os
import shutil
import socket
import subprocess
import sys
import time
from concurrent.futures import ThreadPoolExecutor

PORT = int(os.environ["PORT"])
COMMAND = [os.environ["PROGRAM"], "--listen", f"127.0.0.1:{PORT}"]
TOKENS = {person: os.urandom(16).hex() for person in ["cook", "ann", "bob"]}
server = None


def start():
    global server
    tokens = ",".join(f"{person}:{token}" for person, token in TOKENS.items())
    server = subprocess.Popen(COMMAND, env={**os.environ, "TOKENS": tokens}, stdout=subprocess.PIPE)
    assert server.stdout.readline().startswith(b"listening on"), "the server didn't start"


def kill_and_restart():
    server.kill()
    server.wait()
    start()


def stop_and_erase():
    server.terminate()
    assert server.wait(timeout=30) == 0, "the server didn't stop cleanly"
    shutil.rmtree("data")


class Phone:
    def __init__(self, person):
        self.socket = socket.create_connection(("127.0.0.1", PORT), timeout=60)
        self.input = self.socket.makefile(encoding="utf-8")
        assert self.send(f"HELLO {TOKENS[person]}") == [f"OK {person}"]
        self.receive()

    def lines(self, heading):
        return [self.input.readline().rstrip("\n") for _ in range(int(heading.split()[1]))]

    # Returns the next reply, or None if a list came first.
    def receive(self):
        line = self.input.readline().rstrip("\n")
        assert line, "the server hung up"
        if not line.startswith("LIST "):
            return line
        self.list = self.lines(line)

    def send(self, *requests):
        self.socket.sendall("".join(f"{request}\n" for request in requests).encode())
        replies = []
        while len(replies) < len(requests):
            if reply := self.receive():
                replies.append(reply)
        return replies

    def tell(self, *requests):
        assert self.send(*requests) == ["OK"] * len(requests)

    def ask(self, query):
        return self.lines(self.send(query)[0])

    def wait_for(self, expected):
        while self.list != expected:
            self.receive()


# A build without START, in which only check-offs had ids, saved this after Ann had sent it
# GOT a1 6 each egg, DONE, WANT 2 each lime and GOT a2 1 each lime.
def check_data_before_start():
    shutil.unpack_archive(os.path.join(os.path.dirname(__file__), "data_before_start.tar.xz"))
    start()
    ann = Phone("ann")
    assert ann.list == ["BUY 1 each lime, loose, no aisle", "EXTRA 1 each lime"]
    assert ann.ask("SHOW lime") == ["WANT 2 each lime, ann", "GOT a2 1 each lime, ann"]
    assert ann.send("START a1", "UNDO a1", "UNDO a2") == ["ERR id_in_use", "ERR trip_over", "OK"]
    Phone("cook").tell("DONE d1")

    kill_and_restart()
    ann = Phone("ann")
    assert ann.send("GOT a1 6 each egg", "GOT a2 1 each lime") == ["OK repeat"] * 2
    assert ann.ask("PANTRY") == ["HAVE 6 each egg"]


# The last build without meals saved this, after Ann had sent it DONE d1, HAVE 6 each egg,
# RECIPE cake: 2 each egg, WANT 1 each egg, START s1 and GOT a1 1 each egg.
def check_data_before_meals():
    shutil.unpack_archive(os.path.join(os.path.dirname(__file__), "data_before_meals.tar.xz"))
    start()
    ann = Phone("ann")
    assert ann.ask("BOOK") == ann.ask("MEALS") == []
    ann.tell("SAVE 1 cake: 4 each egg", "PLAN cake: 1 cake")
    assert ann.send("DONE d1", "COOKED s1 cake") == ["OK repeat", "ERR id_in_use"]
    assert Phone("cook").send("DONE") == ["ERR still_out ann"]
    ann.tell("DONE d2")

    kill_and_restart()
    ann = Phone("ann")
    assert ann.ask("SHOW egg") == ["MEAL cake: 4 each egg", "HAVE 4 each egg"]
    ann.tell("COOKED c1 cake")
    assert ann.ask("SHOW egg") == []


# The last build without RENAME saved this, after Ann had sent it SAVE 1 omelet: 2 each egs,
# PLAN lunch: 2 omelet, START s1 and GOT a1 1 each egs.
def check_data_before_renaming():
    shutil.unpack_archive(os.path.join(os.path.dirname(__file__), "data_before_renaming.tar.xz"))
    start()
    assert Phone("cook").send("RENAME egs: egg") == ["ERR still_out ann"]
    Phone("ann").tell("BACK b1", "RENAME egs: egg")

    kill_and_restart()
    ann = Phone("ann")
    assert ann.send("GOT a1 1 each egs") == ["OK repeat"]
    ann.tell("UNDO a1", "GOT a2 4 each egs")
    assert ann.ask("SHOW egg") == ["MEAL lunch: 4 each egg", "GOT a2 4 each egg, ann"]
    assert ann.ask("BOOK omelet") == ["SAVE 1 omelet: 2 each egg"]


def check_trip():
    cook, ann = Phone("cook"), Phone("ann")
    cook.tell("PACK 1 l milk", "AISLE 2 milk", "RECIPE pancakes: 2 cup milk")
    ann.wait_for(["BUY 1 l milk, 1 x 1 l, aisle 2"])
    Phone("bob").tell("START s")
    cook.tell("RECIPE pudding: 1 l milk")
    ann.tell("GOT 1 1 l milk")
    cook.wait_for(["BUY 1 l milk, 1 x 1 l, aisle 2", "EXTRA 1 l milk"])

    kill_and_restart()
    cook, ann, bob = Phone("cook"), Phone("ann"), Phone("bob")
    assert ann.send("GOT 1 1 l milk") == ["OK repeat"]
    assert ann.send("DONE d") == ["ERR still_out bob"]
    bob.tell("GOT 1 2 l milk", "BACK b")
    for phone in [cook, ann, bob]:
        phone.wait_for(["DOUBLE 1 l milk, ann, bob"])

    cook.tell("DONE", "HAVE 0 l milk", "PACK none milk", "AISLE none milk")
    ann.wait_for([])


def timed(what, action):
    began = time.monotonic()
    action()
    print(f"{what}: {time.monotonic() - began:.2f} s", flush=True)


def long_name(number):
    return f"{number:064}"


# 2,000 items with the longest names, each needed in all three measures. The first hundred have 200
# shares each, and with --full they all do.
def check_largest_household():
    recipes_by_group = [200] + [200 if "--full" in sys.argv else 3] * 19
    cook = Phone("cook")
    amounts = ["1000 kg", "1000 l", "1000000 each"]

    def send_recipes():
        for group, recipes in enumerate(recipes_by_group):
            items = [long_name(100 * group + i) for i in range(100)]
            cook.tell(*(
                f"RECIPE {long_name(200 * group + i)}: "
                + ", ".join(f"{amounts[i % 3]} {item}" for item in items)
                for i in range(recipes)
            ))

    timed(f"{sum(recipes_by_group)} recipes", send_recipes)
    assert cook.send("WANT 1 g salt", f"WANT 1 g {long_name(0)}") == ["ERR full"] * 2
    assert len(cook.ask("RECIPES")) == sum(recipes_by_group)
    assert len(cook.ask(f"SHOW {long_name(0)}")) == 200

    phones = [Phone("ann") for _ in range(10)]
    assert len(phones[0].list) == 6000
    expected = phones[0].list[1:]

    def check_off():
        phones[0].tell(*(f"GOT x{i} 1000 kg {long_name(0)}" for i in range(67)))
        for phone in phones:
            phone.wait_for(expected)

    timed("67 check-offs, sent to 10 phones", check_off)
    timed("a restart", kill_and_restart)
    cook = Phone("cook")
    assert cook.list == expected
    timed("DONE", lambda: cook.tell("DONE"))
    assert cook.ask("PANTRY") == [f"HAVE 67000000 g {long_name(0)}"]
    timed("START", lambda: Phone("bob").tell("START largest"))
    doubled = f"1000 kg {long_name(0)}"
    Phone("bob").tell(f"GOT last {doubled}")
    timed("FORCE DONE", lambda: cook.tell(f"GOT last {doubled}", "FORCE DONE largest"))
    assert cook.list == expected + [f"DOUBLE 2000000 g {long_name(0)}, bob, cook"]
    cook.wait_for(expected)
    timed("DROP", lambda: cook.tell(f"DROP {long_name(3800)}"))


# 1,000 saved recipes and 200 meals, each of 100 items with the longest names. With --full, RECIPEs
# bring all 2,000 items up to 200 shares.
def check_most_meals():
    cook = Phone("cook")

    def items(number):
        return [long_name(100 * (number % 20) + i) for i in range(100)]

    def ingredients(number):
        return ", ".join(f"9 5999/6000 kg {item}" for item in items(number))

    saves = [f"SAVE 1 {long_name(i)}: {ingredients(i)}" for i in range(1000)]
    plans = [f"PLAN {long_name(i)}: 100 {long_name(i)}" for i in range(200)]
    for group in range(20 if "--full" in sys.argv else 1):
        cook.tell(*(f"RECIPE {long_name(i)}: {ingredients(i)}" for i in range(group, 3800, 20)))
    timed("1,000 SAVEs", lambda: cook.tell(*saves))
    timed("200 PLANs", lambda: cook.tell(*plans))
    assert cook.send("SAVE 1 more: 1 g salt", f"PLAN more: 1 {long_name(1)}") == ["ERR full"] * 2

    timed("a restart", kill_and_restart)
    cook = Phone("cook")
    assert cook.ask("BOOK") == [save.split(":")[0] for save in saves]
    assert cook.ask(f"BOOK {long_name(999)}") == [saves[999]]

    def check_meals():
        lacking = [f"{plan}, lacks {', '.join(items(i))}" for i, plan in enumerate(plans)]
        assert cook.ask("MEALS") == lacking

    timed("MEALS", check_meals)
    bob = Phone("bob")
    bob.tell("START s")
    refused = cook.send(f"COOKED c0 {long_name(0)}", f"RENAME {long_name(0)}: salt")
    assert refused == ["ERR still_out bob"] * 2
    bob.tell("BACK k")
    bob.socket.shutdown(socket.SHUT_RDWR)
    cook.tell(*(f"GOT {i}-{int(item)} 1000 kg {item}" for item in items(0) for i in range(12)))
    assert cook.send(f"COOKED c0 {long_name(0)}") == [f"ERR in_cart {', '.join(items(0))}"]
    timed("DONE", lambda: cook.tell("DONE"))
    assert cook.ask("MEALS")[0] == f"{plans[0]}, ready"
    timed("COOKED", lambda: cook.tell(f"COOKED c0 {long_name(0)}"))
    assert cook.ask("PANTRY") == [f"HAVE 9100048.33 g {item}" for item in items(0)]
    timed("UNPLAN", lambda: cook.tell(f"UNPLAN {long_name(1)}"))
    timed("FORGET", lambda: cook.tell(f"FORGET {long_name(1)}"))


# This follows check_most_meals, so there are 2,000 items. One of them becomes every ingredient in
# the book, and gets 200 check-offs. Then all the others are renamed in the same trip.
def check_largest_rename():
    cook = Phone("cook")
    old, new = long_name(1999), long_name(3999)

    def save(number, item):
        return f"SAVE 1 {long_name(number)}: " + ", ".join([f"1 kg {item}"] * 100)

    cook.tell(*(save(i, old) for i in range(1000)), *(f"GOT r{i} 1 kg {old}" for i in range(200)))
    shown = cook.ask(f"SHOW {old}")
    timed("RENAME", lambda: cook.tell(f"RENAME {old}: {new}"))
    renames = [f"RENAME {long_name(i)}: {long_name(2000 + i)}" for i in range(1999)]
    timed("1,999 RENAMEs", lambda: cook.tell(*renames))

    timed("a restart", kill_and_restart)
    cook = Phone("cook")
    assert cook.send("WANT 1 g salt") == ["ERR full"]
    assert cook.ask(f"SHOW {new}") == [line.replace(f"kg {old}", f"kg {new}") for line in shown]
    assert all(cook.ask(f"BOOK {long_name(i)}") == [save(i, new)] for i in range(1000))
    timed("UNDO", lambda: cook.tell("UNDO r0"))
    timed("a late GOT", lambda: cook.tell(f"GOT late 1 kg {old}"))
    assert cook.ask(f"SHOW {new}")[-1] == f"GOT late 1 kg {new}, cook"
    timed("DONE", lambda: cook.tell("DONE"))


# Every kind of id counts toward the million, and a trip can still be ended once they're used up.
def check_million_ids():
    def use_ids(first):
        phone = Phone("ann")
        for batch in range(first, 250_000, 2_500):
            phone.tell(*(
                request
                for i in range(4 * batch, 4 * batch + 100, 4)
                for request in [f"DONE {i + 3:064}", f"START {i:064}", f"GOT {i + 1:064} 1 g tea",
                                f"BACK {i + 2:064}"]
            ))

    with ThreadPoolExecutor(100) as pool:
        list(pool.map(use_ids, range(0, 2_500, 25)))

    timed("a restart", kill_and_restart)
    ann = Phone("ann")
    ann.tell("SAVE 1 pot: 1 g tea", "PLAN m: 1 pot")
    for request in ["START x", "GOT x 1 g tea", "BACK x", "DONE x", "FORCE DONE x", "COOKED x m"]:
        assert ann.send(request) == ["ERR full"]
    assert ann.send(f"START {0:064}", f"DONE {3:064}") == ["OK repeat"] * 2
    ann.tell("DONE", "FORCE DONE")
    assert ann.ask("PANTRY") == ["HAVE 250000 g tea"]
    timed("RENAME", lambda: ann.tell("RENAME tea: green tea"))


try:
    for tokens in [{}, {"TOKENS": '{"0123456789abcdef": "ann, bob"}'}]:
        assert subprocess.run(COMMAND, env=tokens, timeout=30).returncode == 2

    check_data_before_start()
    stop_and_erase()

    check_data_before_meals()
    stop_and_erase()

    check_data_before_renaming()
    stop_and_erase()

    start()
    check_trip()
    check_largest_household()
    stop_and_erase()

    start()
    check_most_meals()
    check_largest_rename()
    stop_and_erase()

    if "--full" in sys.argv:
        start()
        timed("a million ids", check_million_ids)
        stop_and_erase()
finally:
    if server:
        server.kill()
