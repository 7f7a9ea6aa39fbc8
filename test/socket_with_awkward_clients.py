#!/usr/bin/env python3
"""Tests the built program's socket with awkward clients, on an airfield far larger than a real one."""
import socket
import time
from concurrent.futures import ThreadPoolExecutor

from harness import AIRFIELD, ask, connect, exchange, serving, wait_for


def logged(text):
    with open("log") as log:
        return text in log.read()


def awkward_clients():
    assert exchange(b'{"move', b'ment": "BA1"}', b"\n") == {"ok": "holding: aircraft BA1\n"}
    for line in [b"", b"hello", b"\xff", b'{"movement": ""}', b"[" * 60000, b'{"quiet": 1e400}']:
        assert "isn't a request" in exchange(line + b"\n")["error"], line
    assert "too long" in exchange(b"x" * 70000)["error"]

    # A request that's cut short isn't carried out.
    with connect() as client:
        client.sendall(b'{"clear": "BA1"}')
        client.shutdown(socket.SHUT_WR)
        assert b"newline" in client.recv(1000)

    # A client that has finished sending still gets its reply.
    with connect() as client:
        client.sendall(b'{"movement": "BA1"}\n')
        client.shutdown(socket.SHUT_WR)
        assert b"holding" in client.recv(1000)

    # Clients that say nothing don't hold up the others, and are dropped.
    idle = [connect() for _ in range(100)]
    assert ask({"clear": "BA1"}) == "no holds\n"
    idle[0].setblocking(False)
    try:
        idle[0].recv(1)
        assert False, "the request waited for the idle clients to be dropped"
    except BlockingIOError:
        pass
    assert idle[-1].recv(1) == b""


def crowded_airfield():
    def sight(number):
        ask({"sighting": [f"flock{number}", {"x": number * 2, "y": 300}]})

    with ThreadPoolExecutor(16) as pool:
        list(pool.map(sight, range(1000)))
    assert ask("status").count("  seen ") == 1000
    wait_for(lambda: logged(": finished"))
    began = time.monotonic()
    ask({"movement": "BA2"})
    print(f"a hold took {time.monotonic() - began:.3f} s")
    assert ask("report").count("too few results") == 1000


large = {
    **AIRFIELD,
    "speakers": [{"name": f"speaker{i}", "at": {"x": i * 4, "y": 80}, "reach": 500} for i in range(500)],
    "sounds": [{"name": f"sound{i}", "seconds": 1, "rest_seconds": 60} for i in range(500)],
}

with serving(large, player="true", log=open("log", "w")):
    wait_for(lambda: logged("listening"))
    awkward_clients()
    crowded_airfield()
