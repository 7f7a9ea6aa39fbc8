#!/usr/bin/env python3
"""Tests the built daemon with more clients than it has room for."""
import contextlib
import json
import signal
import threading

from harness import ask, connect, hold_stops_play, serving, set_up, start_play


@contextlib.contextmanager
def crowd_during_play(size, greeting=b""):
    start_play()
    with contextlib.ExitStack() as stack:
        crowd = []
        for _ in range(size):
            crowd.append(stack.enter_context(connect()))
            send(crowd[-1], greeting)
        yield crowd
    ask({"clear": "A"})


def send(client, data):
    # The daemon is meant to drop these clients.
    with contextlib.suppress(ConnectionError):
        client.sendall(data)


def stalled(size, kind, greeting):
    with crowd_during_play(size, greeting):
        hold_stops_play(f"{size} clients that {kind}")


def trickling():
    with crowd_during_play(300) as crowd:
        done = threading.Event()

        def trickle():
            while not done.wait(0.01):
                for client in crowd:
                    send(client, b" ")

        thread = threading.Thread(target=trickle, daemon=True)
        thread.start()
        hold_stops_play("300 clients that never finish their requests")
        done.set()
        thread.join()


def prompt_clients_are_all_answered(daemon):
    # While the daemon is paused, they queue up with their requests already sent.
    daemon.send_signal(signal.SIGSTOP)
    with contextlib.ExitStack() as stack:
        crowd = [stack.enter_context(connect()) for _ in range(600)]
        for number, client in enumerate(crowd):
            client.sendall(b'{"movement": "F%d"}\n' % number)
        daemon.send_signal(signal.SIGCONT)
        for number, client in enumerate(crowd):
            assert json.loads(client.makefile().readline())["ok"].endswith(f"aircraft F{number}\n")
    assert ask("status").count("aircraft F") == 600


set_up()
with serving() as daemon:
    for size in [256, 300, 900]:
        stalled(size, "say nothing", b"")
    stalled(900, "don't hang up", b'"status"\n')
    trickling()

    # These make the status too long for a socket to hold.
    for letter in "abcde":
        ask({"sighting": [letter * 60000, {"x": 500, "y": 300}]})
    stalled(300, "don't read their replies", b'"status"\n')
    prompt_clients_are_all_answered(daemon)
