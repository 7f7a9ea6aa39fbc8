#!/usr/bin/env python3
"""Tests the built program's socket with awkward clients, on an airfield far larger than a real one."""
import socket

from harness import ask, connect, exchange, large_airfield, log_text, serving, set_up, wait_for


def awkward_clients():
    assert exchange(b'{"move', b'ment": "BA1"}', b"\n") == {"ok": "holding: aircraft BA1\n"}
    for line in [b"", b"hello", b"\xff", b'{"movement": ""}', b"[" * 60000, b'{"quiet": 1e400}']:
        assert "isn't a request" in exchange(line + b"\n")["error"], line
    assert "too long" in exchange(b"x" * 70000)["error"]

    # A request that's cut short isn't carried out.
    with connect() as client:
        client.sendall(b'{"clear": "BA1"}')
        client.shutdown(socket.SHUT_WR)
        assert b"newline" in client.recv(1000)

    # A client that has finished sending still gets its reply.
    with connect() as client:
        client.sendall(b'{"movement": "BA1"}\n')
        client.shutdown(socket.SHUT_WR)
        assert b"holding" in client.recv(1000)

    # Clients that say nothing don't hold up the others, and are dropped.
    idle = [connect() for _ in range(100)]
    assert ask({"clear": "BA1"}) == "no holds\n"
    idle[0].setblocking(False)
    try:
        idle[0].recv(1)
        assert False, "the request waited for the idle clients to be dropped"
    except BlockingIOError:
        pass
    assert idle[-1].recv(1) == b""


set_up(field=large_airfield(reach=500, rest=60))
with serving():
    wait_for(lambda: "listening" in log_text())
    awkward_clients()
