"""What the Python scripts share. Each runs the built program, $PROGRAM, in an empty folder."""
import contextlib
import fcntl
import json
import os
import select
import shutil
import signal
import socket
import subprocess
import tempfile
import time
from concurrent.futures import ProcessPoolExecutor
from pathlib import Path

PROGRAM = os.environ["PROGRAM"]

# Each of these starts the next, as src/watchdog.stet describes.
PROCESSES = ["daemon", "watchdog", "helper", "player"]

AIRFIELD = {
    "runway": {"from": {"x": 0, "y": 0}, "to": {"x": 2000, "y": 0}},
    "speakers": [{"name": "verge", "at": {"x": 500, "y": 80}, "reach": 500}],
    "sounds": [{"name": "hawk", "seconds": 60, "rest_seconds": 0}],
    "gap": {"min_seconds": 1, "max_seconds": 2},
}

# It holds a lock for as long as it lives, and notes a variable that the daemon should pass on.
PLAYER = """#!/bin/sh
echo "$SOUND_CARD" > card
exec flock sounding sleep "$3"
"""

# It switches a relay, which is the file `on`, and takes 0.1 s to switch it off. It leaves a process
# that only the kill can end.
RELAY = """#!/bin/sh
trap 'echo off; sleep 0.1; rm on; exit' TERM
echo >> starts
: > on
(trap '' TERM; exec setsid flock sounding sleep "$3") &
wait
rm on
"""

# A relay's switch-off, as a command of its own.
OFF = "#!/bin/sh\nsleep {seconds} && rm -f on\n"

# It waits for that command when it's stopped.
PATIENT = """#!/bin/sh
trap './off; exit' TERM
sleep $3 &
: > on
wait
"""


def bang(seconds=20, rest=0):
    """An airfield whose only speaker is n, and whose only sound is bang."""
    return {
        **AIRFIELD,
        "speakers": [{"name": "n", "at": {"x": 500, "y": 80}, "reach": 600}],
        "sounds": [{"name": "bang", "seconds": seconds, "rest_seconds": rest}],
    }


def write_script(name, text):
    Path(name).write_text(text)
    Path(name).chmod(0o755)
    return f"./{name}"


def try_each(check, cases):
    """Tries the cases side by side, each in a folder of its own."""
    with ProcessPoolExecutor(4) as pool:
        runs = [pool.submit(try_in, tempfile.mkdtemp(dir=os.getcwd()), check, case) for case in cases]
    failures = [f"{case}: {run.exception()!r}" for case, run in zip(cases, runs) if run.exception()]
    assert not failures, "\n".join([f"{len(failures)} of {len(cases)} cases failed", *failures])


def try_in(folder, check, case):
    os.chdir(folder)
    check(*case)


def connect():
    client = socket.socket(socket.AF_UNIX)
    client.connect("scare.sock")
    client.settimeout(30)
    return client


def exchange(*pieces):
    with connect() as client:
        for piece in pieces[:-1]:
            client.sendall(piece)
            time.sleep(0.05)
        client.sendall(pieces[-1])
        return json.loads(client.makefile().readline())


def ask(request):
    return exchange(json.dumps(request).encode() + b"\n")["ok"]


def command(*words):
    return subprocess.run([PROGRAM, *words], capture_output=True, text=True)


def hold_has_to_kill():
    hold = command("movement", "A")
    assert hold.returncode == 1 and "may still be on" in hold.stderr, hold


def wait_for(condition, seconds=30, complaint="timed out"):
    deadline = time.monotonic() + seconds
    while not condition():
        assert time.monotonic() < deadline, complaint
        time.sleep(0.02)


def is_sounding():
    with open("sounding", "w") as lock:
        try:
            fcntl.flock(lock, fcntl.LOCK_EX | fcntl.LOCK_NB)
        except BlockingIOError:
            return True
    return False


def is_on():
    return Path("on").exists()


def is_switched_off():
    return not is_on() and not is_sounding()


def count_starts():
    return Path("starts").read_text().count("\n") if Path("starts").exists() else 0


def children_of(pid):
    children = []
    for stat in Path("/proc").glob("[0-9]*/stat"):
        with contextlib.suppress(OSError):  # The process has ended meanwhile.
            if int(stat.read_bytes().rpartition(b")")[2].split()[1]) == pid:
                children.append(int(stat.parent.name))
    return children


def pids_of(daemon, *names):
    """The ids of these of the PROCESSES, in the play that's under way."""
    pids = [daemon.pid]
    while len(pids) <= max(map(PROCESSES.index, names)):
        [child] = children_of(pids[-1])
        pids.append(child)
    return [pids[PROCESSES.index(name)] for name in names]


def send_signal(daemon, name, number):
    [pid] = pids_of(daemon, name)
    os.kill(pid, number)


def kill_together(daemon, *names):
    """Pauses them first, so that none can act on another's death. Parents come before children."""
    pids = pids_of(daemon, *names)
    for pid in pids:
        os.kill(pid, signal.SIGSTOP)
    for pid in reversed(pids):
        os.kill(pid, signal.SIGKILL)
    if "daemon" in names:
        daemon.wait()


def log_ends(kind):
    if kind == "socket":
        return [end.detach() for end in socket.socketpair()]
    return os.openpty() if kind == "terminal" else os.pipe()


def full_pipe():
    _reader, writer = os.pipe()
    while select.select([], [writer], [], 0)[1]:
        os.write(writer, b"x" * select.PIPE_BUF)
    return writer


def become_job():
    """Gives signals their usual effects, whatever the runner of the tests has done with them."""
    os.setpgid(0, 0)
    for number in signal.valid_signals() - {signal.SIGKILL, signal.SIGSTOP}:
        signal.signal(number, signal.SIG_DFL)


@contextlib.contextmanager
def running(airfield=AIRFIELD, player="./player", log=None, is_restart=False, options=(), **variables):
    """Runs a daemon, which has no saved state unless this is a restart."""
    if not is_restart:
        shutil.rmtree("data", ignore_errors=True)
    Path("airfield.json").write_text(json.dumps(airfield))
    write_script("player", PLAYER)
    daemon = subprocess.Popen(
        [PROGRAM, "serve", "--airfield", "airfield.json", "--player", player, *options],
        stdout=log,
        stderr=log,
        env={**os.environ, **variables},
        preexec_fn=become_job,
    )
    try:
        wait_for(lambda: command("status").returncode == 0)
        yield daemon
    finally:
        daemon.kill()


@contextlib.contextmanager
def serving(*arguments, stop=signal.SIGTERM, **options):
    """Runs such a daemon, and then checks that it stops cleanly."""
    with running(*arguments, **options) as daemon:
        yield daemon
        assert daemon.poll() is None, "the daemon has ended"
        daemon.send_signal(stop)
        assert daemon.wait(30) == 0


def start_play():
    ask({"sighting": ["gulls", {"x": 500, "y": 200}]})
    wait_for(is_sounding)


@contextlib.contextmanager
def switched_on(player, airfield=bang(), switch_off=0.1):
    """Runs a daemon, from when this player has made the file `on`. It can run ./off to remove that."""
    write_script("off", OFF.format(seconds=switch_off))
    with running(airfield, write_script("relay", player), open("log", "w")) as daemon:
        ask({"sighting": ["a", {"x": 550, "y": 250}]})
        wait_for(is_on, 10, "nothing was heard")
        yield daemon


def hold_stops_play(obstacle):
    assert is_sounding(), "the play ended before the hold"
    began = time.monotonic()
    hold = subprocess.Popen([PROGRAM, "movement", "A"], stdout=subprocess.DEVNULL)
    wait_for(lambda: hold.poll() is not None or not is_sounding())
    took = time.monotonic() - began
    print(f"with {obstacle}, a hold took {took:.3f} s")
    assert not is_sounding() and hold.wait() == 0 and took < 2
