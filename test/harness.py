"""What the Python scripts share. Each runs the built program, $PROGRAM, in an empty folder.

A script calls `set_up`, runs a daemon with `running` or `serving`, and calls `start_play`. A player
stands for a speaker that's sounding with the file `on`, which is a relay that stays on until it's
removed, or with a lock on the file `sounding`, which lasts as long as the process that holds it.
"""
import contextlib
import fcntl
import json
import os
import select
import shutil
import signal
import socket
import subprocess
import tempfile
import time
from concurrent.futures import ProcessPoolExecutor
from pathlib import Path

PROGRAM = os.environ["PROGRAM"]

# Each of these starts the next, as src/watchdog.stet describes.
PROCESSES = ["daemon", "watchdog", "helper", "player"]

# The players, as the bodies of shell scripts. This one sounds for as long as it lives.
PLAIN = 'exec flock sounding sleep "$3"\n'

# It switches a relay on, and waits for ./off to switch that off when it's stopped.
POLITE = """trap './off; exit' TERM
sleep "$3" &
: > on
wait
"""

# It also prints as it switches off, and leaves a process sounding that only the kill can end.
STUBBORN = """exec 9> sounding
trap '' TERM
setsid sleep "$3" &
trap 'echo off; ./off; exit' TERM
flock 9
: > on
wait
./off
"""

# A command that sounds until the script makes the file `end`.
SOUND_UNTIL_END = "flock sounding timeout 30 sh -c 'until test -e end; do sleep 0.05; done'"


def airfield(seconds=60, rest=0, **fields):
    """Its only speaker is n, its only sound is bang, and turns come every 1 to 2 s."""
    return {
        "runway": {"from": {"x": 0, "y": 0}, "to": {"x": 2000, "y": 0}},
        "speakers": [{"name": "n", "at": {"x": 500, "y": 80}, "reach": 600}],
        "sounds": [{"name": "bang", "seconds": seconds, "rest_seconds": rest}],
        "gap": {"min_seconds": 1, "max_seconds": 2},
        **fields,
    }


def large_airfield(reach=3000, rest=0, **sound):
    """It has 500 speakers and 500 sounds, which is far more than a real one."""
    return airfield(
        speakers=[{"name": f"speaker{i}", "at": {"x": i * 4, "y": 80}, "reach": reach} for i in range(500)],
        sounds=[{"name": f"sound{i}", "seconds": 1, "rest_seconds": rest, **sound} for i in range(500)],
    )


def set_up(player=PLAIN, field=airfield(), switch_off=0.1):
    """Writes the files for a daemon that starts afresh. Its ./off takes `switch_off` seconds."""
    shutil.rmtree("data", ignore_errors=True)
    for name in ["on", "end"]:
        Path(name).unlink(missing_ok=True)
    Path("airfield.json").write_text(json.dumps(field))
    Path("log").write_text("")
    Path("starts").write_text("")
    write_script("player", f"read now _ < /proc/uptime\necho $now >> starts\n{player}")
    write_script("off", f"sleep {switch_off} && rm -f on\n")


def write_script(name, body, interpreter="/bin/sh"):
    Path(name).write_text(f"#!{interpreter}\n{body}")
    Path(name).chmod(0o755)


def become_job():
    """Gives signals their usual effects, whatever the runner of the tests has done with them."""
    os.setpgid(0, 0)
    for number in signal.valid_signals() - {signal.SIGKILL, signal.SIGSTOP}:
        signal.signal(number, signal.SIG_DFL)


@contextlib.contextmanager
def launched(*options, program="./player", log=None, prepare=lambda: None, **variables):
    """Starts a daemon on the files that are there. `prepare` is called in its process first."""
    with open("log", "a") as file:
        daemon = subprocess.Popen(
            [PROGRAM, "serve", "--airfield", "airfield.json", "--player", program, *options],
            stdout=log or file,
            stderr=log or file,
            env={**os.environ, **variables},
            preexec_fn=lambda: (become_job(), prepare()),
        )
    try:
        yield daemon
    finally:
        daemon.kill()


@contextlib.contextmanager
def running(*options, **settings):
    """Launches a daemon, and waits until it answers."""
    with launched(*options, **settings) as daemon:
        wait_for(is_answering)
        yield daemon


@contextlib.contextmanager
def serving(*options, stop=signal.SIGTERM, **settings):
    """Runs a daemon, and then checks that it stops cleanly."""
    with running(*options, **settings) as daemon:
        yield daemon
        assert daemon.poll() is None, "the daemon has ended"
        daemon.send_signal(stop)
        assert daemon.wait(30) == 0


def try_each(check, cases):
    """Tries the cases side by side, each in a folder of its own."""
    with ProcessPoolExecutor(4) as pool:
        runs = [pool.submit(try_in, tempfile.mkdtemp(dir=os.getcwd()), check, case) for case in cases]
    failures = [f"{case}: {run.exception()!r}" for case, run in zip(cases, runs) if run.exception()]
    assert not failures, "\n".join([f"{len(failures)} of {len(cases)} cases failed", *failures])


def try_in(folder, check, case):
    os.chdir(folder)
    check(*case)


def connect():
    client = socket.socket(socket.AF_UNIX)
    client.connect("scare.sock")
    client.settimeout(30)
    return client


def exchange(*pieces):
    with connect() as client:
        for piece in pieces[:-1]:
            client.sendall(piece)
            time.sleep(0.05)
        client.sendall(pieces[-1])
        return json.loads(client.makefile().readline())


def ask(request):
    return exchange(json.dumps(request).encode() + b"\n")["ok"]


def command(*words):
    return subprocess.run([PROGRAM, *words], capture_output=True, text=True)


def is_answering():
    return command("status").returncode == 0


def log_text():
    return Path("log").read_text()


def wait_for(condition, seconds=30, complaint="timed out"):
    deadline = time.monotonic() + seconds
    while not condition():
        assert time.monotonic() < deadline, complaint
        time.sleep(0.02)


def is_sounding():
    return is_locked("sounding") or Path("on").exists()


def is_silent():
    return not is_sounding()


def is_locked(name):
    try:
        with open(name) as file:
            fcntl.flock(file, fcntl.LOCK_EX | fcntl.LOCK_NB)
    except FileNotFoundError:
        return False
    except BlockingIOError:
        return True
    return False


def starts():
    """The machine's uptime at each start of the player since `set_up`."""
    return [float(line) for line in Path("starts").read_text().split()]


def children_of(pid):
    children = []
    for stat in Path("/proc").glob("[0-9]*/stat"):
        with contextlib.suppress(OSError):  # The process has ended meanwhile.
            if int(stat.read_bytes().rpartition(b")")[2].split()[1]) == pid:
                children.append(int(stat.parent.name))
    return children


def pids_of(daemon, *names):
    """The ids of these of the PROCESSES, in the play that's under way."""
    pids = [daemon.pid]
    while len(pids) <= max(map(PROCESSES.index, names)):
        [child] = children_of(pids[-1])
        pids.append(child)
    return [pids[PROCESSES.index(name)] for name in names]


def send_signal(daemon, name, number):
    [pid] = pids_of(daemon, name)
    os.kill(pid, number)


def kill_together(daemon, *names):
    """Pauses them first, so that none can act on another's death. Parents come before children."""
    pids = pids_of(daemon, *names)
    for pid in pids:
        os.kill(pid, signal.SIGSTOP)
    for pid in reversed(pids):
        os.kill(pid, signal.SIGKILL)
    if "daemon" in names:
        daemon.wait()


def log_ends(kind):
    if kind == "socket":
        return [end.detach() for end in socket.socketpair()]
    return os.openpty() if kind == "terminal" else os.pipe()


def full_pipe():
    _reader, writer = os.pipe()
    while select.select([], [writer], [], 0)[1]:
        os.write(writer, b"x" * select.PIPE_BUF)
    return writer


def start_play():
    ask({"sighting": ["a", {"x": 550, "y": 250}]})
    wait_for(is_sounding, 10, "nothing was heard")


def hold_stops_play(obstacle):
    assert is_sounding(), "the play ended before the hold"
    began = time.monotonic()
    hold = subprocess.Popen([PROGRAM, "movement", "A"], stdout=subprocess.DEVNULL)
    wait_for(lambda: hold.poll() is not None or not is_sounding())
    took = time.monotonic() - began
    print(f"with {obstacle}, a hold took {took:.3f} s")
    assert not is_sounding() and hold.wait() == 0 and took < 2


def hold_has_to_kill():
    hold = command("movement", "A")
    assert hold.returncode == 1 and "may still be on" in hold.stderr, hold
