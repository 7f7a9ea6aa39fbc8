# Reviews

## 2027-01-08, at 3260bea
Two bugs, both with unusual input. Everything below was tried on the built program.

### Bugs
Unless it says otherwise, the runway runs from 0 0 to 2000 0, the gap is 1 to 2 s, and the only speaker
is at 500 80, with a reach of 600.

**1. If the daemon is started with SIGTERM ignored, a hold gets `ok` and leaves a relay's speaker on.**
- Input: one sound of 20 s, and this player, where the file `on` stands for the relay:

      #!/bin/sh
      trap 'rm on; exit' TERM
      : > on
      sleep $3 &
      wait
      rm on

  Run `sh -c "trap '' TERM; exec tmp/main serve --airfield a.json --player ./player"`. Send
  `sighting a 550 250`, wait for `on`, and send `movement X`.
- Right answer: `on` is gone before the `ok`, or else the daemon refuses to start like that. README.md says
  that the player gets SIGTERM and time to switch off, and rule 2 in NOTES.md that an acknowledged hold means
  silence.
- What it did: `movement X` printed `holding: aircraft X` and exited with 0, and the log said "stopped early".
  The trap never ran, and `on` stayed. It also stays after the daemon is killed. Without `trap '' TERM`, both
  switch it off.

**2. A hold waits behind `report` requests for 20 s, while the sound plays on.**
- Input: 500 speakers and 30,000 results on record, as in test/renewals.py, with 500 sounds of 60 s and 1,000
  flocks. During a play, open 250 connections, send `"report"` on each, and then run `movement X`.
- Right answer: silence within a second or two. By rule 7, if a hold can't reach the daemon, the speakers fall
  silent by themselves. The 251 clients are within the limit of 256.
- What it did: the play went on for 20.2 s, and the command exited with 3 after 10 s. Behind 50 reports it went
  on for 4.0 s. With 50 speakers, 50 sounds and 20 flocks, it was 1.5 s behind 250. A small airfield isn't
  affected: 5 speakers and 8,500 results took 0.16 s behind 250.

### For the owner to decide
README.md or NOTES.md names each of these gaps, apart from the results' age in 3. Each was seen.
1. **A hold can get `ok` while a speaker is still on.** Are these acceptable? They happen when:
   - the player needs over 0.3 s to switch its relay off. One that needed 0.5 s was killed first, and the log
     gave no sign of it. A relay that's reached over a network could be that slow.
   - the helper, `stet-exec`, is killed, even by a plain `kill`. The relay stayed on.
   - the watchdog and the helper are both killed, and the player's child has let go of the lock and the output,
     as Python's `Popen` does with `DEVNULL` for all three streams. The child played on.
   - the socket is removed, and a daemon with another state folder takes its path. The old play ended within 1.5 s.
2. **Should a paused watchdog be able to leave a sound playing?** With it and the daemon both paused, the play
   was still going 4 s later.
3. **Should the time that the machine is switched off count?** It doesn't. With a state made to look two months
   old, and from an earlier boot, `quiet 8h` still had almost 8 hours to run, and a long rest almost 6. So a quiet
   period that's set before a night's shutdown leaves the next day without scares. The two-month-old results
   still counted too, though NOTES.md says 14 days.
4. **Should `renew` end the minimum rest?** This is the open question in NOTES.md. With the example's 900 s,
   `status` showed "resting for 15m0s more" after `bang renewed`, where the ticket says ready.
5. **Should `status` or the log warn more loudly of a forgotten flock?** One that was seen two months ago, and never
   reported gone, still ruled out the only speaker. `status` does name it.
6. **Is it all right that there's no going back after a `renew`?** The program from before it calls the state
   "damaged", and won't start.

### Tried, with nothing found
- Requests: odd names, edge coordinates, `quiet` up to 36,000 years and across a restart, malformed lines,
  clients that hang up at once, 800 holds from 400 clients at a time, and requests sent to a paused daemon.
- The airfield: misspelled and repeated keys, huge and fractional times, 18 odd names as the player's
  arguments, and 20 values of TZ, compared with `date`.
- Files: a state that's cut short, linked or removed in use, a second daemon, a file at the socket's path, and the
  program's own file replaced while it runs.
- Players: wrapped, piped, failing, overrunning or calling `scare` itself, and stopped by a hold, a crash or
  SIGTERM to every process. No descriptor or child was left over in 260 plays.
- Six random runs of sightings, holds, results, renewals and crashes, with 449 plays. The players' own times kept
  to the holds and rests, and the sounds' rows in `report` matched a separate model.
- The 14-day edge for results, and renewing a sound that the previous program had saved as worn out.

### What's called proved
In a scratch copy, all 126 claims were still proved with these six slips in at once:
- The loop answers one aircraft's `movement` with `ok`, and doesn't record it.
- The loop starts the player before it carries out the requests that it has just read.
- One player is started, and isn't recorded as running.
- `result` always records `ignored`.
- `gone` also renews the sound of that name.
- Every result is forgotten at the next request.

The committed code has none of them. README.md called some of this proved, and the next commit corrects it.

## 2027-01-08, second review, at 1cd477b
Two more bugs. In each, a player's switch-off is cut short, and a hold gets `ok` with the relay on. The code
hasn't changed since the review above, so its two bugs are still open.

### Bugs
Both were seen on the built program, with the airfield above, one sound of 20 s, and `sighting a 550 250`. The
file `on` stands for the relay, which takes 0.1 s to switch off.

**1. A switch-off command that the player doesn't wait for is ended at once, without its 0.3 s.**
- Input: this player, where `off` is a script that runs `sleep 0.1 && rm on`. Wait for `on`, and send `movement X`.

      #!/bin/sh
      trap './off & exit' TERM
      : > on
      sleep $3 &
      wait
      ./off &

- Right answer: `on` is gone before the `ok`. README.md gives the player and "all that it started" 0.3 s, and
  says that a process is part of the play while it holds the lock, as `off` does. By NOTES.md, a play lasts
  until its last process has ended, and by rule 2 an acknowledged hold means silence.
- What it did: `movement X` exited with 0 within about 0.02 s, and `on` stayed, in 10 runs of 10. The log only
  said "stopped early". A Python player that ends with `subprocess.Popen(["./off"])` did the same. A player that
  waits for `off` switches off.
- It needs no hold. With a sound of 1 s, the play showed as "finished" and `on` stayed, in 10 runs of 10, and a
  later hold got `ok`. A player that starts its sound with `&` and exits made no sound, and each of its plays
  showed as "finished" too.

**2. When SIGTERM is sent to all the processes at once, the player gets it twice, and its relay can stay on.**
- Input: this player. During a play, run one `kill` with the ids of the daemon, the watchdog, the helper and the
  player. Start the daemon again, and send `movement X`. By default, systemd signals every process of a service
  that it stops or restarts, and README.md says to run the daemon under something that restarts it. systemd itself
  wasn't tried.

      #!/usr/bin/env python3
      import os, signal, sys, time
      signal.signal(signal.SIGTERM, lambda *_: sys.exit())
      open("on", "w")
      try:
          time.sleep(20)
      finally:
          time.sleep(0.1)
          os.remove("on")

- Right answer: `on` is gone before the `ok`, by rule 2. README.md says that the player is sent SIGTERM and has
  0.3 s. It doesn't say that a player has to bear a second one, or that only the daemon may be signaled.
- What it did: the daemon exited with 0, and after the restart `movement X` exited with 0 with `on` still there, in
  8 runs of 8, with the ids in either order. A player that noted its signals got the second within 0.4 ms. A bash
  player with `trap ./off EXIT` also left `on`. The Python player switches off if it's run by itself and sent
  SIGTERM, or if only the daemon is. So does a sh player with `trap './off; exit' TERM`, even when all are signaled.

### For the owner to decide
Each was seen.
1. **Should the daemon stop if the folder that it runs in is replaced?** With the default socket, I renamed that
   folder during a play and put a copy in its place, as an upgrade might. There, `movement X` exited with 3. A new
   daemon there then gave it `ok`, while the old one started four more plays in 20 s, and didn't exit. Rules 2 and 7
   are against that, but the old daemon still has its socket in the renamed folder.
2. **Should a player that hangs show as "finished"?** One that hung without a sound was stopped a second past its
   length, and neither `status` nor the log told it from a good play. Three `ignored` results for such plays rested the
   sound for 6 hours. A failed player's play takes no result.
3. **Should the daemon refuse to start with too few open files?** README.md asks for about 300. With 64, and 200
   silent clients, the sound played on for 20 s after `movement X`, which exited with 3, against rule 7. With 256, and
   260 clients, it was 5 s. With 300, and 1,000 clients, it was 0.3 s.
4. **Should a play that's over 14 days old still take a result?** NOTES.md says that any of the last 500 does. With a
   state made to look 15 days old, the only play "isn't on record". Its result wouldn't have counted.

### Tried, with nothing found
- Starting it: with signals blocked, SIGCHLD or SIGHUP ignored, its standard streams closed, its log on /dev/full, odd
  umasks and variables, one CPU, and 42 odd paths for the player, the state folder and the socket.
- Players that wait for their switch-off: under `timeout`, `setsid`, job control, a pipe or a slow wrapper, paused, or
  waiting for the terminal. A hold switched each off. A play of 130 s ran to its end.
- Input: about 100 odd command lines, socket lines and airfields, and the longest `quiet` that's accepted, across a restart.
- A `clear` that timed out on a paused daemon, followed by a new `movement` for that aircraft. The hold stayed.
- The state folder replaced by a copy during a play, followed by a hold, a crash and a restart.
- About 50,000 connections, many of them malformed or cut short. Memory and descriptors stayed level, and plays went on.
- 24,000 pairs of speaker and flock, with runways at any angle, on a tiny map and on the largest. By a separate
  calculation, each speaker that was called ready was in reach, and drove its flock away from the runway.
