# Reviews

## 2027-01-08, at 3260bea
Two bugs, both with unusual input. Everything below was tried on the built program.

### Bugs
Unless it says otherwise, the runway runs from 0 0 to 2000 0, the gap is 1 to 2 s, and the only speaker
is at 500 80, with a reach of 600.

**1. If the daemon is started with SIGTERM ignored, a hold gets `ok` and leaves a relay's speaker on.**
- Input: one sound of 20 s, and this player, where the file `on` stands for the relay:

      #!/bin/sh
      trap 'rm on; exit' TERM
      : > on
      sleep $3 &
      wait
      rm on

  Run `sh -c "trap '' TERM; exec tmp/main serve --airfield a.json --player ./player"`. Send
  `sighting a 550 250`, wait for `on`, and send `movement X`.
- Right answer: `on` is gone before the `ok`, or else the daemon refuses to start like that. README.md says
  that the player gets SIGTERM and time to switch off, and rule 2 in NOTES.md that an acknowledged hold means
  silence.
- What it did: `movement X` printed `holding: aircraft X` and exited with 0, and the log said "stopped early".
  The trap never ran, and `on` stayed. It also stays after the daemon is killed. Without `trap '' TERM`, both
  switch it off.

**2. A hold waits behind `report` requests for 20 s, while the sound plays on.**
- Input: 500 speakers and 30,000 results on record, as in test/renewals.py, with 500 sounds of 60 s and 1,000
  flocks. During a play, open 250 connections, send `"report"` on each, and then run `movement X`.
- Right answer: silence within a second or two. By rule 7, if a hold can't reach the daemon, the speakers fall
  silent by themselves. The 251 clients are within the limit of 256.
- What it did: the play went on for 20.2 s, and the command exited with 3 after 10 s. Behind 50 reports it went
  on for 4.0 s. With 50 speakers, 50 sounds and 20 flocks, it was 1.5 s behind 250. A small airfield isn't
  affected: 5 speakers and 8,500 results took 0.16 s behind 250.

### For the owner to decide
README.md or NOTES.md names each of these gaps, apart from the results' age in 3. Each was seen.
1. **A hold can get `ok` while a speaker is still on.** Are these acceptable? They happen when:
   - the player needs over 0.3 s to switch its relay off. One that needed 0.5 s was killed first, and the log
     gave no sign of it. A relay that's reached over a network could be that slow.
   - the helper, `stet-exec`, is killed, even by a plain `kill`. The relay stayed on.
   - the watchdog and the helper are both killed, and the player's child has let go of the lock and the output,
     as Python's `Popen` does with `DEVNULL` for all three streams. The child played on.
   - the socket is removed, and a daemon with another state folder takes its path. The old play ended within 1.5 s.
2. **Should a paused watchdog be able to leave a sound playing?** With it and the daemon both paused, the play
   was still going 4 s later.
3. **Should the time that the machine is switched off count?** It doesn't. With a state made to look two months
   old, and from an earlier boot, `quiet 8h` still had almost 8 hours to run, and a long rest almost 6. So a quiet
   period that's set before a night's shutdown leaves the next day without scares. The two-month-old results
   still counted too, though NOTES.md says 14 days.
4. **Should `renew` end the minimum rest?** This is the open question in NOTES.md. With the example's 900 s,
   `status` showed "resting for 15m0s more" after `bang renewed`, where the ticket says ready.
5. **Should `status` or the log warn more loudly of a forgotten flock?** One that was seen two months ago, and never
   reported gone, still ruled out the only speaker. `status` does name it.
6. **Is it all right that there's no going back after a `renew`?** The program from before it calls the state
   "damaged", and won't start.

### Tried, with nothing found
- Requests: odd names, edge coordinates, `quiet` up to 36,000 years and across a restart, malformed lines,
  clients that hang up at once, 800 holds from 400 clients at a time, and requests sent to a paused daemon.
- The airfield: misspelled and repeated keys, huge and fractional times, 18 odd names as the player's
  arguments, and 20 values of TZ, compared with `date`.
- Files: a state that's cut short, linked or removed in use, a second daemon, a file at the socket's path, and the
  program's own file replaced while it runs.
- Players: wrapped, piped, failing, overrunning or calling `scare` itself, and stopped by a hold, a crash or
  SIGTERM to every process. No descriptor or child was left over in 260 plays.
- Six random runs of sightings, holds, results, renewals and crashes, with 449 plays. The players' own times kept
  to the holds and rests, and the sounds' rows in `report` matched a separate model.
- The 14-day edge for results, and renewing a sound that the previous program had saved as worn out.

### What's called proved
In a scratch copy, all 126 claims were still proved with these six slips in at once:
- The loop answers one aircraft's `movement` with `ok`, and doesn't record it.
- The loop starts the player before it carries out the requests that it has just read.
- One player is started, and isn't recorded as running.
- `result` always records `ignored`.
- `gone` also renews the sound of that name.
- Every result is forgotten at the next request.

The committed code has none of them. README.md called some of this proved, and the next commit corrects it.
