# Notes
README.md explains the terms, and has the rules on the player, the commands and the limits.

## Rules that must always hold
1. Nothing starts to play during a hold.
2. A new hold stops what's playing. Once my hold has been acknowledged, the airfield is silent, even just
   after a crash, so a hold that had to kill a player never gets `ok`. The daemon can't see a relay, so one
   that a killed player left on is only warned of.
3. If my hold can't reach the daemon, as when it's stuck or its socket's path no longer leads to it, the
   speakers fall silent by themselves, and nothing starts until it can. A hold that's only queued behind
   other clients waits its turn.
4. A stop gives the player, and all that it started, 0.3 s to switch off.
5. No speaker is chosen while a flock that I reported lies between it and the runway.
6. Every sound gets its minimum rest, whichever birds it was played for, and even if it's renewed, the
   daemon restarts or someone sets the clock.
7. A play that was missed is never made up, so there's no burst of noise after a hold.
8. Nothing that the daemon has acknowledged is lost in a crash or a power cut.
9. A sound is only chosen for a flock whose species it suits, and a result only counts for or against it
   with the species that it was played for.
10. Once a sound is renewed, no result of an earlier play counts for or against it. A renewal changes no
    speaker's results, and nothing about any other sound.

## Other rules

### Flocks and speakers
- A speaker is safe only if birds that fly straight away from it get farther from the runway. That's asked
  of every flock until it's reported gone, even one that's stale, out of reach or suited by no sound. A flock
  that's right at a speaker rules it out, and one that's on the centre line may only be driven sideways.
- A speaker is ready if it's safe, and a fresh sighting is within its reach. Sightings age by the date.
- A sighting that makes the playing speaker unsafe stops the play. Correcting a species doesn't, and nor does
  `gone`, even for the last flock.
- A sighting's reply lists the sounds that suit its species and are neither playing nor resting for it,
  even in a hold or with no speaker ready. A play that the sighting itself stops still counts as playing.
- A result doesn't remove a flock. `unknown` is a species like any other. Names are compared exactly, with case.

### Holds
- An aircraft's hold never ends by itself. A second `quiet` can lengthen the quiet period, but not shorten it,
  and one of under a second is refused. A request that's refused as a mistake changes nothing.
- A daily quiet period holds whenever the local clock shows a time in it. So the part that the clocks skip
  in spring doesn't happen, and the part that they repeat in autumn happens twice. It stops a play within
  about 0.1 s of its start, and `resume` doesn't lift it.

### Turns and choices
- One sound plays at a time. A turn is lost if it comes during a play or a hold, when no flock has a pair
  ready, or if it's noticed over 5 s late. Turns keep coming during a hold, so one may by chance fall just
  after it. The first after a restart is a whole gap away.
- A lost turn is logged as "no sound suits" if none suits any flock that has a speaker ready.
- Each play is for one flock. A pair of speaker and sound is ready for it if its sighting is fresh and in
  that speaker's reach, the speaker is safe, and the sound suits its species and isn't resting for it.
- The turn goes to the flock nearest the centre line that has a pair ready, and in a tie to the first by
  name, in byte order. Beyond an end of the line, the distance is to that end. But the next rule comes
  first, across all flocks.
- The birds never hear the same sound on the same speaker twice running, unless the player has failed with
  every other pair that's ready in between. A pair whose player failed is the last resort, until something has
  been heard. Repeating just one of the two is half as likely as it would otherwise be.
- A play that hasn't started 5 s after it was chosen never does, and one that a restart interrupted isn't
  taken up again.

### Results and wear
- A result can be given or corrected for any play on record, unless its player failed or never started. It
  counts for the species that the play was chosen for, even if the flock has since gone or been corrected.
- A sound's favor, verdict and long rest are worked out separately for each species, and a speaker's favor and
  verdict for all birds together. Recent results count most. The best sound is at most ten times as likely as
  the worst, and so is the best speaker.
- With three or more results, a sound or speaker is *worn out* if the last three were ignored. It's
  *wearing out* if under half of the last five worked, or if their share is 30 points below that of
  three or more earlier ones.
- A play is on record for 14 days, or for `worn_rest_seconds` if that's longer, and its result counts for as
  long. A worn-out recording, even an old one, keeps all its plays for that species until that long rest is or
  would have been over. A play with no result is also forgotten once it isn't one of the last 500.

### Rests
- A sound's minimum rest follows every play, even one that was cut short, failed or never started. After a
  crash it runs from the restart, or from the play's end if that's later. If the daemon was stuck, it runs
  from when the daemon went on.
- A worn-out sound's long rest runs from its last ignored play. It then gets tried again, and rests again if
  it's ignored once more. A worn-out speaker is only less likely, since it may be the only safe one.
- A reboot can lengthen a rest, a `quiet` or a play's time on record by the time from the last save to the
  daemon's next start. Between plays, the state is saved every minute.

### Renewals
- `renew` is accepted any number of times, for just the sounds in the airfield, even with nothing to forget.
  It gives the sound a new sound's favor and no long rest, but `status` still shows its minimum rest.
- The plays that were chosen before it belong to the old recording, even one that has yet to start or end,
  which runs on. They stay in `status`, and count in the rule on repeats and failed players. Their results can
  still be given or corrected, but count only for their speakers.

### How a play ends
- A play that's stopped for running past its sound's length shows as "player failed" if its player had
  already failed.
- If a play can't be stopped, that's logged once, nothing else plays, and a hold takes effect but exits with 1.
- If the watchdog is killed, nothing can tell whether the play then ended in time, so the log warns that the
  speaker may still be on.
- Only a hold or a sighting that itself stops a play answers for a kill. So a hold that was waiting while a slow
  disk or a stuck daemon ended the play is answered as usual, as are all but the first of several holds.
- A play stops within 2 s of the daemon's getting stuck, and shows as "stopped early". It counts as playing
  until the daemon goes on, so a turn that came meanwhile is lost.

### The socket
- A request may have 64 KiB, and only the first line on a connection is read. Requests on connections that are
  open at the same time may be carried out in either order, so wait for one reply before sending what must
  follow it.
- There may be 256 clients at once, and one that's silent for 5 s is dropped. While all 256 places are taken,
  nothing starts, and a client has only 50 ms to send its request, and 50 ms to take its reply. So each 256
  stalled clients that are ahead of a hold delay it by about 50 ms.
- A player only starts if the socket was read in the last 0.5 s, with no save since.
- Once the socket's path, as it was given or in full as it was at startup, doesn't lead to this daemon, or its
  user may no longer write to it, a play stops within 1 s. Within 5 s the daemon logs why, saves and exits, and
  leaves the path alone. It doesn't save if the state's path now leads to another folder.

### The state and the log
- The daemon won't start with a damaged state file, an unknown TZ, or a player that can't be found. Nor
  will it while a play is still sounding that the state has no record of.
- While the state can't be saved, nothing starts. Requests still take effect, but answer with an error.
  A save that takes over 0.5 s stops the play, since no hold can be heard meanwhile.
- In a state that was saved before there were species, the flocks, plays and long rests belong to
  `unknown`, and `status` shows those plays with no flock or species.
- The daemon doesn't wait for its log to be read, and carries on if the reader goes away. Up to 1 MB waits
  for a pipe or a socket. Other lines are dropped, and a later line says how many, so it isn't a full record.
  An unread log delays the daemon's exit by some seconds, after the play has been stopped and the state saved.
