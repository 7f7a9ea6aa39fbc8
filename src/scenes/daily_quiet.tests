// The quiet periods that come every day, by the local clock.
import time as calendar
import server/scenarios { checkpoint, move_clock, run_command, wait }
import ./sites { DailyQuiet, Site, brisk, unsighted }
import ./common { is_silent_for, refusal, tell, wait_for_play, with_daemon }

with scenarios

test "a daily quiet period stops the play when it begins" {
  with_daemon(brisk, _ => {
    wait_for_play()
    move_clock(3h)
    wait(200ms)
    expect Exec.signals.has(:term) and is_silent_for(1m)
    move_clock(1h)
    wait_for_play()
  })
}

// In 2027 the clocks go forward on March 28, and back on October 31, both at 01:00 UTC.
const london = "GMT0BST,M3.5.0/1,M10.5.0"

fn quiet_daily(time_zone: Str, from: Str, to: Str) -> Site {
  Site { ..brisk.with_length(60), time_zone, quiet: [DailyQuiet { from, to }], sighting: none }
}

// Sets the date to 10 s before that moment, and reports gulls.
fn approach(moment: Str) {
  target = calendar.parse(moment) else panic("not a time")
  move_clock(target - 10s - Moment.from_ms(checkpoint().at))
  _ = tell("sighting gulls 500 200")
}

fn expect_quiet_begins(moment: Str) {
  approach(moment)
  wait(9.8s)
  expect tell("status").contains("playing")
  stops = Exec.signals.count(signal => signal is :term)
  wait(400ms)
  expect Exec.signals.count(signal => signal is :term) == stops + 1 and is_silent_for(30s)
}

fn expect_quiet_ends(moment: Str) {
  approach(moment)
  expect is_silent_for(9.8s) and not is_silent_for(5s)
}

test "a daily quiet period goes by the daemon's time zone" {
  (time_zone, offset) = each(("IST-5:30", "+05:30"), ("HST10", "-10:00"))
  with_daemon(quiet_daily(time_zone, "23:00", "05:00"), _ => {
    expect_quiet_begins("2027-03-01T23:00:00{offset}")
    expect_quiet_ends("2027-03-02T05:00:00{offset}")
  })
}

test "a running daemon follows the clocks into summer time and out of it" {
  with_daemon(quiet_daily(london, "23:00", "05:00"), _ => {
    expect_quiet_begins("2027-03-27T23:00:00Z")
    expect_quiet_ends("2027-03-28T04:00:00Z")
    expect_quiet_begins("2027-03-28T22:00:00Z")
    expect_quiet_ends("2027-10-31T05:00:00Z")
    expect_quiet_begins("2027-10-31T23:00:00Z")
  })
}

test "a quiet period whose start is skipped begins as the clocks go forward" {
  with_daemon(quiet_daily(london, "01:30", "03:00"), _ => {
    expect_quiet_begins("2027-03-28T01:00:00Z")
    expect_quiet_ends("2027-03-28T02:00:00Z")
  })
}

test "a quiet period comes again if the clocks go back into it" {
  with_daemon(quiet_daily(london, "23:00", "01:30"), _ => {
    expect_quiet_ends("2027-10-31T00:30:00Z")
    expect_quiet_begins("2027-10-31T01:00:00Z")
    expect_quiet_ends("2027-10-31T01:30:00Z")
  })
}

test "resume ends the officer's own quiet period, and not a daily one" {
  with_daemon(Site { ..unsighted, quiet: [DailyQuiet { from: "12:00", to: "13:00" }] }, _ => {
    move_clock(3h + 30m)
    _ = tell("sighting a 550 250")
    expect run_command("resume") == refusal("no quiet period of yours is running")
    expect tell("quiet 1h") == "holding: quiet for 1h0m0s more, daily quiet until 13:00:00\n"
    expect tell("resume") == "holding: daily quiet until 13:00:00\n"
    expect is_silent_for(5s)

    // It was only the daily quiet period that kept the flock from a play.
    move_clock(-1h)
    _ = tell("sighting a 550 250")
    expect not is_silent_for(2.5s)
  })
}
