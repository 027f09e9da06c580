// Which run a start belongs to, and which older figures it keeps, on a simulated machine.
import server/scenarios { main_host, run_command }
import ./airline { Behaviors, Script, night, with_airline }
import ./history { Attempts, History }
import ./machine { command, morning, set_itineraries }

with Attempts = History {}, Behaviors = Script {}

test "a run is named by the date that's written in its deadline, and not by UTC's" with scenarios {
  with_airline("direct,A,5", () => {
    expect run_command(command(2, "06:00:00").replace("Z", "+13:00")).exit_code == 0
    expect morning() == "A:fresh:02"
  })
}

test "a deadline that was mistyped as a later one doesn't keep tonight's run out" with scenarios {
  with_airline("direct,A,5", () => {
    expect run_command(command(20)).exit_code == 0
    expect night(1, "05:00:05").exit_code == 1 and morning() == "A:missing:"
    expect night(1).exit_code == 0 and morning() == "A:fresh:01"
  })
}

test "a mistyped run's figures aren't taken for those of the real run of that date" with scenarios {
  with_airline("first,A,100\nsecond,B,5", () => {
    expect run_command(command(3)).exit_code == 0
    expect night(1).exit_code == 0 and night(2).exit_code == 0
    expect night(3, "05:00:15").exit_code == 1 and morning() == "A:fresh:03 B:older:02"

    set_itineraries("via,A B,100")
    expect night(4, "05:00:05").exit_code == 1 and morning() == "A:older:02 B:older:02"
  })
}

test "one start with a date that's too early costs no figures" with scenarios {
  with_airline("via,A B,100\ndirect,C,5", () => {
    for day in 10..=16 { expect night(day).exit_code == 0 }
    expect night(9, "05:00:05").exit_code == 1 and morning() == "A:missing: B:missing: C:missing:"
    scenarios.power_loss()
    expect night(17, "05:00:05").exit_code == 1 and morning() == "A:older:16 B:older:16 C:older:16"
  })
}

test "a later date's figures aren't used, even if the start of the run can't be saved"
    with scenarios {
  with_airline("direct,A,5", () => {
    expect night(1).exit_code == 0 and night(3).exit_code == 0
    writes_before = each(0..=40)
    scenarios.remove_file("state/fares.csv")
    main_host().edit_disk(disk => disk.failing_changes = [writes_before])
    _ = night(2, "05:00:05")
    expect morning() is "" | "A:older:01"
  })
}

test "a flight that comes back has its figures, unless it was away and they passed 30 days"
    with scenarios {
  both = "first,A,100\nsecond,B,5"
  with_airline(both, () => {
    expect night(1).exit_code == 0
    (last_night_away, expected) = each((31, "A:older:01 B:older:01"), (32, "A:older:01 B:missing:"))
    set_itineraries("first,A,100")
    expect night(last_night_away, "05:00:05").exit_code == 1

    set_itineraries(both)
    expect night(33, "05:00:05").exit_code == 1 and morning() == expected
  })
}
