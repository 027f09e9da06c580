// Tests --withhold-up-to, with the real main on a simulated machine.
import server/scenarios { run_command, start_command }
import ./airline { Behaviors, Script, set_crashes, set_time, with_airline }
import ./history { Attempts, History }
import ./machine { Row, command, go_to, morning, reason_for, report, row_of, set_demand }

with Attempts = History {}, Behaviors = Script {}

// X's share is 8, Y's is 3, and together they have 10.
const hub = "A,A,450\nB,B,300\nAB,A B,150\nAX,A X,40\nX,X,30\nXY,X Y,10\nBY,B Y,20\nC,C,50"

const every_flight = "A B C X Y"

// Sets the clock this long before the day's deadline, and returns the command line for a start.
// Each flight takes a second, and those in `bad` crash.
fn prepare(number: Int, options: Str, bad: Str, time_left: Duration = 1h) -> Text {
  set_time(every_flight, 1s)
  set_crashes(every_flight, :not_at_all)
  set_crashes(bad, :every_time)
  go_to(number, time_left)
  retry = if options.contains("--retry-after") { "" } else { "--retry-after 0s" }
  command(number, options: "{retry} {options}")
}

// Returns the exit code and the summary.
fn night(number: Int, options: Str, bad: Str, time_left: Duration = 1h) -> (Int, Text) {
  result = run_command(prepare(number, options, bad, time_left))
  (result.exit_code, copy result.stdout.trim())
}

fn crashed(flight: Str) -> Text {
  "{flight} was set aside after 3 crashes (it exited with code 7)"
}

const up_to_10 = "--withhold-up-to 10"

test "each start of a run goes by its own limit, crashes and inputs" with scenarios {
  with_airline(hub, () => {
    expect night(10, up_to_10, bad: "") == (0, "5 fresh, 0 older, 0 missing, 0 withheld")

    expect night(11, "--withhold-up-to 9", bad: "X Y")
      == (1, "1 fresh, 4 older, 0 missing, 0 withheld")
    expect reason_for("B") == "{crashed("X")}; withholding would cost 10% of its group's revenue"

    expect night(11, up_to_10, bad: "X Y") == (1, "3 fresh, 0 older, 0 missing, 2 withheld")
    expect morning() == "A:fresh:11 B:fresh:11 C:fresh:11 X:withheld: Y:withheld:"
    for flight in ["X", "Y"] {
      reason = "{crashed(flight)}; withheld so that the rest of its group is fresh"
      expect row_of(flight)
        == Row { flight, group: "A", fare: "", run: "", status: "withheld", reason }
    }

    // The other flights would crash now, so their saved results have to be reused.
    expect night(11, "--max-crashes 4 {up_to_10}", bad: "A B C")
      == (0, "5 fresh, 0 older, 0 missing, 0 withheld")

    set_demand("X,5")
    expect night(11, up_to_10, bad: "A B C X Y") == (1, "4 fresh, 0 older, 0 missing, 1 withheld")

    // X's figure from the 11th has gone, and it still has the one from the 10th.
    expect night(12, up_to_10, bad: "A B C X Y") == (1, "0 fresh, 4 older, 1 missing, 0 withheld")
    expect morning() == "A:older:11 B:older:11 C:older:11 X:missing: Y:older:11"
    expect reason_for("X").ends_with(
      "revenue; it has no figure from 2027-01-11, the run that the rest of its group uses"
    )

    expect night(12, "", bad: "A B C X Y") == (1, "0 fresh, 5 older, 0 missing")
    expect morning() == "A:older:10 B:older:10 C:older:11 X:older:10 Y:older:10"
  })
}

test "a share that's over the limit by the smallest amount stops the group" with scenarios {
  with_airline("A,A,900\nAX,A X,100.0001", () => {
    expect night(10, up_to_10, bad: "X") == (1, "0 fresh, 0 older, 2 missing, 0 withheld")
    expect reason_for("A")
      == "{crashed("X")}; withholding would cost 11% of its group's revenue; it has no older figure"
  })
}

test "the limit is a whole number from 1 to 99" with scenarios {
  with_airline("A,A,1", () => {
    for wrong in ["0", "100", "-1", "9.5", "10.0", "10%", "1e1", "0x10", "ten"] {
      expect night(10, "--withhold-up-to {wrong}", bad: "") == (2, "")
    }

    expect report().is_empty()
    for limit in [1, 99] { expect night(10, "--withhold-up-to {limit}", bad: "").0 == 0 }
  })
}

test "a group with no revenue can be fresh, but withholds nothing, and nor does a lone flight"
    with scenarios {
  with_airline("AX,A X,0\nBC,B C,0\nY,Y,5", () => {
    expect night(10, "--withhold-up-to 99", bad: "X Y")
      == (1, "2 fresh, 0 older, 3 missing, 0 withheld")
    expect reason_for(each("A", "Y")).contains("; withholding would cost 100% of")
  })
}

test "a group is committed whether a result or a crash is the last thing that it waits for"
    with scenarios {
  with_airline(hub, () => {
    options = "--retry-after {each("0s", "1m")} --jobs {each(1, 4)} {up_to_10}"
    expect night(10, options, bad: "X") == (1, "4 fresh, 0 older, 0 missing, 1 withheld")
  })
}

test "a flight that's waiting for a retry isn't withheld" with scenarios {
  with_airline(hub, () => {
    expect night(10, "--retry-after 2h {up_to_10}", bad: "X")
      == (1, "1 fresh, 0 older, 4 missing, 0 withheld")
    expect reason_for("X") == "the deadline came with 3 of 4 flights done; it has no older figure"
  })
}

test "a restart after the deadline can add the limit, or drop it" with scenarios {
  with_airline(hub, () => {
    expect night(10, "", bad: "").0 == 0
    expect night(11, "--retry-after 1m", bad: "X") == (1, "1 fresh, 4 older, 0 missing")
    expect reason_for("A") == crashed("X")
    expect night(11, up_to_10, bad: "X", time_left: -1m)
      == (1, "4 fresh, 0 older, 0 missing, 1 withheld")
    expect night(11, "", bad: "X", time_left: -2m) == (1, "1 fresh, 4 older, 0 missing")
    expect morning() == "A:older:10 B:older:10 C:fresh:11 X:older:10 Y:older:10"
  })
}

test "while a withheld flight is tried again, the others keep tonight's fares as older ones"
    with scenarios {
  with_airline(hub, () => {
    expect night(10, up_to_10, bad: "").0 == 0 and night(11, up_to_10, bad: "X").0 == 1
    set_demand("X,5")
    expect night(11, up_to_10, bad: "", time_left: 500ms).0 == 1
    expect morning() == "A:older:11 B:older:11 C:fresh:11 X:missing: Y:older:11"
    expect night(11, up_to_10, bad: "A B C Y") == (0, "5 fresh, 0 older, 0 missing, 0 withheld")
  })
}

test "a restart that only adds the limit removes the figure that tonight had committed"
    with scenarios {
  with_airline(hub, () => {
    expect night(10, "", bad: "").0 == 0 and night(11, "", bad: "").0 == 0
    set_demand("X,5")
    expect night(11, "", bad: "X").0 == 1 and morning().contains("X:older:11")
    expect night(11, up_to_10, bad: "X") == (1, "4 fresh, 0 older, 0 missing, 1 withheld")
    expect night(11, "", bad: "X").0 == 1 and morning().contains("X:older:10")

    // Its first result was saved, so undoing the change brings it back with no calculation.
    set_demand("")
    expect night(11, up_to_10, bad: "X") == (0, "5 fresh, 0 older, 0 missing, 0 withheld")
  })
}

test "a flight that brings the machine down is withheld" with scenarios {
  with_airline("A,A,95\nAX,A X,5", () => {
    options = "--max-crashes 1 {up_to_10}"
    _ = start_command(prepare(10, options, bad: ""))
    scenarios.wait(1500ms)
    scenarios.power_loss()
    expect night(10, options, bad: "A") == (1, "1 fresh, 0 older, 0 missing, 1 withheld")
    expect reason_for("X").contains("(the whole run went down with it); withheld")
  })
}
