// The devices that get a message and no setting.
import server/scenarios { CommandResult }
import ../helpers { OddModule }
import ../main { run_on }
import ../old_module { OldModule }
import ../samples { curve_header, three_bands, tolerance_header, two_bands }

test "no setting is printed if they all whistle" with scenarios {
  expect run_on(two_bands, curve_header + "500,10,16,30\n1000,50,10,31.99\n") == CommandResult {
    exit_code: 1,
    stderr: "fitbands: no setting stays under the ceiling of 31.99 dB at 1000 Hz: "
      + "the lowest gives 32.00 dB\n",
  }
}

test "a row without a target can leave no safe setting" with scenarios {
  curve = tolerance_header + """
    500,10.00,12.00,30.00,1.00
    1000,12.00,16.00,30.00,1.00
    4000,30.00,,15.00,
    """

  expect run_on(three_bands, curve) == CommandResult {
    exit_code: 1,
    stderr: "fitbands: no setting stays under the ceiling of 15.00 dB at 4000 Hz: "
      + "the lowest gives 20.31 dB\n",
  }
}

test "a band that works backward is reported"
    with scenarios, OldModule = OddModule { step_db: -1 } {
  expect run_on(two_bands, curve_header + "500,10,16,30\n") == CommandResult {
    exit_code: 4,
    stderr: "fitbands: can't search, as the C module's gain falls when band low is turned up\n",
  }
}

// [-12, 0] would be safe.
test "it doesn't say that every setting whistles if the bands don't add"
    with scenarios, OldModule = OddModule { resonance: 30 } {
  expect run_on(two_bands, curve_header + "500,10,0,5\n") == CommandResult {
    exit_code: 4,
    stderr: "fitbands: can't search, as the C module's bands don't add up and the lowest setting "
      + "gives 16.00 dB at 500 Hz, over the ceiling of 5.00 dB\n",
  }
}
