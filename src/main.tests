// The options, and what stops a whole run. command_tests/ has a file for each of the other topics.
import glue
import server/scenarios { CommandResult, run_command, start_command, write_file }
import ./command_tests/runs {
  history_header, kale, kale_sales, lots_header, run_on, run_on_files, usual_arguments,
}
import ./report

test "a ladder starts on the store's date, and not UTC's" with scenarios {
  // At any moment, one of these zones has a different date from UTC.
  (setting, offset) = each(("TZ=EAST-13", 13h), ("TZ=WEST12", -12h))
  scenarios.run(
    main,
    autostart: false,
    settings: [setting],
    files: [("history", history_header + kale_sales)],
    () => {
      today = time.date(Clock.now() + offset)
      sell_by = today.plus_days(7) else panic("that's a date")
      write_file("lots", lots_header + "K1,kale,1,1.00,0.50,1.99,{sell_by}\n")
      expect run_command("lots --history history --endings 99")
        == CommandResult { stdout: report.header + "K1,kale,{today},1.99,1,0,0.99\n" }
    },
  )
}

test "the last list of endings counts, and 9 means 09" with scenarios {
  expect run_on("A,kale,5,0.50,0.10,1.99,2027-01-08\n", kale_sales, "--endings 9", endings: "99,49")
    == CommandResult { stdout: report.header + "A,kale,2027-01-07,1.09,5,0,2.95\n" }
}

test "a discount that isn't a whole number from 1 to 99 stops the run" with scenarios {
  (percent, problem) = each(
    ("100", "must be 1 to 99"),
    ("0", "must be 1 to 99"),
    ("-30", "must be 1 to 99"),
    ("30.5", "has to be an integer"),
    ("30%", "has to be an integer"),
    ("99999999999999999999", "is out of range"),
  )

  expect run_on(kale, kale_sales, "--last-day-off {percent}")
    == CommandResult { exit_code: 2, stderr: "markdown: --last-day-off {problem} (see --help)\n" }
}

test "bad input stops the run before anything is printed" with scenarios {
  expect run_on(kale + kale, kale_sales)
    == CommandResult { exit_code: 2, stderr: "markdown: lots: lot K1 is listed twice\n" }

  (lots_file, history_file) = (lots_header + kale, history_header + kale_sales)
  expect run_on_files(lots_file, history_file, "missing --history history --endings 99")
    == CommandResult { exit_code: 2, stderr: "markdown: \"missing\": no such file or folder\n" }
  expect run_on_files(lots_file, history_file, "lots --history history --endings 100")
    == CommandResult {
      exit_code: 2,
      stderr: "markdown: --endings must be cents from 0 to 99, with commas between them (see --help)\n",
    }
}

test "a lot that's listed twice stops the run, even if its rows differ and are apart"
    with scenarios {
  rows = """
    A,kale,5,0.50,0.10,1.99,2027-01-08
    B,kale,5,0.50,0.10,1.99,2027-01-08
    A,kale,7,0.50,0.10,1.99,2027-01-09

    """

  expect run_on(rows, kale_sales)
    == CommandResult { exit_code: 2, stderr: "markdown: lots: lot A is listed twice\n" }
}

test "a model that can't be loaded stops the run before anything is printed" with scenarios {
  demand.Demand.load.answer_next(:failed(glue.LibraryError { message: "MemoryError" }))
  expect run_on(kale, kale_sales)
    == CommandResult { exit_code: 2, stderr: "markdown: the demand model failed: MemoryError\n" }
}

test "output that can't be written is an error" with scenarios {
  scenarios.run(main, autostart: false, () => {
    write_file("lots", lots_header + kale)
    write_file("history", history_header + kale_sales)
    process = start_command(usual_arguments)
    process.close_output()
    expect process.wait_for_exit(1m) == 3
  })
}
