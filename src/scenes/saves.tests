// What becomes of a session's file.
import file_details
import server/scenarios { CommandResult, read_file_bytes, run_command, write_file }
import ../shore/sample_files { bare_file, checksummed_file, journal_file }
import ./helpers {
  by_minute, expect_failure, finished, first_real_request, hourly, in_full, printed, printed_csv,
  run, send, start_over_link, to_caller, with_server, with_session, without_server,
}
import ./samples { csv, four_rows, log_of, sixty_four_depths, two_rows }

with scenarios

// ## Damage and crashes

test "every command refuses a damaged session, and leaves it alone" {
  with_session(four_rows, by_minute, () => {
    expect run("refine").exit_code == 0
    var damaged = read_file_bytes("s") else panic("there's no session")
    reading = damaged.find_bytes([7, 7]) else panic("a stretch has those bounds")
    damaged[reading] = 6
    write_file("s", damaged)
    for command in ["show", "export", "refine"] { expect_failure(command, "it's damaged") }

    expect read_file_bytes("s") == damaged
  })
}

test "a crash or a failing disk never leaves half of a save" {
  without_server(() => {
    // The server has a machine of its own, which keeps its power.
    afloat = scenarios.host("buoy")
    afloat.write_file("log.csv", four_rows)
    _ = afloat.start_service(in_full("serve {by_minute}", buoy: "0.0.0.0:8090"))
    expect run_command(in_full("open", buoy: "buoy:8090")).exit_code == 0

    // A file from an earlier release is replaced, and any other is added to.
    if each(false, true) { write_file("s", checksummed_file) }
    refine = in_full("refine", buoy: "buoy:8090")
    scenarios.check_all_or_nothing(refine, reads: [in_full("show")])
  })
}

// ## Commands that overlap

test "a refine that was waiting for its reply doesn't undo one that finished meanwhile" {
  log = log_of(2, 100)
  with_session(log, by_minute, () => {
    slow = start_over_link("refine --allowance 48 --replies 1")
    reply = send("relay", first_real_request())
    expect run("refine").exit_code == 0

    expect to_caller(reply).is_empty()
    expect run("export") == CommandResult { stdout: log }
    expect slow.wait_for_exit(1s) == 1 and slow.stderr().contains("another command")
  })
}

test "commands on one session end as if they'd run in turn, wherever one is held up" {
  with_session(four_rows, by_minute, () => {
    scenarios.check_concurrent(
      in_full("refine --depth 0"),
      in_full("refine {each("--depth 250", "--threshold 0", "--replies 1")}"),
      reads: [in_full("show")],
      busy: ["another command"],
    )
  })
}

test "so do they on a file from an earlier release" {
  with_server(four_rows, by_minute, () => {
    write_file("s", checksummed_file)
    scenarios.check_concurrent(
      in_full("refine --threshold 0"),
      in_full("refine"),
      reads: [in_full("show")],
      busy: ["another command"],
    )
  })
}

test "a session can be shown while it's being saved, wherever either command is held up" {
  with_session(four_rows, by_minute, () => {
    commands = [in_full("refine"), in_full("show")]
    first = each(0, 1)
    scenarios.check_concurrent(commands[first], commands[1 - first], reads: [in_full("show")])
  })
}

test "a refine never saves over a file that isn't the one it read" {
  with_session(four_rows, by_minute, () => {
    slow = start_over_link("refine")
    reply = send("relay", first_real_request())

    scenarios.remove_file("s")
    match each("removed", "opened again", "overwritten") {
      "opened again" => { _ = run("open --through 1970-01-01T00:01:00Z") }
      "overwritten" => write_file("s", "my notes")
      else => {}
    }

    meanwhile = read_file_bytes("s")
    expect to_caller(reply).is_empty()
    expect read_file_bytes("s") == meanwhile and slow.wait_for_exit(1s) == 1
  })
}

// ## Copies and links

test "a copy of a session's file is a session of its own" {
  with_session(csv(two_rows), hourly, () => {
    write_file("copy", read_file_bytes("s") else panic("there's no session"))
    expect run("refine --depth 0") == finished("3 stretches, 1 not exact, widest bounds 3 apart")
    expect run("refine --depth 100", session: "copy")
      == finished("3 stretches, 1 not exact, widest bounds 1 apart")

    for session in ["s", "copy"] {
      expect run("export", session).exit_code == 1
      expect run("refine", session).exit_code == 0
      expect run("export", session) == printed_csv(two_rows)
    }
  })
}

test "a session is saved through a symbolic link, even when its picture is written again" {
  with_session(sixty_four_depths(), hourly, () => {
    shore = scenarios.main_host()
    shore.run_function(() => {
      file_details.make_symlink("s", "alias") catch e { panic("can't make the link: {e}") }
    })

    for depth in 0..20 {
      expect run("refine --depth {depth}", session: "alias").exit_code == 0
    }

    target = shore.run_function(() => {
      file_details.link_target("alias") catch e { panic("it's no longer a link: {e}") }
    })

    expect target == "s".bytes
    expect run("refine --replies 0")
      == printed("84 stretches, 44 not exact, widest bounds 1 apart\nstill wanted: 44")
  })
}

// ## Files from each release

test "a session from before there were checksums goes on, with a warning until it's saved" {
  with_server(four_rows, by_minute, () => {
    write_file("s", bare_file)
    result = run("refine")
    expect result.exit_code == 0 and result.stderr.contains("saved without a checksum")
    expect run("export") == CommandResult { stdout: four_rows }
  })
}

test "a session that was saved with a checksum goes on from where it was, with no warning" {
  with_server(four_rows, by_minute, () => {
    write_file("s", each(checksummed_file, journal_file))
    expect run("refine --depth 250 --replies 0")
      == finished("4 stretches, 1 not exact, widest bounds 19 apart")
    expect run("refine --threshold 0").exit_code == 0
    expect run("refine") == finished("7 stretches, all exact")
    expect run("export") == CommandResult { stdout: four_rows }
  })
}
