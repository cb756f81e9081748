// These tests run the real main on a simulated machine.
import server/scenarios {
  CommandResult, check_all_or_nothing, check_concurrent, read_file, run_command, write_file,
}

fn with_tool(scene: fn()) { scenarios.run(main, autostart: false, scene) }

// Runs a command that has to succeed, and returns what it prints without the last line break.
fn puja(arguments: Str, evening: Str = "2027-09-20") -> Text {
  ran = run_command("--evening {evening} {arguments}")
  expect ran.stderr == "" and ran.exit_code == 0
  ran.stdout.trim_suffix("\n")
}

// Runs a command that has to be refused and to save nothing, and returns the reason.
fn refusal(arguments: Str, input: Str = "") -> Text {
  before = read_file("puja.json")
  ran = run_command("--evening 2027-09-20 {arguments}", input: input)
  expect ran.stdout == "" and ran.exit_code == 1 and read_file("puja.json") == before
  ran.stderr.trim_prefix("puja: ").trim_suffix("\n")
}

test "entries are remembered from one evening to the next" with scenarios {
  with_tool(() => {
    expect puja("enter collector Mita") == "Entry 1: collector Mita"
    expect puja("enter lane 'Lake Road'", "2027-09-21") == "Entry 2: lane Lake Road"
    expect refusal("enter collector MITA") == "MITA is already listed"
    expect puja("log") == "1  2027-09-20  collector Mita\n2  2027-09-21  lane Lake Road"
  })
}

test "--file keeps a separate collection" with scenarios {
  with_tool(() => {
    _ = puja("--file kali.json enter collector Mita")
    expect puja("--file kali.json log") == "1  2027-09-20  collector Mita"
    expect run_command("log")
      == CommandResult { exit_code: 2, stderr: "puja: \"puja.json\": no such file or folder\n" }
  })
}

test "a damaged file is reported, and left as it is" with scenarios {
  entry = `{"evening":"2027-09-20","event":{"collector":"Mita"}}`
  damaged = each("", "\{}", `{"entries":[`, "\{\"entries\":[{entry},{entry}]}")
  with_tool(() => {
    write_file("puja.json", damaged)
    ran = run_command("enter collector Arjun")
    expect ran.exit_code == 2 and ran.stderr.starts_with("puja: the saved collection")
    expect read_file("puja.json") == damaged
  })
}

test "whatever fails, an entry is saved whole or not at all" with scenarios {
  with_tool(() => {
    _ = puja("enter collector Mita")
    check_all_or_nothing("--evening 2027-09-20 enter collector Arjun", reads: ["log"])
  })
}

table Concurrent | arguments: Str {
  add_mita       | "enter collector Mita"
  add_lane       | "enter lane 'Lake Road'"
  log            | "log"
}

test "two commands at once act as if one ran after the other" with scenarios {
  first = each(Concurrent.all)
  second = each(Concurrent.all)
  with_tool(() => check_concurrent(first.arguments, second.arguments, reads: ["log"]))
}
