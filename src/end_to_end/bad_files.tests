// Files that are wrong, unreadable or cut short.
import file_details
import tasks
import server/scenarios { CommandResult, main_host, read_file, run_command, write_file }
import ../election_file
import ../main { each_command, greens, night, refused, reported, seven_seats, with_tool }
import ../report

test "a file that's wrong or missing is reported" with scenarios {
  with_tool(() => {
    write_file("bad", "{night}call South | Red\n")
    expect run_command("report bad")
      == CommandResult { exit_code: 1, stderr: "majority: line 8: no district is named 'South'\n" }
    expect run_command("report x")
      == CommandResult { exit_code: 2, stderr: "majority: \"x\": no such file or folder\n" }
    expect run_command("--help").stdout.contains("usage")
  })
}

test "every command refuses files that contradict each other" with scenarios {
  with_tool(() => {
    write_file("seven", "{seven_seats}call North | Blue\n")
    write_file("seven.calls", "call North | Red\n")
    expect run_command(each_command("seven"))
      == refused("seven.calls: line 1: North is already called for Blue")
    expect read_file("seven.calls") == "call North | Red\n"
  })
}

test "every command refuses a chamber that has lost a district" with scenarios {
  with_tool(() => {
    write_file("seven", seven_seats)
    expect run_command("report seven").stdout.starts_with("7 seats, 4 for a majority.")
    write_file("seven", seven_seats.replace("district East | 3 | 60 40 | 20 80\n", ""))
    expect run_command(each_command("seven"))
      == refused("line 1: the chamber is 7, but the districts' seats add up to 4")
    expect read_file("seven.calls") is none
  })
}

type Unreadable = denied | not_utf8 | folder | broken_link

test "a calls file that can't be read isn't taken for an absent one" with scenarios {
  with_tool(() => {
    match each(Unreadable.all) {
      :denied => {
        write_file("night.calls", "call North | Red\n")
        main_host().edit_disk(disk => disk.denied.push("night.calls"))
      }
      :not_utf8 => write_file("night.calls", [0xff])
      :folder => write_file("night.calls/inside", "")
      :broken_link => file_details.make_symlink("elsewhere", "night.calls")
    }

    result = run_command(each_command("night"))
    expect result.exit_code == 2 and result.stdout == "" and result.stderr.contains("night.calls")
  })
}

// Changes one byte of a valid file, or cuts it off there.
test "a damaged file gives a report or a mistake" (position: u16, new_byte: u8?) {
  var input = copy "{night}call East | Blue\n".bytes
  index = Int(position) % input.size
  if new_byte is some(byte) { input[index] = byte } else { input.truncate(index) }
  _ = tasks.isolated(limits: tasks.Limits { cpu: :total(1s), memory: 1 << 28 }, () => {
    election = election_file.parse(input.utf8_lossy()) catch _ { return 0 }
    report.summary(election, :rounded).size
  })
}

test "every command refuses a chamber line that a cut would lose with the districts"
    with scenarios {
  file = """
    side Red
    side Blue
    mood Calm | 1
    district North | 2 | 50 50
    district South | 1 | 50 50
    district East | 4 | 50 50
    chamber 7

    """
  with_tool(() => {
    write_file("seven", file)
    expect run_command(each_command("seven"))
      == refused("line 7: the chamber line comes after a district; move it above line 4")
    expect read_file("seven.calls") is none
  })
}

test "every command refuses a call that may have been cut to another side's name" with scenarios {
  advice = "may be 'Green Left' cut short; check the side, and end the line with a newline"
  with_tool(() => {
    command = each_command("greens")
    write_file("greens", "{greens}call North | Green")
    expect run_command(command) == refused("line 7: 'Green' {advice}")

    write_file("greens", greens)
    write_file("greens.calls", "# The late desk\ncall North | green")
    expect run_command(command) == refused("greens.calls: line 2: 'green' {advice}")
    expect run_command("call greens South Green") == run_command(command)
    expect read_file("greens.calls") == "# The late desk\ncall North | green"
  })
}

test "a call needs no newline if its side's name starts no other" with scenarios {
  expected = """
    7 seats, 4 for a majority. 0 of 2 races undeclared. A majority for Green Left is certain.

                Seats  Needs      Chance  Combinations
    Green           3      1  impossible             0
    Green Left      4      0     certain             1
    Deadlock                  impossible             0
    Undeclared      0

    Mood      At first           Now
    Calm  the only one  the only one

    No race can change this result.

    """
  with_tool(() => {
    write_file("greens", "{greens}call South | Green\n")
    write_file("greens.calls", "call North | Green Left")
    expect run_command("report greens") == reported(expected, "greens", calls: 1)
  })
}

test "every command refuses odds that a cut could take a side out of" with scenarios {
  message = "line 5: a cut in these odds could take a side out of the race unnoticed; "
    + "write 0 for -0, and put every side above this line"
  with_tool(() => {
    write_file(
      "zero",
      "chamber 3\nside Red\nside Blue\nmood Calm | 1\ndistrict North | 3 | 100 -0\n",
    )
    expect run_command(each_command("zero")) == refused(message)
  })
}
