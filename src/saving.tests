// A save stays in step with what the player has seen, whatever happens to the disk, the output or
// the run.
import io
import system { FakeDisk, FakeEnv, FakeLog, FakeStdin }
import server/scenarios { read_file, run_command }
import ./game { Sitting }
import ./main { Typed, before_goodbye, run_main, text_of, whole_night, with_game }
import ./refusals { expect_refusal }
import ./saves

// Leaves a save that's waiting for the player's card, where a second `1` would change nothing.
pub fn save_at_your_line() {
  expect run_command("--seed 11 --save stop.sav", input: "\n\n\n").exit_code == 0
}

test "a kill, a power cut or a failing disk leaves the save before or after a move" with scenarios {
  with_game(() => {
    save_at_your_line()
    scenarios.check_all_or_nothing("--save stop.sav", input: "1\n", reads: ["--save stop.sav"])
  })
}

test "a first save that's interrupted is whole or isn't there" with scenarios {
  with_game(() => scenarios.check_all_or_nothing("--seed 11 --save stop.sav"))
}

test "two runs at once never lose or repeat a move" with scenarios {
  has_save = each(true, false)
  with_game(() => {
    if has_save { _ = run_command("--seed 11 --save stop.sav") }
    scenarios.check_concurrent(
      "--seed 11 --save stop.sav",
      "--seed 11 --save stop.sav",
      busy: ["another run"],
      first_input: "off\noff\n",
      second_input: "\n",
    )
  })
}

test "on a full disk, a look still works, but a move's result isn't shown" with scenarios {
  with_game(() => {
    save_at_your_line()
    before = scenarios.read_file_bytes("stop.sav")
    scenarios.main_host().edit_disk(disk => { disk.free_bytes = 0 })
    looked = run_command("--save stop.sav", input: "winter\n")
    moved = run_command("--save stop.sav", input: "winter\n1\nguide\n")
    expect looked.exit_code == 0 and moved.exit_code == 2 and moved.stderr.contains("stop.sav")
    expect moved.stdout == before_goodbye(looked.stdout)
    expect scenarios.read_file_bytes("stop.sav") == before

    expect_refusal(run_command("--save new.sav"), "new.sav")
    expect read_file("new.sav") is none
  })
}

// Output that takes this many lines, and loses the rest. As with the real one, only a flush says
// so.
shared type CrampedOutput { room: Int }

CrampedOutput is Console {
  fn print(edit self, _line: Str) { @room -= 1 }
  fn line(edit self, _line: LogLine) { panic("the game only prints") }
}

CrampedOutput is Stdout {
  fn flush(edit self) -> Stdout.flush {
    if @room < 0 { :failed(:full) } else { :done }
  }

  fn write(edit self, _data: [u8]) { panic("the game only prints") }
  fn write_unbuffered(edit self, _data: [u8], _more_ms: Int) -> Stdout.write_unbuffered {
    panic("the game only prints")
  }
}

// Runs main on this disk, and returns its exit code and what it says on standard error.
fn run_cramped(arguments: Str, lines: [Str], room: Int) -> (u8, List<Text>) {
  with Env = FakeEnv { arguments: arguments.words().map(word => "{word}"), trusts_arguments: true },
      Stdin = FakeStdin.new(lines.map(line => "{line}\n").join("")),
      Stdout, Console = CrampedOutput { room },
      Log = FakeLog.new() {
    (run_main(), Log.lines)
  }
}

test "wherever output is lost, the save goes no further than the command that it answered" (
  seed: u32,
  later: List<Typed>,
  cut: u16,
) with Fs, Disk, FileInfo, FileControl = FakeDisk.new() {
  lines = whole_night.lines() + later.map(typed => text_of(typed))

  // For each line that's printed, the save that goes with it. The goodbye keeps the last one.
  var sitting = Sitting(seed), saved = List.filled(sitting.opening.size, saves.encode(sitting.game))
  for line in lines {
    printed = sitting.enter(line)
    saved.grow_by(printed.size, saves.encode(sitting.game))
  }

  saved.push(saves.encode(sitting.game))
  room = each(0, Int(cut) % saved.size, saved.size - 1)
  (exit_code, errors) = run_cramped("--seed {seed} --save stop.sav", lines, room)
  expect io.read("stop.sav") == saved[room]
  expect exit_code == 101 and errors.size == 1 and errors[0].contains("output")
}

test "without a save, the game reads on when its output is lost"
    with Fs, Disk, FileInfo, FileControl = FakeDisk.new() {
  // It's the runtime that turns this 0 into 101.
  expect run_cramped("--seed 11", whole_night.lines(), 0) == (0, [])
}
