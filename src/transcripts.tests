// Each file in test/transcripts pins all that one run of the program prints. Its first line is the
// command, and a line that starts with `>` is typed. If a run differs, the test shows where. Only
// edit a transcript when the game is meant to say something else.
import server/scenarios { run_command }

const transcripts = embed "../test/transcripts/"

// Runs a transcript's command with its typed lines, checks every byte, and returns what's printed.
pub fn replay(name: Str) -> Text {
  (_, contents) =
    transcripts.first_where(((file, _)) => file == name) else panic("there's no such transcript")
  wanted = contents.utf8() else panic("a transcript isn't text")

  // `lines` would drop a typed carriage return.
  lines = wanted.split('\n').list()
  arguments = lines[0].trim_prefix("$ mittens-off ")
  typed = lines.filter_map(line => line.strip_prefix(">")?.trim_prefix(" "))
  run = run_command(arguments, input: "{typed.join("\n")}\n")
  expect run.exit_code == 0 and run.stderr == ""
  expect "{lines[0]}\n{with_typing(run.stdout, typed)}" == wanted
  run.stdout
}

// What was printed, with each typed line after the question that it answered.
pub fn with_typing(printed: Str, typed: [Str]) -> Text {
  var shown = List<Text>(), answered = 0
  for line in printed.split('\n') {
    shown.push(line)
    if is_question(line) and typed.get(answered) is some(answer) {
      shown.push(if answer.is_empty() { ">" } else { "> {answer}" })
      answered += 1
    }
  }

  shown.join("\n")
}

fn is_question(line: Str) -> Bool {
  ["to let it go)", "to ham it up)", "to walk home)"].any(ending => line.ends_with(ending))
}
