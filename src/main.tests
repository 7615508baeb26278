// Runs the real main on a simulated machine. The tests that do that are in command/, by subject.
import csv
import server/scenarios { CommandResult, run_command }
import ./drafts { Draft, write_case }

pub fn with_case(draft: Draft, scene: fn()) {
  scenarios.run(main, autostart: false, files: [("c/case.json", "")], () => {
    write_case(draft)
    scene()
  })
}

// Why the case gets no figures, or "accepted". That can't depend on the table that's asked for, and
// a refusal can't come with figures.
pub fn refusal(exit_code: u8 = 1) -> Text {
  commands = ["c", "c --csv zones", "c --csv patches", "c --csv together"]
  results = commands.map(command => run_command(command))
  if results.all(result => result.exit_code == 0) { return "accepted" }
  stderr = results[0].stderr
  for result in results {
    expect result == CommandResult { exit_code, stdout: "", stderr }
  }

  stderr.trim_prefix("clearing: ").trim()
}

// A CSV table's rows after its heading, with | between their cells.
pub fn rows_of(table_text: Str) -> List<Text> {
  csv.rows(table_text, ',')[1..].map(row => row.join("|"))
}

test "output that fills several blocks is printed whole and in order"
    with Stdout = system.FakeStdout.new() {
  text = List.filled_by(2 * block_size + 5, at => u8(at % 251))
  cut = each(0, 7, block_size, 2 * block_size + 1)
  var block = List<u8>()
  print_in_blocks(edit block, text[..cut])
  print_in_blocks(edit block, text[cut..])
  expect Stdout.write.calls.flat_map(call => call.args.data) + block == text
}
