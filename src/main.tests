// What the tests in command/ share. They run the real main on a simulated machine, and each file
// there has one subject.
import server/scenarios { CommandResult, read_file, run_command, write_file }
import ./command/items { Item }

// Runs `scene` on a machine that has the items' products file as p, and their demand file as d.
pub fn with_items(listed: [Item], scene: fn()) {
  scenarios.run(main, autostart: false, () => {
    write_file("p", items.products_file(listed))
    write_file("d", items.demand_file(listed))
    scene()
  })
}

// Runs the command, and returns the report's rows without its header.
pub fn csv_rows(arguments: Str) -> List<Text> {
  run_command("{arguments} --csv").stdout.lines()[1..].map(line => Text(line))
}

// Returns these columns of each row of a saved file.
pub fn saved_cells(file: Str, from: Size, to: Size) -> List<Text> {
  saved = read_file(file) else panic("the run saved it")
  saved.lines()[1..].map(line => line.split(',').list()[from..to].join(","))
}

pub fn refusal(message: Str) -> CommandResult {
  CommandResult { exit_code: 2, stderr: "reorder: {message}\n" }
}

pub const no_order = "no order was needed to meet the target"
pub const too_low = "no tested policy met the target: opening stock too low"
