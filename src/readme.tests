// The examples in README.md.
import server/scenarios { run_command }
import ../tunnel
import ./helpers { example }
import ./main { with_tool }

const readme: [u8] = embed "../README.md"
const april: [u8] = embed "../examples/april.json"

fn indented(text: Str) -> Text {
  text.lines().map(line => if line.is_empty() { "\n" } else { "    {line}\n" }).join("")
}

fn totals(source: [u8]) -> List<Text> {
  tunnel.bills_for(tunnel.read(source)).map(bill => "{bill.group} owes {bill.total}")
}

expect totals(example) == ["Airfoils owes 8645.00", "Bridges owes 5900.00", "Cycling owes 570.00"]

test "the commands run as shown, and the second prints the invoice that's shown" with scenarios {
  page = readme.utf8_lossy()
  commands = page.lines().filter_map(line => line.strip_prefix("    tmp/main "))
  with_tool(() => {
    scenarios.write_file("examples/march.json", example)
    scenarios.write_file("examples/april.json", april)
    results = commands.map(command => run_command(command))
    expect results.all(ran => ran.exit_code == 0 and ran.stdout != "" and ran.stderr == "")
    expect page.contains(":\n\n{indented(results[1].stdout)}\n")
  })
}
