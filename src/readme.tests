// The library example in README.md.
import ../tunnel
import ./helpers { example }

fn totals(source: [u8]) -> List<Text> {
  tunnel.bills_for(tunnel.read(source)).map(bill => "{bill.group} owes {bill.total}")
}

expect totals(example) == ["Airfoils owes 8645.00", "Bridges owes 5900.00", "Cycling owes 570.00"]
