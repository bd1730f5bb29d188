// The library example in README.md.
import ./bills
import ./helpers { example }
import ./input

fn totals(source: [u8]) -> List<Text> {
  bills.of(input.read(source)).map(bill => "{bill.group} owes {bill.total}")
}

expect totals(example) == ["Airfoils owes 8645.00", "Bridges owes 5900.00", "Cycling owes 570.00"]
