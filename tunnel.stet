// Bills research groups for wind tunnel time. This module is all that another project can import,
// and the modules in src/ describe each type.
pub module

import ./src/bills
import ./src/calendar
import ./src/input
import ./src/ledger
import ./src/records
import ./src/report
import ./src/rules
import ./src/spans
import ./src/tariff
import ./src/timeline

// Reads the manager's records from JSON, and fails at the first mistake.
pub fn read(source: [u8]) -> Records fails Invalid { input.read(source) }

// Returns a bill for each group that reserved or used the tunnel, sorted by group.
pub fn bills_for(found: Records) -> List<Bill> fails Clash | TooLarge { bills.of(found) }

// Bills every month at once. `Ledger.bills` gives a month's bills, and `Ledger.corrected_bills`
// adds their corrections.
pub fn ledger_for(found: Records) -> Ledger fails Clash | TooLarge { ledger.of(found) }

// The tables that the command prints.
pub fn bills_text(all: [Bill]) -> Text { report.bills_text(all) }

pub fn month_text(month: Month, all: [Bill]) -> Text { report.month_text(month, all) }

pub fn csv_text(month: Month, all: [Bill]) -> Text { report.csv_text(month, all) }

pub fn timeline_text(found: Records) -> Text fails Clash {
  report.timeline_text(found.stretches(), found.calendar.zone)
}

pub fn month_timeline_text(found: Records, month: Month) -> Text fails Clash {
  report.timeline_text(found.stretches_in(month), found.calendar.zone)
}

// What the manager supplies.
pub type Records = records.Records
pub type Reservation = records.Reservation
pub type Occupancy = records.Occupancy
pub type Span = spans.Span
pub type Minute = spans.Minute
pub type Calendar = calendar.Calendar
pub type Weekday = calendar.Weekday
pub type Month = calendar.Month
pub type Tariff = tariff.Tariff
pub type Rates = tariff.Rates
pub type Rate = tariff.Rate
pub type Money = tariff.Money
pub type FeeScale = tariff.FeeScale
pub type FeeTier = tariff.FeeTier
pub type Percent = tariff.Percent
pub type ChangeoverMinutes = tariff.ChangeoverMinutes

// The timeline, from `Records.stretches`.
pub type Stretch = timeline.Stretch
pub type Scene = rules.Scene
pub type Cancellation = rules.Cancellation
pub type Charge = rules.Charge
pub type Use = rules.Use
pub type Waiver = rules.Waiver
pub type Reason = rules.Reason

// The bills.
pub type Ledger = ledger.Ledger
pub type Bill = bills.Bill
pub type ChargedLine = bills.ChargedLine
pub type WaivedLine = bills.WaivedLine
pub type Correction = bills.Correction
pub type Item = rules.Item

// Why records are refused.
pub type Invalid = input.Invalid
pub type Clash = timeline.Clash
pub type ClashKind = timeline.ClashKind
pub type TooLarge = bills.TooLarge
