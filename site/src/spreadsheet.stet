// The coming visits, as a file for a spreadsheet.
import csv
import ./bill { Line }
import ./diary { Booking }
import ./words

// Excel needs this mark to read accents.
const byte_order_mark = "\u{feff}"

pub fn as_spreadsheet(bookings: [Booking]) -> Text {
  // After the mark, it's CSV that reads back as just those rows, whatever the jobs are called.
  claim result.starts_with(byte_order_mark)
  claim csv.is_written_table(
    result.bytes[byte_order_mark.size..],
    spreadsheet_rows(bookings),
    ',',
    true,
  )

  rows = spreadsheet_rows(bookings)
  var sheet = csv.Writer.for_people(',', [:general, :words, :general, :words])
  for at, row in rows {
    // What has been written so far reads back as the rows so far.
    invariant csv.is_written_table(sheet.pending_text(), rows[..at], ',', true)

    spec before = sheet.pending_text()
    sheet.write_row(row)
    proof csv.written_table_grows(sheet.pending_text(), before, rows, at, sheet)
  }

  "{byte_order_mark}{sheet.take_text()}"
}

// A heading, and then a row for each visit.
fn spreadsheet_rows(bookings: [Booking]) -> List<List<Text>> {
  claim result.size == bookings.size + 1 and result[0].size == 4
  claim every i, booking in bookings { is_row_for(result[i + 1], booking) }

  var rows: List<List<Text>> = [["Date", "Service", "Bill", "Jobs"]]
  for booking in bookings {
    bill = booking.bill()
    jobs = bill.lines.map(line => marked_name(line, booking)).join("; ")
    rows.push(["{booking.date}", words.letter(booking.service.rung), bill.total.text(), jobs])
  }

  rows
}

fn marked_name(line: Line, booking: Booking) -> Text {
  claim result.starts_with(line.item.job.name)
  claim (result == line.item.job.name) == (line.item.interval <= booking.service.interval)

  if booking.catches_up(line) { "{line.item.job.name} (catch-up)" } else { line.item.job.name }
}

// Whether the row has the visit's date, its service's letter, its total and all of its jobs.
spec fn is_row_for(row: [Text], booking: Booking) -> Bool {
  bill = booking.bill()
  row.size == 4
    and row[0] == "{booking.date}"
    and row[1] == words.letter(booking.service.rung)
    and row[2] == bill.total.text()
    and row[3] == bill.lines.map(line => marked_name(line, booking)).join("; ")
}
