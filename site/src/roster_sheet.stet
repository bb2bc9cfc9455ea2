// The rosters as a spreadsheet, for a front desk.
import browser
import csv
import locale
import ../../src/rosters { Rosters }

pub fn download(rosters: Rosters) {
  var sheet = csv.Writer.for_people(',', [:words, :words, :words, :words, :words])
  sheet.write_row(["Member", "Class", "Branch", "Day", "Time"])
  for roster in rosters.classes {
    (slot, branch) = (roster.class.slot, roster.class.branch)
    for attendee in roster.attendees {
      sheet.write_row([
        attendee.name,
        slot.name,
        branch,
        slot.weekday.title,
        locale.time(slot.starts),
      ])
    }
  }

  for attendee in rosters.turned_away + rosters.silent {
    sheet.write_row([attendee.name, "Unplaced", "", "", ""])
  }

  // Excel needs the byte-order mark to read accented names.
  Files.download(File(["\u{feff}{sheet.take_text()}"], "rosters.csv"))
}
