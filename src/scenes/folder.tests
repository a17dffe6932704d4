// The shop's files, for the scenes that read them or start from some.
import server/scenarios
import ../main { on_machine }

pub const this_week = "shop/2027-01-04.json"
pub const payroll_file = "shop/2027-01-04-payroll.csv"
pub const wages_file = "shop/wages.json"

// Returns a sheet as it was saved when each had its own holidays.
pub fn old_sheet(holidays: [Text], entries: Str = "") -> Text {
  night = `"night": {"from": 1320, "to": 360}`
  dates = holidays.map(date => "\"{date}\"").join(", ")
  `{"rules": {"daily_threshold": 480, "weekly_threshold": 2400, `
    + "{night}, \"holidays\": [{dates}]}, \"entries\": [{entries}]}"
}

// Plays a scene in a folder of two such sheets. The first has Ann's night into the holiday of the
// second.
pub fn in_older_folder(scene: fn()) {
  ann = `{"name": "Ann", "day": "Sun", "start": "20:00", "finish": "08:00", "breaks": ""}`
  on_machine(() => {
    scenarios.write_file("shop/2027-01-11.json", old_sheet(["2027-02-15"], ann))
    scenarios.write_file("shop/2027-01-18.json", old_sheet(["2027-01-18"]))
    scene()
  })
}
