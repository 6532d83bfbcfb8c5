// Buses to start from. Their figures are plausible, but come from no manufacturer.
import ./jobs { Job, Jobs, Price }
import ./limits { Limits, Usage }
import ./sheet { Sheet }
import ./workload { Bus }

pub table Example | label: Str {
  city            | "City bus"
  school          | "School bus"
  coach           | "Intercity coach"
}

pub fn Example.sheet(self) -> Sheet {
  match self {
    :city => city_bus()
    :school => school_bus()
    :coach => intercity_coach()
  }
}

pub fn blank_sheet() -> Sheet {
  usage = Usage { miles_a_day: 100, hours_a_day: 8, days_a_week: 7 }
  sheet_of(Bus { name: "My bus", usage, visit_cost: 300 }, [])
}

// Whether New bus could make this very sheet again.
pub fn is_ready_made(sheet: Sheet) -> Bool {
  sheet == blank_sheet() or Example.all.any(example => sheet == example.sheet())
}

fn job(id: Size, name: Str, price: Price, limits: Limits, inside: Size? = none) -> Job {
  Job { id, name, limits, price, included_in: inside }
}

fn sheet_of(bus: Bus, list: [Job]) -> Sheet {
  var jobs = Jobs()
  for next in list {
    jobs.put(next) catch _ { panic("an example's prices are out of order") }
  }

  Sheet { bus, jobs }
}

fn city_bus() -> Sheet {
  usage = Usage { miles_a_day: 160, hours_a_day: 13, days_a_week: 7 }
  sheet_of(Bus { name: "Example city bus", usage, visit_cost: 380 }, [
    job(1, "Safety inspection", 120, Limits { miles: 6000, months: 3 }),
    job(2, "Chassis lube", 45, Limits { miles: 7500, months: 3 }),
    job(3, "Oil and filter", 290, Limits { miles: 15_000, hours: 850, months: 6 }, inside: 8),
    job(4, "Brake check", 210, Limits { miles: 11_000 }, inside: 9),
    job(5, "Wheelchair ramp", 110, Limits { months: 3 }),
    job(6, "Fuel filters", 160, Limits { miles: 30_000, hours: 1750 }, inside: 8),
    job(7, "Air conditioning", 340, Limits { months: 6 }),
    job(8, "Engine service", 1450, Limits { hours: 5200, months: 18 }),
    job(9, "Brake reline", 2300, Limits { miles: 64_000, months: 24 }),
  ])
}

fn school_bus() -> Sheet {
  usage = Usage { miles_a_day: 85, hours_a_day: 4.5, days_a_week: 5 }
  sheet_of(Bus { name: "Example school bus", usage, visit_cost: 180 }, [
    job(1, "Safety inspection", 95, Limits { miles: 3000, months: 2 }, inside: 6),
    job(2, "Chassis lube", 35, Limits { miles: 5000, months: 4 }),
    job(3, "Oil and filter", 220, Limits { miles: 10_000, hours: 300, months: 6 }),
    job(4, "Brake check", 150, Limits { miles: 6000, months: 6 }, inside: 6),
    job(5, "Fuel filters", 130, Limits { miles: 15_000, months: 12 }),
    job(6, "Annual inspection", 620, Limits { months: 12 }),
    job(7, "Transmission fluid", 480, Limits { miles: 50_000, months: 24 }),
  ])
}

fn intercity_coach() -> Sheet {
  usage = Usage { miles_a_day: 480, hours_a_day: 11, days_a_week: 6 }
  sheet_of(Bus { name: "Example coach", usage, visit_cost: 900 }, [
    job(1, "Safety inspection", 160, Limits { miles: 10_000, months: 3 }),
    job(2, "Restroom service", 85, Limits { months: 1 }),
    job(3, "Oil and filter", 380, Limits { miles: 25_000, hours: 500 }, inside: 7),
    job(4, "Tire rotation", 240, Limits { miles: 30_000 }),
    job(5, "Air filter", 140, Limits { miles: 50_000, months: 12 }, inside: 7),
    job(6, "Air conditioning", 420, Limits { months: 6 }),
    job(7, "Engine service", 1900, Limits { miles: 120_000, hours: 3000 }, inside: 9),
    job(8, "Brake reline", 3200, Limits { miles: 125_000 }),
    job(9, "Drivetrain overhaul", 7400, Limits { miles: 240_000, months: 36 }),
  ])
}
