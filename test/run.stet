// Types into the built program, PROGRAM, on a terminal of its own, and checks what it draws.
//
// The week is a large shop's: one row is typed, 3,500 are pasted, and the totals are exported. Then
// it gets rates and 5,001 wages, and is exported again.
import exec
import io
import extra/tui
import ./driver { play_to_end, wait_for }
import ./keyboard { ctrl, escape, pasted }

const clerks = 500

fn clerks_rows() -> Text {
  var rows = ""
  for clerk in 0..clerks {
    for day in ["Mon", "Tue", "Wed", "Thu", "Fri", "Sat", "Sun"] {
      rows.add("Clerk {clerk}\t{day}\t1pm\t11pm\t17-1730\n")
    }
  }

  rows
}

// Each clerk has had a raise in each of ten years, and is now at 20.00.
fn clerks_wages() -> Text {
  var lines = "Ann\t2000-01-01\t10\n"
  for clerk in 0..clerks {
    for year in 1..=10 {
      lines.add("Clerk {clerk}\t{2000 + year}-01-01\t{10 + year}\n")
    }
  }

  lines
}

fn read_export(folder: Path) -> Text {
  names = io.list_names("{folder}/shop")
  name = names.first_where(found => found.ends_with("-payroll.csv")) else panic("there's no export")
  io.read_text("{folder}/shop/{name}")
}

// A clerk's day has 8 hours, half an hour of daily overtime, and an hour of night. On Saturday and
// Sunday, the 8 hours are weekly overtime.
fn check_export(folder: Path) {
  text = read_export(folder)
  totals = text.lines()
  if not totals.any(line => line.ends_with(",Ann,480,60,0,540")) { panic("Ann's totals are wrong") }
  if totals.count(line => line.ends_with(",2400,1170,420,3990")) != clerks {
    panic("the clerks' totals are wrong")
  }
}

// Overtime pays more than the night, so it takes those hours.
fn check_pay(folder: Path) {
  text = read_export(folder)
  expected = ",2400,1590,0,3990,0,0,1595.00,800.00,795.00,0.00,0.00"
  if text.lines().count(line => line.ends_with(expected)) != clerks {
    panic("the clerks' pay is wrong")
  }
}

fn main() { io.with_temp_folder(folder => type_a_week(folder)) }

fn type_a_week(folder: Path) {
  child = driver.start(folder)
  terminal = Exec.stream(child, :input) else panic("it has no terminal")
  var screen = tui.Pane.new(80, 24, 0)
  wait_for(terminal, edit screen, "Daily threshold")
  terminal.add("\rAnn\rmon\r9\r18\r".bytes)
  wait_for(terminal, edit screen, "480       60")
  terminal.add("\r{pasted([clerks_rows()])}{ctrl('e')}".bytes)
  wait_for(terminal, edit screen, "Ready to export")
  terminal.add("\r".bytes)
  wait_for(terminal, edit screen, "Exported to")
  terminal.add(escape.bytes)
  wait_for(terminal, edit screen, "3501 Clerk 499")
  check_export(folder)

  terminal.add("{ctrl('o')}\t\t\t\t150\t125\t200\r".bytes)
  wait_for(terminal, edit screen, "3,501 rows to fix")
  terminal.add("{ctrl('p')}{pasted([clerks_wages()])}".bytes)
  wait_for(terminal, edit screen, "Added 5,001 wages")
  terminal.add(escape.bytes)
  wait_for(terminal, edit screen, "changed since the export")
  terminal.add("{ctrl('e')}\r".bytes)
  wait_for(terminal, edit screen, "Exported to")
  wait_for(terminal, edit screen, "Sum of gross pay: 797595.00")
  terminal.add(escape.bytes)
  wait_for(terminal, edit screen, "3501 Clerk 499")
  terminal.add(ctrl('q').bytes)
  play_to_end(terminal, edit screen)
  if not exec.wait_for_end(child) is :exited(0) { panic("it didn't end cleanly") }
  check_pay(folder)
}
