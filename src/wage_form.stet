// A wage as text that's being typed or pasted, and how that's read.
import time { Date }
import unicode
import ./money
import ./names
import ./wages { Wage }

pub table Field | title: Str    | advice: Str {
  person        | "Name"        | "it has to be filled in."
  from          | "First date"  | "write a date such as 2027-01-01."
  hourly        | "Hourly wage" | "write 0.01 to 9999.99, with at most two decimals and no sign."
}

pub data Form { name: Text = "", from: Text = "", hourly: Text = "" }

pub data Invalid { field: Field }

pub fn Invalid.advice(self) -> Text { "{@field.title}: {@field.advice}" }

pub fn Form.of(wage: Wage) -> Form {
  Form { name: wage.name, from: "{wage.from}", hourly: "{wage.hourly}" }
}

pub fn Form.text(self, field: Field) -> edit Text {
  match field {
    :person => @name
    :from => @from
    :hourly => @hourly
  }
}

// Returns the wage, or fails with the leftmost field that's in the way.
pub fn Form.wage(self) -> Wage {
  name = names.parse(@name) else fail Invalid { field: :person }
  from = Date.parse(unicode.trim(@from)) else fail Invalid { field: :from }
  hourly = money.parse_hourly(unicode.trim(@hourly)) else fail Invalid { field: :hourly }
  Wage { name, from, hourly }
}

// Lines are counted from 1, with the blank ones, so that they match the spreadsheet's.
pub data PastedWage { line_number: Size, wage: Wage }

pub data BadLine { line_number: Size, advice: Text }

// Reads a spreadsheet's rows, whose cells are in the order of the fields.
pub fn read_pasted(text: Str) -> List<PastedWage> {
  var pasted = List<PastedWage>()
  for index, line in text.replace("\r\n", "\n").replace("\r", "\n").lines() {
    if unicode.trim(line).is_empty() { continue }
    line_number = index + 1
    var form = Form {}
    for position, cell in line.split('\t').list() {
      match Field.all.get(position) {
        some(field) => form.text(field) = cell
        none => if not unicode.trim(cell).is_empty() {
          fail BadLine { line_number, advice: "It has more than a name, a date and a wage." }
        }
      }
    }

    wage = form.wage() catch invalid { fail BadLine { line_number, advice: invalid.advice() } }
    pasted.push(PastedWage { line_number, wage })
  }

  pasted
}

pub type Notice = done(Text) | refused(Text)

// What the wages dialog holds. `selected` is a position in the list, and the form is for a new
// wage unless it's `changing` one.
pub data Editor {
  form: Form = Form {},
  selected: Size = 0,
  changing: Wage? = none,
  notice: Notice? = none,
}
