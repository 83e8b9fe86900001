// Builds the made-up company from the three CSV files beside this one.
import csv
import time { Date }
import ../rules/company { Company, Department, Person }
import ../rules/schedule { Leave, Reason, Schedule, Weekday }
import ../rules/words

pub const name = "Saltmarsh Aquarium"

data DepartmentRow { name: Text, parent: Text?, head: Text? }
DepartmentRow is csv.Csv

data PersonRow {
  name: Text,
  title: Text,
  teams: Text,
  duties: Text,
  days_off: Text,
  stand_in: Text?,
}

PersonRow is csv.Csv

data LeaveRow { name: Text, reason: Text, first: Date, last: Date, repeats: Bool }
LeaveRow is csv.Csv

const departments_csv: Str = embed "departments.csv"
const people_csv: Str = embed "people.csv"
const leave_csv: Str = embed "leave.csv"

const department_rows = read_rows<DepartmentRow>(departments_csv)
const person_rows = read_rows<PersonRow>(people_csv).sorted_by(row => words.keys(row.name))
const leave_rows = read_rows<LeaveRow>(leave_csv)

const first_extension = 201

fn read_rows<T: csv.Csv + Owned>(text: Str) -> List<T> {
  csv.decode<T>(text, ',') catch problem { panic("the sample can't be read: {problem}") }
}

pub fn load() -> Company {
  departments = department_rows.map(row => Department {
    name: row.name,
    parent: row.parent.map(it => department_named(it)),
    head: row.head.map(it => person_named(it)),
  })

  people =
    List.filled_by(person_rows.size, id => read_person(person_rows[id], first_extension + id))
  Company.of(departments, people) else panic("a department is listed before its parent")
}

fn read_person(row: PersonRow, extension: Int) -> Person {
  Person {
    name: row.name,
    title: row.title,
    duties: items(row.duties),
    teams: items(row.teams).map(team => department_named(team)),
    extension: "{extension}",
    email: "{words.keys(row.name).join(".")}@saltmarsh.example",
    schedule: Schedule {
      leave: leave_rows.filter(it => it.name == row.name).map(it => read_leave(it)),
      days_off: items(row.days_off).map(day => weekday_named(day)),
    },
    stand_in: row.stand_in.map(it => person_named(it)),
  }
}

fn read_leave(row: LeaveRow) -> Leave {
  Leave {
    reason: Reason.from_name(row.reason) else panic("{row.reason} isn't a reason for leave"),
    first: row.first,
    last: row.last,
    repeats: row.repeats,
  }
}

fn items(cell: Str) -> List<Text> {
  cell.split(';').list().filter(item => not item.is_empty()).map(item => Text(item))
}

fn department_named(wanted: Str) -> Size {
  department_rows.find_where(row => row.name == wanted) else panic("{wanted} isn't a department")
}

fn person_named(wanted: Str) -> Size {
  person_rows.find_where(row => row.name == wanted) else panic("{wanted} doesn't work here")
}

fn weekday_named(wanted: Str) -> Weekday {
  position = ["Mon", "Tue", "Wed", "Thu", "Fri", "Sat", "Sun"].find(wanted)
    else panic("{wanted} isn't a day")
  position + 1
}
