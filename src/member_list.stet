// Reads a list of members that has been typed, or pasted from a spreadsheet. Each line has a name,
// an email address and perhaps a table, with tabs or commas between them.
import calls { CallError }
import email { Email }
import unicode
import ./person { Name, TableNumber }

pub data ListedMember { name: Name, address: Text, table_number: TableNumber? }

pub fn read(list: Str) -> List<ListedMember> {
  var found = List<ListedMember>()
  for index, line in list.lines() {
    if not line.is_blank() { found.push(read_line(line, index + 1)) }
  }

  if found.is_empty() {
    fail calls.invalid("List at least one member.", field: "list")
  }

  found
}

// The address is found by its @, since a name may have commas of its own.
fn read_line(line: Str, number: Int) -> ListedMember {
  cells = line.replace("\t", ",")
    .split(',')
    .list()
    .map(cell => Text(unicode.trim(cell)))
    .filter(cell => not cell.is_empty())
  at = cells.find_where(cell => Email.read(cell) is not none)
    else fail mistake(number, "has no valid email address")
  name = Name.of(cells[..at].join(", "))
    else fail mistake(number, "needs a name of up to 100 characters before the address")
  ListedMember { name, address: cells[at], table_number: read_table(cells[at + 1..], number) }
}

fn read_table(cells: [Text], number: Int) -> TableNumber? {
  if cells.is_empty() { return none }
  if cells.size == 1 and cells[0].to_int() is some(typed) and TableNumber.of(typed) is some(valid) {
    return valid
  }

  fail mistake(number, "can only have a table number after the address")
}

fn mistake(line_number: Int, problem: Str) -> CallError {
  calls.invalid("Line {line_number} {problem}.", field: "list")
}
