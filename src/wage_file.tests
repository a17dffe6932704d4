import system { FakeDisk }
import ./samples { wage }

with Fs, Disk, FileInfo, FileControl = FakeDisk.new()

const folder: Path = "shop"

// `legacy_key` is the same for names that were one person's before the rarer quotes counted.
table Name | text: Str | person: Int | legacy_key: Int {
  plain    | "O'Brien" | 1           | 1
  curled   | "O’BRIEN" | 1           | 1
  acute    | "O´Brien" | 1           | 2
  grave    | "O`Brien" | 1           | 3
  other    | "OBrien"  | 2           | 4
}

data Line { name: Name, is_later: Bool, is_higher: Bool }

type Lines = List<Line> where it.size <= 5

fn Line.wage(self) -> Wage {
  wage("{@name.text}|2027-01-0{if @is_later { 5 } else { 1 }}|{if @is_higher { 21 } else { 20 }}")
}

fn Line.is_twin_of(self, other: Line) -> Bool {
  @name.person == other.name.person and @is_later == other.is_later
}

test "a person's saved wages from one date are one, if they're equal and were two people's" (
  lines: Lines,
) {
  var expected = List<Wage>(), is_refused = false
  for index, line in lines {
    twins = lines[..index].filter(other => other.is_twin_of(line))
    if twins.is_empty() { expected.push(line.wage()) }
    for twin in twins {
      if twin.is_higher != line.is_higher or twin.name.legacy_key == line.name.legacy_key {
        is_refused = true
      }
    }
  }

  io.make_folders(folder)
  io.save("{folder}/wages.json", json.encode(WageFile { wages: lines.map(line => line.wage()) }))
  stored = load(folder) catch _ {
    expect is_refused
    return
  }

  expect not is_refused
  expect stored.wages.list.size == expected.size and expected.all(own => stored.wages.list.has(own))
}
