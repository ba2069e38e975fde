// Who comes to the palace.

pub table Dignitary | title: Str         | first_evening: Int {
  admiral           | "Admiral"          | 1
  architect         | "Royal Architect"  | 1
  astronomer        | "Astronomer Royal" | 2
  chancellor        | "Chancellor"       | 1
}
