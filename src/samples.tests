// What the other tests share.
import ./units { Table }

pub const table_text: Str = embed "../units.txt"

pub fn sample_table() -> Table {
  Table.parse(table_text) catch _ { panic("units.txt is valid") }
}
