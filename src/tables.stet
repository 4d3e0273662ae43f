// The rows of one of a record's tables.
import ./records { Record }

pub const max_rows = 2000

pub type Table { pub readonly rows: List<Record> }

pub fn Table.new(take rows: List<Record>) -> Table { Table { rows } }
