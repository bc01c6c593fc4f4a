// The name of an account, a site or a species, and searching a list by name.
import sql
import server/db
import server/http

pub type Name = Text where 1 <= it.char_count() <= 100

// `name` may be any part of one, in any case.
pub data Filter is http.Query { name: Name? = none }

// The rows have to have a column called name.
pub fn Filter.apply<T: sql.Row + sql.Named>(self, take rows: sql.Rows<T>) -> sql.Rows<T> {
  part = @name else return rows
  rows.where("name ilike '%' || {db.escape_like(part)} || '%'")
}
