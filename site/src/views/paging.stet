// How the page's tables are divided into pages, which is not at all.
import extra/data_table { Query }

// All the rows are on one page, or a printout would leave some out. A table that isn't paged won't
// do, since it draws only the rows that are in view.
pub fn on_one_page(rows: Int, query: Query = Query {}) -> Query {
  Query { ..query, page_size: max(rows, 1) }
}
