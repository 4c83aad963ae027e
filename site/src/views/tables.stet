// What the page's tables share.
import extra/data_table { Query }

// Draws every row at once, in columns that fit their words. A table that isn't paged gives its
// columns equal widths, and cuts off what's longer.
pub const one_page = Query { page_size: u32.max_value() }
