import extra/data_table { Query }
import ../rules/notation

// Each ply adds at most two zones, so one page this long holds any table whole.
pub const one_page = Query { page_size: 2 * notation.max_plies + 1 }
