// The limits on one page of the list of contradictions, or of a factory's lost credits.

// How many histories or chips a caller may ask for.
pub type PageSize = Int where 1 <= it <= 200

// One unit's history can take a second to make. So a page also ends once it has had to read this
// many records, however few of them it shows.
pub const max_records_read = 200_000
