// Whether the map shows only the mail that's being followed. Only desk.stet can change the page, so
// this changes nothing but the picture.

pub var is_on = false

pub fn set(is_wanted: Bool) { @is_on = is_wanted }
