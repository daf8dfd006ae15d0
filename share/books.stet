// How many subjects one lookup may have. It bounds the work that a request can ask for.
pub const max_subjects = 20
