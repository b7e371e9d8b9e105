// The history is tested in journal.tests, as the kernel's events fill it.
pub fn has_renames(history: History) -> Bool { not history.renames.is_empty() }
