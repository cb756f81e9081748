// Each entry is saved with the edition that made it, so that it goes on meaning what it did. In the
// first, `--next none` reopened no pages. A build that changes no entry's meaning isn't a new
// edition.

pub type Edition = first | second

pub const this_edition = Edition.second
