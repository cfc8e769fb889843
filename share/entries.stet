// An entry is a comment or a press that a page sends to be saved. The page gives each an id of its
// own, such as a UUID, so that sending it again doesn't save it twice.
pub type EntryId = Text where 1 <= it.size <= 64
