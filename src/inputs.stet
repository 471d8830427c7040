// Inputs that several routes share.

pub type Name = Text where 1 <= it.char_count() <= 100
