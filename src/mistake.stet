// Something wrong in one of the grower's files, and where it is.
pub data Mistake { place: Place, message: Text }

pub data Place { file: Text, line: Int }

pub fn Place.text(self) -> Text { "{@file}:{@line}" }

pub fn Place.mistake(self, message: Str) -> Mistake { Mistake { place: self, message } }

pub fn Mistake.text(self) -> Text { "{@place.text()}: {@message}" }

// A mistake from code that sees only one value or row. Its caller adds the place.
pub data Invalid { message: Text }

pub fn Invalid.new(message: Str) -> Invalid { Invalid { message } }
