// What the laboratory knows of some sheets, beyond their figures.
import ./reading { Convention }

pub data Ruling { id: Text, allowed: List<Convention>, are_leftovers_ungerminated: Bool = false }
