import ./tower { Floor, Strip }

pub type ApartmentNumber = Text
  where not it.is_blank() and it.char_count() <= 12, "Enter a number of up to 12 characters."

pub type Windows = List<Strip> where 1 <= it.size <= 96, "Choose at least one strip."

// A corner apartment has strips on two sides.
pub data Apartment { number: ApartmentNumber, floor: Floor, strips: Windows }
