import json { Json }
import unicode
import ./tower { Floor, Strip, Tower }

pub type ApartmentNumber = Text
  where not it.is_blank() and it.char_count() <= 12, "Enter a number of up to 12 characters."

pub type Windows = List<Strip> where 1 <= it.size <= 96, "Choose at least one strip."

// A corner apartment has strips on two sides.
pub data Apartment { number: ApartmentNumber, floor: Floor, strips: Windows }

// A supervisor sets all of it, and its residents see all of it.
pub Apartment is Json

pub fn Apartment.is_on(self, tower: Tower) -> Bool {
  @floor <= tower.floors and @strips.all(strip => tower.has_strip(strip))
}

pub fn Apartment.has_same_windows(self, other: Apartment) -> Bool {
  claim result
    == (@floor == other.floor
      and every strip: Strip { @strips.has(strip) == other.strips.has(strip) })

  @floor == other.floor
    and @strips.all(strip => other.strips.has(strip))
    and other.strips.all(strip => @strips.has(strip))
}

pub fn Apartment.is_corner(self) -> Bool { @strips.any(strip => strip.side != @strips[0].side) }

// Numbers that have the same key name the same apartment, as "12 a" and "12A" do.
pub fn number_key(number: Str) -> Text { unicode.words(unicode.name_key(number)).join("") }
