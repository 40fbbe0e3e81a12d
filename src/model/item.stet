// Something that a film borrows.
import time { Date }
import ../../share/details { ItemDetails }

// An item that's cut from the film stays on record, since an earlier screening may have had it.
pub data Item { details: ItemDetails, listed_on: Date, cut_on: Date? = none }

pub fn Item.is_in_film(self) -> Bool { @cut_on is none }
