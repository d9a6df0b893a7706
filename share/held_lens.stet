// A lens in a hold. Unlike a pick, it can't be missing.
import ./lens { Details, FocalLength }
import ./pick { Pick }

pub data HeldLens { focal_length: FocalLength, lens_id: Text }

pub fn HeldLens.of(pick: Pick) -> HeldLens? {
  HeldLens { focal_length: pick.focal_length, lens_id: try pick.lens_id }
}

pub fn HeldLens.as_pick(self) -> Pick { Pick { focal_length: @focal_length, lens_id: @lens_id } }

// Why a held lens can't be counted on.
pub type Flag = unrated | out_of_stock | corrected

// A held lens as it is now. `focal_length` is the one that it's held for.
pub data ShownLens { key focal_length: FocalLength, id: Text, details: Details, flags: List<Flag> }

pub fn ShownLens.as_pick(self) -> Pick { Pick { focal_length: @focal_length, lens_id: @id } }
