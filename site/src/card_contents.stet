import ../../share/lens { Details, FocalLength }
import ../../share/listing { Listing }
import ../../share/proposal { Proposal }
import ../../src/shown_holds { ShownHold }
import ./wording { lengths_text }

// What a set's card says that it has, as in "Cooke 50 mm, with 35 mm".
pub data Contents { favorite: Details?, others: List<FocalLength> }

pub fn contents(proposal: Proposal, wanted: [FocalLength], hold: ShownHold?) -> Contents {
  // A held set gives just the focal lengths that it holds, and no favorite that it doesn't hold.
  claim if hold is some(held) {
    every length: FocalLength {
      (result.others.has(length) or result.favorite?.focal_length == length)
        == any place in held.places { place.lens.focal_length == length }
    }
  }

  claim if hold is some(held) and result.favorite is not none {
    any place in held.places { place.lens.id == proposal.favorite.id }
  }

  Listing { id, details, .. } = proposal.favorite
  places = hold?.places else return Contents {
    favorite: details,
    others: wanted.filter(it => not proposal.is_filled_in(it)),
  }

  lengths = places.map(place => place.lens.focal_length)
  if places.any(place => place.lens.id == id and place.lens.focal_length == details.focal_length) {
    Contents { favorite: details, others: lengths.filter(it => it != details.focal_length) }
  } else {
    Contents { favorite: none, others: lengths }
  }
}

pub fn Contents.text(self) -> Text {
  title = @favorite?.title() else return lengths_text(@others)
  if @others.is_empty() { title } else { "{title}, with {lengths_text(@others)}" }
}
