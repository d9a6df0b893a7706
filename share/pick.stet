import ./lens { FocalLength }

// The lens that a set has at one of its focal lengths, which is none if there's no match. A page
// sends the ones that it showed, and a saved set keeps the ones that its owner last saw.
pub data Pick { focal_length: FocalLength, lens_id: Text? }
