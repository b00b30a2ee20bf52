// Mirrors the left side of a brain, for partners and for groups.

part of neuromatch

import parallel

// A speck whose mirror image is too short is left out, so an image's index needn't be its neuron's.
type MirroredSide {
  places: List<Size>,  // the index of each image's neuron in the left side's list
  images: List<Cloud>,
}

// Mirrors the left side, and checks that it can be compared with the right.
fn mirror_left(left: [Shape], right: [Shape], midline: Plane) -> MirroredSide
    fails TreeError | ShapeError | MixedSettings {
  claim succeeds == can_mirror_left(left, right, midline)
  claim if succeeds {
    result.places == places_with_images(left, midline)
      and identical(result.images, images_of(left, midline))
  }

  claim if succeeds {
    have_one_reach(result.images, right.map(shape => shape.cloud))
  }

  claim if succeeds { are_rising_below(result.places, left.size) }

  images = parallel.map(left, shape => image_of(shape, midline))
  check_settings(left, right)

  // The claims are about whole mirror images, whose clouds these are.
  prove every at, image in images { (image is none) == (try_mirror(left[at], midline) is none) }
  side = those_present(images)
  prove side.places == places_with_images(left, midline)
  prove every k, image in side.images { identical(image, images_of(left, midline)[k]) }
  side
}

// Returns the cloud of the mirror image, or none if that has no firm point. Scoring doesn't read a
// shape's tree, which is most of its memory.
fn image_of(shape: Shape, midline: Plane) -> Cloud? fails TreeError | ShapeError {
  claim succeeds
    == (shape.mirrored(midline) returns _ or shape.mirrored(midline) fails ShapeError.too_short)
  claim if succeeds {
    identical(result, try_mirror(shape, midline).map(image => image.cloud))
  }

  claim if succeeds and result is some(image) { image.reach == shape.settings.reach }

  image = shape.mirrored(midline) catch ShapeError.too_short { return none }
  take image.cloud
}

fn those_present(take images: List<Cloud?>) -> MirroredSide {
  spec given = old images

  claim result.places == range_list(0, given.size).filter(at => given[at] is not none)
  claim result.images.size == result.places.size and are_rising_below(result.places, given.size)
  claim every k, at in result.places { identical(given[at], some(result.images[k])) }

  var side = MirroredSide { places: [], images: [] }
  for at, image in take images {
    present = take image else continue
    side.places.push(at)
    side.images.push(present)
  }

  side
}

// Borrows the images, as `clouds_of` does a list of shapes' clouds.
fn MirroredSide.clouds(self) -> List<read Cloud> {
  claim identical(result, @images)

  var clouds = List<read Cloud>()
  for image in @images { clouds.push(image) }
  clouds
}

// The settings aren't mixed, and no mirror image is refused for anything but being too short.
spec fn can_mirror_left(left: [Shape], right: [Shape], midline: Plane) -> Bool {
  not have_mixed_settings(left, right)
    and every shape in left { image_of(shape, midline) returns _ }
}

// What `mirrored` returns, for claims to refer to.
fn try_mirror(shape: Shape, midline: Plane) -> Shape? {
  shape.mirrored(midline) catch _ { none }
}

spec fn places_with_images(left: [Shape], midline: Plane) -> [Int] {
  range_list(0, left.size).filter(at => try_mirror(left[at], midline) is not none)
}

spec fn images_of(left: [Shape], midline: Plane) -> [Cloud] {
  places_with_images(left, midline).map(at => (try_mirror(left[at], midline) else left[at]).cloud)
}

spec fn are_rising_below(places: [Size], count: Int) -> Bool {
  (every at in places { at < count }) and every j in 0..places.size {
    every i in 0..j { places[i] < places[j] }
  }
}
