// What a reviewer sees on a page: its current image and its blackout boxes. These types are saved
// in remembered.json.
import ./lists { Blackout, ImagePath, Length, Offset }
import ./pages { Page }

pub data Look { image: ImagePath, width: Length, height: Length, boxes: Set<Patch> }

// A blackout box, apart from its page's stamp.
pub data Patch { x: Offset, y: Offset, width: Length, height: Length, label: Text? }

pub fn Patch.new(box: Blackout) -> Patch {
  Patch { x: box.x, y: box.y, width: box.width, height: box.height, label: box.label }
}

// True if these are the boxes, with their labels, in any order and however often each is listed.
pub spec fn has_boxes(patches: Set<Patch>, boxes: [Blackout]) -> Bool {
  every patch: Patch {
    patches.has(patch) == any box in boxes {
      patch.x == box.x
        and patch.y == box.y
        and patch.width == box.width
        and patch.height == box.height
        and patch.label == box.label
    }
  }
}

pub spec fn shows_scan(look: Look, page: Page) -> Bool {
  scan = page.rescans.last() else page.first_scan
  look.image == scan.image and look.width == scan.width and look.height == scan.height
}

pub spec fn shows(look: Look, page: Page) -> Bool {
  shows_scan(look, page) and has_boxes(look.boxes, page.blackouts)
}

pub fn Look.new(page: Page) -> Look {
  claim shows(result, page)

  scan = page.current_scan()
  Look { image: scan.image, width: scan.width, height: scan.height, boxes: patches_on(page) }
}

pub fn Look.has_same_image(self, page: Page) -> Bool {
  claim result == shows_scan(self, page)

  scan = page.current_scan()
  @image == scan.image and @width == scan.width and @height == scan.height
}

pub fn Look.has_same_boxes(self, page: Page) -> Bool {
  claim if result { has_boxes(@boxes, page.blackouts) }

  @boxes == patches_on(page)
}

fn patches_on(page: Page) -> Set<Patch> { Set.of(page.blackouts.map(box => Patch(box))) }
