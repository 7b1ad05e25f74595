// Which pixels of a scan are near solid plant, by the words of README.md. It knows nothing of
// strips or tiles.
import /src/classes { Classifier }
import /src/geometry { zoomed_out }
import /src/raster { Raster }

// All that a scan's file holds, and how its pixels are classed. Only proofs have one.
pub data Specimen { classifier: Classifier, raster: Raster, bytes: List<u8> }

pub spec fn Specimen.is_plant(self, x: Int, y: Int) -> Bool {
  opaque

  0 <= x < @raster.extent.width
    and 0 <= y < @raster.extent.height
    and @classifier.class_at(0, @raster.color(@bytes, x, y), x, y) is :plant
}

// Whether the 3 by 3 square that ends at this pixel is all plant.
pub spec fn Specimen.has_square(self, right: Int, bottom: Int) -> Bool {
  opaque

  every x in right - 2..=right, y in bottom - 2..=bottom { @is_plant(x, y) }
}

pub spec fn Specimen.is_solid(self, x: Int, y: Int) -> Bool {
  opaque

  any right in x..=x + 2, bottom in y..=y + 2 { @has_square(right, bottom) }
}

pub spec fn Specimen.is_near(self, x: Int, y: Int) -> Bool {
  opaque

  distance = @classifier.fringe
  distance > 0 and any column in x - distance..=x + distance, row in y - distance..=y + distance {
    @is_solid(column, row)
  }
}

// Whether a pixel of a level is made from any that's near.
pub spec fn Specimen.is_near_at(self, level: Int, x: Int, y: Int) -> Bool {
  opaque

  any column in 0..@raster.extent.width, row in 0..@raster.extent.height {
    @is_near(column, row) and zoomed_out(column, level) == x and zoomed_out(row, level) == y
  }
}
