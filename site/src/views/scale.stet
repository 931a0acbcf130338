// A puzzle's lengths are in the garden's own units. Its picture has units of its own, and is shown
// in the window's pixels.
import ../rules/packing { Packing }

// How many of the picture's units there are to one of the garden's.
pub fn drawing_scale(packing: Packing) -> F64 { 500.0 / F64(max(packing.width, packing.height)) }

// Measures in the window, while the ground is drawn `ground_pixels` wide there.
pub type Ruler { pub readonly pixels_per_unit: F64 }

pub fn Ruler.new(packing: Packing, ground_pixels: F64) -> Ruler {
  Ruler { pixels_per_unit: ground_pixels / F64(packing.width) }
}

// Turns a length in pixels into the garden's units.
pub fn Ruler.units(self, pixels: F64) -> F64 { pixels / @pixels_per_unit }
