// The walnut table that everything lies on.
import shading { Rgb, Vec2, abs, floor, fract, noise, rgb, smoothstep, vec2 }
import ../piece { old_outline }

const plank_width: F32 = 210

pub fn color_at(at: Vec2, pixel_size: F32) -> Rgb {
  plank = floor(at.y / plank_width)
  sway = noise(vec2(at.x * 0.0022 + plank * 7.3, at.y * 0.009))
  rings = noise(vec2(at.x * 0.0015 + plank * 3.1, at.y * 0.06 + sway * 7))
  pores = noise(vec2(at.x * 0.02, at.y * 0.7 + sway * 30)) - 0.5
  grain = rings * 0.6 + sway * 0.3 + pores * 0.35 * smoothstep(2.5, 0.8, pixel_size)
  to_seam = (0.5 - abs(fract(at.y / plank_width) - 0.5)) * plank_width
  seam = 0.5 + 0.5 * smoothstep(0, 1 + pixel_size, to_seam)
  lamp = 0.3 + 1 / (1 + ((at - vec2(900, 400)) / vec2(950, 620)).length_squared().powi(2))
  rgb(0.017, 0.009, 0.007).mix(rgb(0.046, 0.024, 0.014), grain) * (seam * lamp)
    + rgb(0.05, 0.042, 0.032) * chalk(at, pixel_size)
}

// A chalk line shows where the old sweater lay.
fn chalk(at: Vec2, pixel_size: F32) -> F32 {
  outside = old_outline.distance(old_outline.local(at)) * old_outline.size().x / 2
  smoothstep(1 + pixel_size, 0, abs(outside + 4)) * (0.4 + noise(at * 0.3) * 1.4)
}
