// The colored contours that show how far each level carries.
import ./axis { Plot }
import ../rules/plan { Plan }
import ../rules/point { Point }
import ../rules/sound { Sound }

const shade_count = 9
const shade_step = 3
const ray_count = 120
const stop_count = 14

// Returns the level at which each shade starts, from the quietest. They go by a rough guess at the
// level in the field that leaves out the angles, so a color keeps its meaning as the chain bends.
pub fn shades(plan: Plan) -> List<Int> {
  top = plan.rig.model(plan.rig.chain.cabinets[0])
  guess = F64(top.level + plan.rig.gain) - 10.0 * F64(plan.field.back().distance).log10()
  usual = (guess / F64(shade_step)).round().to_int_clamped()
  List.filled_by(shade_count, i => (usual + i - 6) * shade_step)
}

// `levels` has the level at each of the Glow's `stops`.
type Ray { aim: F64, levels: List<F64> }

// The sound, sampled along a fan of rays from the middle of the chain.
pub type Glow { center: Point, stops: List<F64>, rays: List<Ray> }

pub fn Glow.new(sound: Sound, plot: Plot) -> Glow {
  farthest = 1.2 * plot.x.high.hypot(plot.y.high - plot.y.low)
  stops = List.filled_by(stop_count, i => farthest.pow(F64(i) / F64(stop_count - 1)))
  rays = List.filled_by(ray_count, i => {
    // The rays are evenly spread as they're drawn, which crowds them toward the horizon.
    as_drawn = (-93.0 + 186.0 * F64(i) / F64(ray_count - 1)).to_radians()
    aim = (as_drawn.sin() / plot.y.scale()).atan2(as_drawn.cos() / plot.x.scale())
    Ray { aim, levels: stops.map(stop => sound.level_at(sound.center.moved(aim, ahead: stop))) }
  })

  Glow { center: sound.center, stops, rays }
}

// Returns the outline of the farthest points that are at least this loud.
pub fn Glow.contour(self, level: F64) -> List<Point> {
  @rays.map(ray => @center.moved(ray.aim, ahead: @reach(ray, level)))
}

// Between two stops, a level falls about evenly with the logarithm of the distance.
fn Glow.reach(self, ray: Ray, level: F64) -> F64 {
  last = ray.levels.find_last_where(heard => heard >= level) else return 0.0
  if last == @stops.size - 1 { return @stops[last] }
  share = (ray.levels[last] - level) / (ray.levels[last] - ray.levels[last + 1])
  @stops[last] * (@stops[last + 1] / @stops[last]).pow(share)
}
