// Lays out the name on a berg's peak, and says whether a name has room there.
import ./concertina
import ./ice { Ice, Stage }
import ./keep_clear
import ./lettering { Lettering }

fn fit_on_peak(name: Str, shape: Ice, stage: Stage) -> Lettering? {
  lettering.fit(name, concertina.on_panel(stage, shape.peak_at(stage)), 11.0, :floor)
}

// A spare berg has no name, and so always has room.
pub fn has_room(name: Text?, shape: Ice, stage: Stage) -> Bool {
  text = name else return true
  fit_on_peak(text, shape, stage) is not none
}

// Uneven lines are a last resort, since they make a name tiny where another berg might not.
pub fn has_even_room(name: Text?, shape: Ice, stage: Stage) -> Bool {
  claim if result { has_room(name, shape, stage) }

  text = name else return true
  fit_on_peak(text, shape, stage) is some(fitted) and fitted.is_even
}

// The peak is bounded by the berg's cut and its crease, so a name inside it is clear of both.
pub fn lay_out(name: Str, shape: Ice, stage: Stage) -> Lettering {
  claim result.is_inside(concertina.on_panel(stage, shape.peak_at(stage)))
  claim result.text == name and keep_clear.is_safe(result, :peak, shape, stage)

  fitted = fit_on_peak(name, shape, stage) else panic("a name is only given a berg with room")
  keep_clear.confirm(fitted, :peak, shape, stage)
  fitted
}
