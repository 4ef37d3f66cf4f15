// Why a call was refused.

pub table Setting | rule: Str {
  speed           | "must be finite"
  max_density     | "must be finite and above 0"
  exponent        | "must be finite and at least 1"
}

pub type Problem =
  | bad_setting(Setting)
  | bad_flux(F64)        // The flux at this density is infinite or NaN.
  | bad_wave_speed(F64)  // So is the wave speed at this one.

Problem is Shown {
  fn text(self) -> Text {
    match self {
      :bad_setting(setting) => "{setting.name} {setting.rule}"
      :bad_flux(density) => "the flux at density {density} isn't finite"
      :bad_wave_speed(density) => "the wave speed at density {density} isn't finite"
    }
  }
}
