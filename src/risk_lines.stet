// The two lines about the portfolio's risk, which end the cell's panel and the block's.
import extra/term_ui as ui
import ./app { App }
import ./correlation { Amount }
import ./range { Range }

// `name` is what the panel calls its range, and `growth` is what one of its ends would add to the
// portfolio's variance. With no range, the second line is blank.
pub fn show(app: App, name: Str, range: Range?, growth: fn(Amount) -> F64) {
  variance = app.portfolio.variance(app.current.matrix)
  ui.label(risk_text(app, variance))

  ends = range else return ui.label("")
  effects = [ends.low, ends.high].map(end => {
    "{app.portfolio.volatility_text(variance + growth(end))} at {correlation.text(end)}"
  })

  ui.label("Across {name}: {effects.join(", and ")}.")
}

fn risk_text(app: App, variance: F64) -> Text {
  now = "Portfolio volatility: {app.portfolio.volatility_text(variance)}"
  if not app.current.is_valid() { return "{now}, which can't be trusted while it's invalid." }
  if app.current.matrix == app.opened.matrix { return "{now}." }

  "{now}, from {app.portfolio.volatility_text(app.portfolio.variance(app.opened.matrix))} as opened."
}
